import pausable { Invalid, Program }
import ./hosting { assembled, forbid, record_of }

// It starts itself r0 times, and each call has this at position 6, before its pause.
fn recursion(saving: Str) -> List<u8> {
  assembled("""
    function f 1
      jump_if r0 deeper
      jump out
    deeper:
      r1 = constant 1
      r1 = subtract r0 r1
      r1 = start f r1 on_pause out
      return r1
    out:
      {saving}
      pause 0
    back:
      r1 = receive
      return r1
      dispatch back
    """)
}

fn deepest_record_size(saving: Str) -> Size {
  record_of(Program.load(recursion(saving)).start("f", [9999], forbid)).bytes.size
}

test deepest_record_size {
  "save r0"                    => 22_302
  "save_by_way r0 or r0 or r0" => 24_802
}

test "bytecode that would save a register over and over isn't loaded" {
  saving = each("save{" r0".repeat(10_000)}", "save r0\n".repeat(10_000))
  expect Program.load(recursion(saving)) fails Invalid { function: "f", position: 6, .. }
}
