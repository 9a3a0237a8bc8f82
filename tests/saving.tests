import pausable { Invalid, Program }
import ./hosting { assembled, forbid, record_of }

// It starts itself r0 times, and each call has this at position 6, before its pause.
fn recursion(saving: Str) -> List<u8> {
  assembled("""
    function f 1
      jump_if r0 deeper
      jump out
    deeper:
      r1 = constant 1
      r1 = subtract r0 r1
      r1 = start f r1 on_pause out
      return r1
    out:
      {saving}
      pause 0
    back:
      r1 = receive
      return r1
      dispatch back
    """)
}

fn deepest_record_size(saving: Str) -> Size {
  record_of(Program.load(recursion(saving)).start("f", [9999], forbid)).bytes.size
}

test deepest_record_size {
  "save r0"                    => 22_302
  "save_by_way r0 or r0 or r0" => 24_802
}

test "bytecode that would save a register over and over isn't loaded" {
  saving = each("save{" r0".repeat(10_000)}", "save r0 / ".repeat(10_000))
  expect Program.load(recursion(saving)) fails Invalid { function: "f", position: 6, .. }
}

fn refusal_of(saving: Str) -> Text? {
  _ = Program.load(recursion(saving)) catch e { return "{e}" }
  none
}

const repeats = "f, instruction 6: it saves the same register twice"
const saves_again = "f, instruction 6: it leads to another save, and not straight to a pause"

test refusal_of {
  "save r0 r0"                     => repeats
  "save r255 r0 r255"              => repeats
  "save_by_way r1 r1 or or"        => repeats
  "save_by_way or r1 r1 or"        => repeats
  "save_by_way or or r1 r1"        => repeats
  "save r0 / save r1"              => saves_again
  "save / save_by_way or or"       => saves_again
  "save_by_way r0 or or / save r1" => saves_again
  "save r255 r1 r0"                => none
  "save"                           => none
  "pause 0 / save r0 r0 / save r0" => none
}
