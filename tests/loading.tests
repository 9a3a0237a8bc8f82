// Which bytecode `Program.load` refuses.

import pausable { Flaw, Invalid, Program }
import ../src/script { Position }
import ./hosting { assembled, forbid, loaded, record_of }
import ./samples { two_questions }

test "bytecode that could block isn't loaded" {
  expect Program.load(assembled(two_questions)) fails Invalid {
    function: "ask",
    position: 1,
    flaw: :not_rewritten,
  }

  half_done =
    "function f 0 / r0 = call g / return r0 / function g 0 / out: / pause 0 / dispatch out"
  expect Program.load(assembled(half_done)) fails Invalid {
    function: "f",
    position: 0,
    flaw: :not_rewritten,
  }

  expect loaded("function f 0 / return r0 / r0 = wait / return r0").start("f", [], (_, _) => 0)
    is :finished(0)
}

test "bytecode that could act and then find its record bad isn't loaded" {
  listing = """
    function f 0
      pause 0
    back:
      r0 = act charge
      restore r1
      r2 = receive
      return r2
      dispatch back
    """

  expect Program.load(assembled(listing)) fails Invalid {
    function: "f",
    position: 1,
    flaw: :resumes_unasked,
  }
}

fn flaw_in(body: Str) -> (Position, Flaw)? {
  bytes = assembled("function f 0 / {body}")
  _ = Program.load(bytes) catch Invalid(e) { return (e.position, e.flaw) }
  none
}

test flaw_in {
  "pause 0 / a: / restore r1 / restore r2 / r0 = receive / return r0 / dispatch a" => none
  "a: / r0 = receive / return r0 / dispatch a"                                     => (0, :resumes_unasked)
  "pause 0 / a: / r0 = receive / jump a / dispatch a"                              => (2, :resumes_unasked)
  "pause 0 / a: / r0 = receive / r0 = receive / return r0 / dispatch a"            => (1, :resumes_unasked)
  "pause 0 / a: / r0 = receive / dispatch a"                                       => (1, :resumes_unasked)
  "pause 0 / a: / r0 = resume f on_pause a / return r0 / dispatch a"               => (1, :resumes_unasked)
  "pause 0 / a: / r0 = receive catch r0 a / return r0 / dispatch a"                => (1, :resumes_unasked)
  "pause 0 / a: / restore r0 / return r0 / dispatch a"                             => (1, :resumes_halfway)
  "pause 0 / a: / r0 = act charge / return r0 / dispatch a"                        => (3, :resumes_halfway)
}

test "bytecode that could go on adding to a record isn't loaded" {
  expect flaw_in("top: / save r0 / jump top / dispatch") == (0, :pauses_halfway)

  callee = "function g 0 / save r0 / pause 0 / back: / r0 = receive / return r0 / dispatch back"
  expect flaw_in("top: / r0 = start g on_pause top / return r0 / dispatch / {callee}")
    == (0, :pauses_halfway)
  expect flaw_in(
    "top: / r0 = start g on_pause out / out: / pause 0 / a: / r0 = resume g on_pause top / return r0 / dispatch a / {callee}"
  ) == (2, :pauses_halfway)
}

test "once a pause has begun, it can only be finished" {
  ending = "pause 0 / a: / r0 = receive / return r0 / dispatch a"
  expect flaw_in("save r0 r1 / {ending}") is none
  expect flaw_in("save r0 / save r1 / {ending}") == (0, :saves_again)
  expect flaw_in("save r0 / r0 = act charge / {ending}") == (0, :pauses_halfway)
  expect flaw_in("save r0 / return r0 / {ending}") == (0, :pauses_halfway)

  expect flaw_in("top: / save_by_way or or r0 / jump top / {ending}") == (0, :pauses_halfway)

  // This loop can't be reached.
  expect flaw_in("jump out / top: / save r0 / jump top / out: / {ending}") is none
}

// It starts itself r0 times, and each call has this at position 6, before its pause.
fn recursion(saving: Str) -> List<u8> {
  assembled("""
    function f 1
      jump_if r0 deeper
      jump out
    deeper:
      r1 = constant 1
      r1 = subtract r0 r1
      r1 = start f r1 on_pause out
      return r1
    out:
      {saving}
      pause 0
    back:
      r1 = receive
      return r1
      dispatch back
    """)
}

// A `save` that names each register once is loaded, however deep the calls go.
fn deepest_record_size(saving: Str) -> Size {
  record_of(Program.load(recursion(saving)).start("f", [9999], forbid)).bytes.size
}

test deepest_record_size {
  "save r0"                    => 22_302
  "save_by_way r0 or r0 or r0" => 24_802
}

test "bytecode that would save a register over and over isn't loaded" {
  saving = each("save{" r0".repeat(10_000)}", "save r0 / ".repeat(10_000))
  expect Program.load(recursion(saving)) fails Invalid { function: "f", position: 6, .. }
}

fn refusal_of(saving: Str) -> Text? {
  _ = Program.load(recursion(saving)) catch e { return "{e}" }
  none
}

const repeats = "f, instruction 6: it saves the same register twice"
const saves_again = "f, instruction 6: it leads to another save, and not straight to a pause"

test refusal_of {
  "save r0 r0"                     => repeats
  "save r255 r0 r255"              => repeats
  "save_by_way r1 r1 or or"        => repeats
  "save_by_way or r1 r1 or"        => repeats
  "save_by_way or or r1 r1"        => repeats
  "save r0 / save r1"              => saves_again
  "save / save_by_way or or"       => saves_again
  "save_by_way r0 or or / save r1" => saves_again
  "save r255 r1 r0"                => none
  "save"                           => none
  "pause 0 / save r0 r0 / save r0" => none
}
