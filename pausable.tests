import ./tests/hosting { assembled, forbid, loaded }
import ./tests/samples { inner_wait }

test "bytecode can be listed and assembled again" {
  bytes = assembled("function ask 0 / again: / r0 = wait / jump_if r0 again / return r0")
  text = disassemble(bytes)
  expect text == "function ask 0\nat0:\n  r0 = wait\n  jump_if r0 at0\n  return r0\n"
  expect assemble(text) == bytes
}

const three_waits = """
  function pay 1
    r1 = act balance r0
    r2 = call confirm r1
    r2 = act charge r0 r2
    return r2

  function confirm 1
    r1 = act say r0
    r1 = wait
    r0 = call times r0 r1
    r1 = wait
    r0 = call times r0 r1
    r1 = wait
    return r1

  function times 2
    r0 = multiply r0 r1
    return r0
  """

test "the survey names each function that might wait, and what it saves" {
  expect survey(assemble(three_waits)) == [
    WaitingFunction { name: "pay", pause_points: [PausePoint { position: 1, saved: [0] }] },
    WaitingFunction {
      name: "confirm",
      pause_points: [
        PausePoint { position: 1, saved: [0] },
        PausePoint { position: 3, saved: [0] },
        PausePoint { position: 5, saved: [] },
      ],
    },
  ]
}

test "the rewritten code, worked by hand" {
  expected = """
    function pay 1
      r1 = act balance r0
      r2 = start confirm r1 on_pause out
    next:
      r2 = act charge r0 r2
      return r2
    out:
      save r0
      pause 0
    back:
      restore r0
      r2 = resume confirm on_pause out
      jump next
      dispatch back

    function confirm 1
      r1 = act say r0
      jump out0
    next0:
      r0 = call times r0 r1
      jump out1
    next1:
      r0 = call times r0 r1
      jump out2
    next2:
      return r1
    out0:
      save r0
      pause 0
    back0:
      restore r0
      r1 = receive
      jump next0
    out1:
      save r0
      pause 1
    back1:
      restore r0
      r1 = receive
      jump next1
    out2:
      pause 2
    back2:
      r1 = receive
      jump next2
      dispatch back0 back1 back2

    function times 2
      r0 = multiply r0 r1
      return r0
    """

  expect rewrite(assemble(three_waits)) == assemble(expected)
}

test "the rewritten code of a script that catches, worked by hand" {
  blocking = """
    function pay 2
      r2 = call key catch r2 gone
      return r0
    gone:
      raise r1
    function key 0
    again:
      r0 = wait catch r0 again
      r0 = wait
      return r0
    """

  expected = """
    function pay 2
      r2 = start key on_pause out catch r2 gone
    next:
      return r0
    gone:
      raise r1
    out:
      save_by_way r0 or r1 or r0 r1
      pause_by_way 0 by_return by_raise
    back:
      restore_by_way r0 or r1 or r0 r1
      r2 = resume key on_pause out catch r2 gone
      jump next
      dispatch back

    function key 0
    again:
      jump out0
    next0:
      jump out1
    next1:
      return r0
    out0:
      pause_by_way 0 both both
    back0:
      r0 = receive catch r0 again
      jump next0
    out1:
      pause_by_way 1 by_return by_raise
    back1:
      r0 = receive
      jump next1
      dispatch back0 back1
    """

  expect rewrite(assemble(blocking)) == assemble(expected)
}

test "a function that can't wait keeps its bytes, even ones that the assembler wouldn't write" {
  // Its length and its constant are padded varints, and it has a wait that can't be reached.
  odd: List<u8> = [0x8e, 0x00, 1, 'f', 0, 0x01, 0, 0x82, 0x00, 0x08, 0, 0x07, 0, 0x03, 0x80, 0x00]
  waits: List<u8> = [7, 1, 'g', 0, 0x07, 0, 0x08, 0]
  before = concat(["PAUS", [0, 2], odd, waits])
  after = rewrite(before)
  expect after != before and after.starts_with(concat(["PAUS", [0, 2], odd]))
}

test "a script with no waits comes out as it went in" {
  for text in ["", three_waits.replace("wait", "constant 1")] {
    expect rewrite(assemble(text)) == assemble(text)
  }
}

test "a script can't be rewritten twice" {
  expect rewrite(rewrite(assemble(three_waits))) fails Invalid {
    function: "pay",
    flaw: :already_rewritten,
    ..,
  }
}

fn refusal_of(text: Str) -> Text {
  _ = Program.load(assembled(text)) catch e { return "{e}" }
  "none"
}

test refusal_of {
  "function f 0 ; c\rreturn r0"          => "line 1: a carriage return (CR) with no line feed (LF) after it could hide an instruction"
  "function f 0 / r2 = act r0 r1"        => "line 2: expected an action's name, but r0 looks like a register"
  "function f 0 / return x"              => "line 2: x isn't a register from r0 to r255"
  "function f 0 / r0 = wait"             => "f, instruction 0: it can run past the end of its code"
  "function f 0 / r0 = wait / return r0" => "f, instruction 0: it could block, so the script has to be rewritten first"
}

fn refusal_to_start(name: Str, arguments: [Int]) -> Text {
  _ = loaded(inner_wait).start(name, arguments, forbid) catch e { return "{e}" }
  "none"
}

test refusal_to_start {
  "h", []  => "the program has no function of that name"
  "f", [1] => "the function takes a different number of arguments"
}

fn refusal_to_rewrite(bytes: [u8]) -> Text {
  _ = rewrite(bytes) catch e { return "{e}" }
  "none"
}

test refusal_to_rewrite {
  ""     => "this isn't bytecode, which begins with PAUS"
  "PAUS" => "the field at byte 4 is cut short"
}
