// What the machine puts in a record, and how a run ends. The limits, busy and loading's refusals
// each have a file in tests/.

import ../tests/hosting { Declined, Host, assembled, forbid, loaded, record_of }
import ../tests/samples { two_questions }

fn sealed(program: Program, take fields: List<u8>) -> List<u8> {
  checksum.append(edit fields, program.fingerprint)
  fields
}

test "resuming continues just after the wait, with no action repeated or skipped" {
  var host = Host(loaded(two_questions))
  host.answers = Map.of_pairs([("balance", 1), ("say", 2), ("charge", 4)])
  first = record_of(host.start("pay", [7]))
  expect host.asked == ["balance [7]", "say [1]"]

  // It's the first of two functions, at the first of two points, with a 7 that takes eight bits.
  expect first.bytes == sealed(host.program, [0b0_0_010_011, 0b10_000000])

  second = record_of(host.send(first, :key(5)))
  expect host.asked == ["say [5]"]
  stored = Record.from_bytes(second.bytes)
  expect host.send(stored, :key(9)) is :finished(4)
  expect host.asked == ["charge [7, 5, 9]"]
}

test "with one place to wait and nothing to save, a record is just its checksum" {
  program = loaded("function f 0 / r0 = wait / return r0")
  waiting = record_of(program.start("f", [], (_, _) => 0))
  expect waiting.bytes == sealed(program, [])
  expect program.resume(waiting, 3, (_, _) => 0) is :finished(3)
}

test "after pause_alone, a record has only that function and resuming begins with it" {
  listing = """
    function outer 1
      r1 = start inner on_pause out
      return r0
    out:
      save r0
      pause 0
    back:
      restore r0
      r1 = resume inner on_pause out
      return r0
      dispatch back
    function inner 0
      pause_alone 0
    back:
      r0 = receive
      return r0
      dispatch back
    """

  program = Program.load(assembled(listing))
  waiting = record_of(program.start("outer", [7], (_, _) => 0))
  expect waiting.bytes == sealed(program, [0b1_0000000])
  expect program.resume(waiting, 3, (_, _) => 0) is :finished(3)
}

// `inner` is given how it's to pause, and returns its key.
fn catching_program(pause: Str) -> Program {
  Program.load(assembled("""
    function outer 2
      r2 = start middle on_pause out catch r2 gone
      return r0
    gone:
      return r1
    out:
      save_by_way r0 or r1 or r0 r1
      pause_by_way 0 by_return by_return
    back:
      restore_by_way r0 or r1 or r0 r1
      r2 = resume middle on_pause out catch r2 gone
      return r0
      dispatch back
    function middle 0
      r0 = start inner on_pause out
      return r0
    out:
      pause_by_way 0 by_return by_raise
    back:
      r0 = resume inner on_pause out
      return r0
      dispatch back
    function inner 0
      {pause}
    back:
      r0 = receive
      return r0
      dispatch back
    """))
}

fn fields_after(pause: Str) -> List<u8> {
  bytes = record_of(catching_program(pause).start("outer", [1, -1], (_, _) => 0)).bytes
  copy bytes[..bytes.size - checksum.size]
}

// They're the outermost function, the ways back to it and its values, and then the next function if
// calls may have been left out.
test fields_after {
  "pause 0"                           => [0b00_11_001_1, 0b0_001_01_00]
  "pause_by_way 0 by_return by_raise" => [0b00_11_001_1, 0b0_001_01_00]
  "pause_by_way 0 by_return neither"  => [0b00_01_001_1, 0b0_0000000]
  "pause_alone 0"                     => [0b00_10_001_0, 0b1_10_00000]
  "pause_by_way 0 neither neither"    => [0b10_000000]
}

test "past a call that was left out, a raise is caught, and a return finishes the script" {
  program = catching_program("pause_alone 0")
  waiting = record_of(program.start("outer", [5, 6], (_, _) => 0))
  expect program.resume(Record.from_bytes(waiting.bytes), 3, (_, _) => 0) is :finished(3)
  expect program.interrupt(waiting, 3, (_, _) => 0) is :finished(6)
}

test "a record that's cut short or too long is refused before any action, whatever its checksum" {
  program = loaded(two_questions)
  whole = record_of(program.start("pay", [7], (_, _) => 0)).bytes
  bytes = whole[..whole.size - checksum.size]
  for damaged in [copy bytes[..0], copy bytes[..1], bytes + [0], [bytes[0], bytes[1] | 1]] {
    expect program.resume(
      Record.from_bytes(if each(true, false) { sealed(program, damaged) } else { damaged }),
      1,
      forbid,
    ) fails BadRecord {}
  }

  empty = loaded("")
  expect empty.resume(Record.from_bytes(sealed(empty, [])), 1, (_, _) => 0) fails BadRecord {}
}

test "a start has to name a function and give it its arguments" {
  expect loaded(two_questions).start("refund", [7], (_, _) => 0) fails BadStart.unknown_function
  expect loaded(two_questions).start("pay", [], (_, _) => 0) fails BadStart.wrong_argument_count
}

test "the host's failure ends the script" {
  expect loaded(two_questions).start("pay", [7], (action, _) => if action == "say" {
    fail Declined {}
  } else {
    0
  }) fails Declined {}
}

test "a fault after a wait gives the position in the script as it was written" {
  program = loaded("function f 1 / r1 = wait / r0 = divide r0 r1 / return r0")
  waiting = record_of(program.start("f", [6], (_, _) => 0))
  expect program.resume(waiting, 0, (_, _) => 0) fails Fault {
    function: "f",
    position: 1,
    cause: :division_by_zero,
  }
}

test "an interrupt in hand-written code gives the position of its receive" {
  ending = each("return r0", "jump top")
  listing = "function f 0 / top: / pause 0 / back: / r0 = receive / {ending} / dispatch back"
  program = Program.load(assembled(listing))
  waiting = record_of(program.start("f", [], (_, _) => 0))
  expect program.interrupt(waiting, 2, (_, _) => 0) fails Fault {
    function: "f",
    position: 1,
    cause: :raised(2),
  }
}

test "arithmetic at its edges" {
  (least, most) = (Int.min_value(), Int.max_value())
  expect compute(:add, most, 1) fails :overflow
  expect compute(:subtract, least, 1) fails :overflow
  expect compute(:multiply, least, -1) fails :overflow
  expect compute(:divide, least, -1) fails :overflow
  expect compute(:remainder, 1, 0) fails :division_by_zero
  expect compute(:remainder, least, -1) == 0
  expect compute(:divide, -7, 2) == -3 and compute(:remainder, -7, 2) == -1
}
