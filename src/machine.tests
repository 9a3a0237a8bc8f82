import ./script { Invalid }
import ../tests/hosting { Declined, Host, assembled, forbid, loaded, record_of }

fn sealed(program: Program, take fields: List<u8>) -> List<u8> {
  checksum.append(edit fields, program.fingerprint)
  fields
}

const two_questions = """
  function pay 1
    r1 = act balance r0
    r2 = call ask r1
    r3 = call ask r2
    r3 = act charge r0 r2 r3
    return r3
  function ask 1
    r1 = act say r0
    r1 = wait
    return r1
  """

test "resuming continues just after the wait, with no action repeated or skipped" {
  var host = Host(loaded(two_questions))
  host.answers = Map.of_pairs([("balance", 1), ("say", 2), ("charge", 4)])
  first = record_of(host.start("pay", [7]))
  expect host.asked == ["balance [7]", "say [1]"]

  // It's the first of two functions, at the first of two points, with a 7 that takes eight bits.
  expect first.bytes == sealed(host.program, [0b0_0_010_011, 0b10_000000])

  second = record_of(host.send(first, :key(5)))
  expect host.asked == ["say [5]"]
  stored = Record.from_bytes(second.bytes)
  expect host.send(stored, :key(9)) is :finished(4)
  expect host.asked == ["charge [7, 5, 9]"]
}

test "with one place to wait and nothing to save, a record is just its checksum" {
  program = loaded("function f 0 / r0 = wait / return r0")
  waiting = record_of(program.start("f", [], (_, _) => 0))
  expect waiting.bytes == sealed(program, [])
  expect program.resume(waiting, 3, (_, _) => 0) is :finished(3)
}

test "after pause_alone, a record has only that function and resuming begins with it" {
  listing = """
    function outer 1
      r1 = start inner on_pause out
      return r0
    out:
      save r0
      pause 0
    back:
      restore r0
      r1 = resume inner on_pause out
      return r0
      dispatch back
    function inner 0
      pause_alone 0
    back:
      r0 = receive
      return r0
      dispatch back
    """

  program = Program.load(assembled(listing))
  waiting = record_of(program.start("outer", [7], (_, _) => 0))
  expect waiting.bytes == sealed(program, [0b1_0000000])
  expect program.resume(waiting, 3, (_, _) => 0) is :finished(3)
}

// `inner` is given how it's to pause, and returns its key.
fn catching_program(pause: Str) -> Program {
  Program.load(assembled("""
    function outer 2
      r2 = start middle on_pause out catch r2 gone
      return r0
    gone:
      return r1
    out:
      save_by_way r0 or r1 or r0 r1
      pause_by_way 0 by_return by_return
    back:
      restore_by_way r0 or r1 or r0 r1
      r2 = resume middle on_pause out catch r2 gone
      return r0
      dispatch back
    function middle 0
      r0 = start inner on_pause out
      return r0
    out:
      pause_by_way 0 by_return by_raise
    back:
      r0 = resume inner on_pause out
      return r0
      dispatch back
    function inner 0
      {pause}
    back:
      r0 = receive
      return r0
      dispatch back
    """))
}

fn fields_after(pause: Str) -> List<u8> {
  bytes = record_of(catching_program(pause).start("outer", [1, -1], (_, _) => 0)).bytes
  copy bytes[..bytes.size - checksum.size]
}

// They're the outermost function, the ways back to it and its values, and then the next function if
// calls may have been left out.
test fields_after {
  "pause 0"                           => [0b00_11_001_1, 0b0_001_01_00]
  "pause_by_way 0 by_return by_raise" => [0b00_11_001_1, 0b0_001_01_00]
  "pause_by_way 0 by_return neither"  => [0b00_01_001_1, 0b0_0000000]
  "pause_alone 0"                     => [0b00_10_001_0, 0b1_10_00000]
  "pause_by_way 0 neither neither"    => [0b10_000000]
}

test "past a call that was left out, a raise is caught, and a return finishes the script" {
  program = catching_program("pause_alone 0")
  waiting = record_of(program.start("outer", [5, 6], (_, _) => 0))
  expect program.resume(Record.from_bytes(waiting.bytes), 3, (_, _) => 0) is :finished(3)
  expect program.interrupt(waiting, 3, (_, _) => 0) is :finished(6)
}

test "a value isn't saved at a wait that can't return to the function that would read it" {
  program = loaded("""
    function pay 2
      r1 = call check r1
      r1 = act charge r0
      return r0
    function check 1
      jump_if r0 on_hold
      r0 = wait
      return r0
    on_hold:
      r0 = wait
      jump on_hold
    """)

  on_hold = record_of(program.start("pay", [73_015_512, 1], (_, _) => 0))
  expect on_hold.bytes == record_of(program.start("pay", [0, 1], (_, _) => 0)).bytes

  // The same call does need the account at its other wait.
  asked = record_of(program.start("pay", [73_015_512, 0], (_, _) => 0))
  expect program.resume(asked, 1, (_, _) => 0) is :finished(73_015_512)
}

test "going round menus that call each other doesn't grow the record, or use up max_steps" {
  program = loaded("""
    function menu 1
      r1 = wait
      r1 = call pay r0
      return r1
    function pay 1
      r1 = wait
      r1 = act charge r0 r1
      r1 = call menu r0
      return r1
    """)

  var host = Host(program)
  var waiting = record_of(host.start("menu", [7]))
  first = copy waiting.bytes
  for cents in 0..100 {
    waiting = record_of(host.send(waiting, :key(2), max_steps: 20))
    expect host.asked.is_empty()

    waiting = record_of(host.send(waiting, :key(cents), max_steps: 20))
    expect host.asked == ["charge [7, {cents}]"]
    expect waiting.bytes == first
  }
}

test "a record that's cut short or too long is refused before any action, whatever its checksum" {
  program = loaded(two_questions)
  whole = record_of(program.start("pay", [7], (_, _) => 0)).bytes
  bytes = whole[..whole.size - checksum.size]
  for damaged in [copy bytes[..0], copy bytes[..1], bytes + [0], [bytes[0], bytes[1] | 1]] {
    expect program.resume(
      Record.from_bytes(if each(true, false) { sealed(program, damaged) } else { damaged }),
      1,
      forbid,
    ) fails BadRecord {}
  }

  empty = loaded("")
  expect empty.resume(Record.from_bytes(sealed(empty, [])), 1, (_, _) => 0) fails BadRecord {}
}

test "bytecode that could block isn't loaded" {
  expect Program.load(assembled(two_questions)) fails Invalid {
    function: "ask",
    position: 1,
    flaw: :not_rewritten,
  }

  half_done =
    "function f 0 / r0 = call g / return r0 / function g 0 / out: / pause 0 / dispatch out"
  expect Program.load(assembled(half_done)) fails Invalid {
    function: "f",
    position: 0,
    flaw: :not_rewritten,
  }

  expect loaded("function f 0 / return r0 / r0 = wait / return r0").start("f", [], (_, _) => 0)
    is :finished(0)
}

test "bytecode that could act and then find its record bad isn't loaded" {
  listing = """
    function f 0
      pause 0
    back:
      r0 = act charge
      restore r1
      r2 = receive
      return r2
      dispatch back
    """

  expect Program.load(assembled(listing)) fails Invalid {
    function: "f",
    position: 1,
    flaw: :resumes_unasked,
  }
}

fn flaw_in(body: Str) -> (Position, Flaw)? {
  bytes = assembled("function f 0 / {body}")
  _ = Program.load(bytes) catch Invalid(e) { return (e.position, e.flaw) }
  none
}

test flaw_in {
  "pause 0 / a: / restore r1 / restore r2 / r0 = receive / return r0 / dispatch a" => none
  "a: / r0 = receive / return r0 / dispatch a"                                     => (0, :resumes_unasked)
  "pause 0 / a: / r0 = receive / jump a / dispatch a"                              => (2, :resumes_unasked)
  "pause 0 / a: / r0 = receive / r0 = receive / return r0 / dispatch a"            => (1, :resumes_unasked)
  "pause 0 / a: / r0 = receive / dispatch a"                                       => (1, :resumes_unasked)
  "pause 0 / a: / r0 = resume f on_pause a / return r0 / dispatch a"               => (1, :resumes_unasked)
  "pause 0 / a: / r0 = receive catch r0 a / return r0 / dispatch a"                => (1, :resumes_unasked)
  "pause 0 / a: / restore r0 / return r0 / dispatch a"                             => (1, :resumes_halfway)
  "pause 0 / a: / r0 = act charge / return r0 / dispatch a"                        => (3, :resumes_halfway)
}

test "bytecode that could go on adding to a record isn't loaded" {
  expect flaw_in("top: / save r0 / jump top / dispatch") == (0, :pauses_halfway)

  callee = "function g 0 / save r0 / pause 0 / back: / r0 = receive / return r0 / dispatch back"
  expect flaw_in("top: / r0 = start g on_pause top / return r0 / dispatch / {callee}")
    == (0, :pauses_halfway)
  expect flaw_in(
    "top: / r0 = start g on_pause out / out: / pause 0 / a: / r0 = resume g on_pause top / return r0 / dispatch a / {callee}"
  ) == (2, :pauses_halfway)
}

test "once a pause has begun, it can only be finished" {
  ending = "pause 0 / a: / r0 = receive / return r0 / dispatch a"
  expect flaw_in("save r0 r1 / {ending}") is none
  expect flaw_in("save r0 / save r1 / {ending}") == (0, :saves_again)
  expect flaw_in("save r0 / r0 = act charge / {ending}") == (0, :pauses_halfway)
  expect flaw_in("save r0 / return r0 / {ending}") == (0, :pauses_halfway)

  expect flaw_in("top: / save_by_way or or r0 / jump top / {ending}") == (0, :pauses_halfway)

  // This loop can't be reached.
  expect flaw_in("jump out / top: / save r0 / jump top / out: / {ending}") is none
}

test "a start has to name a function and give it its arguments" {
  expect loaded(two_questions).start("refund", [7], (_, _) => 0) fails BadStart.unknown_function
  expect loaded(two_questions).start("pay", [], (_, _) => 0) fails BadStart.wrong_argument_count
}

test "the host's failure ends the script" {
  expect loaded(two_questions).start("pay", [7], (action, _) => if action == "say" {
    fail Declined {}
  } else {
    0
  }) fails Declined {}
}

test "a fault after a wait gives the position in the script as it was written" {
  program = loaded("function f 1 / r1 = wait / r0 = divide r0 r1 / return r0")
  waiting = record_of(program.start("f", [6], (_, _) => 0))
  expect program.resume(waiting, 0, (_, _) => 0) fails Fault {
    function: "f",
    position: 1,
    cause: :division_by_zero,
  }
}

test "an interrupt in hand-written code gives the position of its receive" {
  ending = each("return r0", "jump top")
  listing = "function f 0 / top: / pause 0 / back: / r0 = receive / {ending} / dispatch back"
  program = Program.load(assembled(listing))
  waiting = record_of(program.start("f", [], (_, _) => 0))
  expect program.interrupt(waiting, 2, (_, _) => 0) fails Fault {
    function: "f",
    position: 1,
    cause: :raised(2),
  }
}

test "max_steps stops a script that runs away" {
  program =
    loaded("function spin 0 / top: / jump top / function two 0 / r0 = constant 1 / return r0")
  expect program.start("spin", [], (_, _) => 0, max_steps: 1000) fails Fault {
    cause: :out_of_steps,
    ..,
  }

  expect program.start("two", [], (_, _) => 0, max_steps: 1) fails Fault {
    cause: :out_of_steps,
    ..,
  }

  expect program.start("two", [], (_, _) => 0, max_steps: 2) is :finished(1)
}

test "max_steps counts just the script's own instructions, and starts again at each resume" {
  program = loaded("function f 1 / top: / r1 = wait / r1 = act say r0 / jump top")

  // A turn is the action, the jump and the next wait.
  var waiting = record_of(program.start("f", [7], (_, _) => 0))
  for _ in 0..3 {
    waiting = record_of(program.resume(waiting, 1, (_, _) => 0, max_steps: 3))
  }

  expect program.resume(waiting, 1, (_, _) => 0, max_steps: 2) fails Fault {
    cause: :out_of_steps,
    ..,
  }
}

test "arithmetic at its edges" {
  (least, most) = (Int.min_value(), Int.max_value())
  expect compute(:add, most, 1) fails :overflow
  expect compute(:subtract, least, 1) fails :overflow
  expect compute(:multiply, least, -1) fails :overflow
  expect compute(:divide, least, -1) fails :overflow
  expect compute(:remainder, 1, 0) fails :division_by_zero
  expect compute(:remainder, least, -1) == 0
  expect compute(:divide, -7, 2) == -3 and compute(:remainder, -7, 2) == -1
}
