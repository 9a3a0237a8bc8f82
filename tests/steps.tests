// The limit `max_steps`, and how steps are counted.

import pausable { BadRecord, Cause, Fault, Program, Record }
import ../src/script { Signal }
import ./hosting { Host, assembled, forbid, loaded, record_of, rewritten, send }
import ./samples { asking, helpline, inner_wait, keys_to_confirmation }

test "max_steps stops a script that runs away" {
  program =
    loaded("function spin 0 / top: / jump top / function two 0 / r0 = constant 1 / return r0")
  expect program.start("spin", [], (_, _) => 0, max_steps: 1000) fails Fault {
    cause: :out_of_steps,
    ..,
  }

  expect program.start("two", [], (_, _) => 0, max_steps: 1) fails Fault {
    cause: :out_of_steps,
    ..,
  }

  expect program.start("two", [], (_, _) => 0, max_steps: 2) is :finished(1)
}

test "max_steps counts just the script's own instructions, and starts again at each resume" {
  program = loaded("function f 1 / top: / r1 = wait / r1 = act say r0 / jump top")

  // A turn is the action, the jump and the next wait.
  var waiting = record_of(program.start("f", [7], (_, _) => 0))
  for _ in 0..3 {
    waiting = record_of(program.resume(waiting, 1, (_, _) => 0, max_steps: 3))
  }

  expect program.resume(waiting, 1, (_, _) => 0, max_steps: 2) fails Fault {
    cause: :out_of_steps,
    ..,
  }
}

test "an interrupt has the same limit on steps as a key" {
  program = loaded(asking)
  record = record_of(program.start("ask", [500, 9], (_, _) => 0))
  again = record_of(program.interrupt(record, 1, (_, _) => 0, max_steps: 4))
  expect program.interrupt(again, 1, forbid, max_steps: 0) fails Fault {
    function: "ask",
    position: 3,
    cause: :out_of_steps,
  }
}

// Its label is one line too low, so it tries the same key again and again.
const endless_retry = """
  function f 0
    r0 = wait
  again:
    r1 = call share r0 catch r2 again
    return r1
  function share 1
    r1 = constant 100
    r1 = divide r1 r0
    return r1
  """

test "a key that makes a script loop ends just that script, though the host gives no limit" {
  program = loaded(endless_retry)
  one = record_of(program.start("f", [], forbid))
  other = record_of(program.start("f", [], forbid))
  expect program.resume(one, 0, forbid) fails Fault {
    function: "share",
    position: 0,
    cause: :out_of_steps,
  }

  expect program.resume(other, 5, forbid) is :finished(20)
}

const counting = "r1 = constant 1 / again: / r0 = subtract r0 r1 / jump_if r0 again / return r0"

test "a start may take a million steps, unless the host gives another limit or asks for none" {
  program = loaded("function count 1 / {counting}")
  expect program.start("count", [499_999], forbid) is :finished(0)
  expect program.start("count", [500_000], forbid) fails Fault {
    function: "count",
    position: 2,
    cause: :out_of_steps,
  }

  expect program.start("count", [500_000], forbid, max_steps: 1_000_002) is :finished(0)
  expect program.start("count", [500_000], forbid, max_steps: none) is :finished(0)
}

test "a key and an interrupt have that limit too" {
  program = loaded("function count 0 / r0 = wait catch r0 go / go: / {counting}")
  bytes = record_of(program.start("count", [], forbid)).bytes
  expect program.resume(Record.from_bytes(bytes), 499_999, forbid) is :finished(0)
  expect program.resume(Record.from_bytes(bytes), 500_000, forbid) fails Fault {
    function: "count",
    position: 3,
    cause: :out_of_steps,
  }

  expect program.resume(Record.from_bytes(bytes), 500_000, forbid, max_steps: none) is :finished(0)

  expect program.interrupt(Record.from_bytes(bytes), 499_999, forbid) is :finished(0)
  expect program.interrupt(Record.from_bytes(bytes), 500_000, forbid) fails Fault {
    function: "count",
    position: 3,
    cause: :out_of_steps,
  }

  expect program.interrupt(Record.from_bytes(bytes), 500_000, forbid, max_steps: none)
    is :finished(0)
}

test "a record that's too deep or wrong says so, even with no steps left" {
  var bytes = record_of(loaded(inner_wait).start("f", [], forbid)).bytes
  shallow = Program.load(rewritten(inner_wait), max_depth: 1)
  signal = each(Signal.key(1), Signal.interrupt(1))
  expect send(shallow, Record.from_bytes(bytes), signal, forbid, 0) fails Fault {
    function: "f",
    position: 3,
    cause: :too_deep,
  }

  bytes[bytes.size - 1] ^= 1
  expect send(shallow, Record.from_bytes(bytes), signal, forbid, 0) fails BadRecord {}
}

test "an instruction with no step left runs out, though it would have been too deep or raised" {
  (listing, cause) = each(
    (inner_wait, Cause.too_deep),
    ("function f 0 / r0 = divide r0 r0 / return r0", Cause.division_by_zero),
  )

  program = Program.load(rewritten(listing), max_depth: 1)
  expect program.start("f", [], forbid, max_steps: 0) fails Fault {
    function: "f",
    position: 0,
    cause: :out_of_steps,
  }

  expect program.start("f", [], forbid, max_steps: 1) fails Fault {
    function: "f",
    position: 0,
    cause: cause,
  }
}

test "hand-written code that loops runs out of steps" {
  way_back = each("r0 = receive / spin: / jump spin", "restore")
  program = Program.load(assembled("function f 0 / pause 0 / back: / {way_back} / dispatch back"))
  record = record_of(program.start("f", [], forbid))
  expect program.resume(record, 1, forbid) fails Fault { cause: :out_of_steps, .. }
}

// What's done, and how it ends, when a caller confirms a payment under this limit.
fn confirming(max_steps: Size) -> List<Text> {
  var host = Host(loaded(helpline))
  record = host.ring_and_press(keys_to_confirmation)
  outcome = host.send(record, :key(1), max_steps: max_steps) catch Fault {
    function,
    position,
    cause: :out_of_steps,
  } {
    return host.asked + ["out of steps in {function} at {position}"]
  }

  expect outcome is :waiting(_)
  host.asked + ["waits"]
}

test confirming {
  8 => ["charge [730155, 1999]", "offer_menu []", "waits"]
  7 => ["charge [730155, 1999]", "offer_menu []", "out of steps in helpline at 3"]
  3 => ["out of steps in take_payment at 8"]
  0 => ["out of steps in take_payment at 4"]
}

test "a caller who's 4,000 calls deep pays only for the script's own instructions" {
  program = loaded("""
    function f 1
      jump_if r0 deeper
    again:
      r1 = wait
      jump_if r1 again
      return r1
    deeper:
      r1 = constant 1
      r0 = subtract r0 r1
      r1 = call f r0
      return r1
    """)

  bytes = record_of(program.start("f", [3999], forbid)).bytes
  expect record_of(program.resume(Record.from_bytes(bytes), 1, forbid, max_steps: 2)).bytes == bytes
  expect program.resume(Record.from_bytes(bytes), 0, forbid, max_steps: 4001) is :finished(0)
  expect program.resume(Record.from_bytes(bytes), 0, forbid, max_steps: 4000) fails Fault {
    function: "f",
    position: 7,
    cause: :out_of_steps,
  }

  expect program.interrupt(Record.from_bytes(bytes), 9, forbid, max_steps: 0) fails Fault {
    function: "f",
    position: 1,
    cause: :raised(9),
  }
}

// The smallest limit under which a key gets through hand-written code that has this way back.
fn steps_by_hand(way_back: Str) -> Size? {
  program = Program.load(
    assembled(
      "function f 0 / out: / save r0 / pause 0 / back: / {way_back} / entry: / dispatch back"
    )
  )
  for max_steps in 0..100 {
    record = record_of(program.start("f", [], forbid, max_steps: 0))
    _ = program.resume(record, 1, forbid, max_steps) catch Fault { cause: :out_of_steps, .. } {
      continue
    }

    return max_steps
  }

  none
}

test steps_by_hand {
  "restore r0 / r0 = receive / jump out"                     => 0
  "restore r0 / r0 = receive / return r0"                    => 1
  "restore r0 / r0 = receive / jump_if r0 out / return r0"   => 1
  "restore r0 / r0 = receive / jump a / a: / jump out"       => 1
  "restore / restore / restore r0 / r0 = receive / jump out" => 2
  "dispatch a / a: / restore r0 / r0 = receive / jump out"   => 1
  "restore r0 / dispatch a / a: / r0 = receive / jump out"   => 1
}

test "no loop in hand-written code is free" {
  expect steps_by_hand(
    each(
      "",
      "restore",
      "dispatch entry",
      "restore / dispatch back",
      "restore r0 / r0 = receive / a: / jump a",
      "restore r0 / r0 = receive / a: / jump b / r0 = resume f on_pause out / b: / jump a",
    )
  ) is none
}
