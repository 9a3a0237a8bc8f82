// The limit `max_depth`.

import pausable { Fault, Program }
import ./hosting { Host, forbid, loaded, record_of, rewritten }

test "runaway recursion ends its own script" {
  program = loaded("function f 0 / r255 = call f / return r255")

  // max_steps comes first, so that a broken limit fails the test before it takes all the memory.
  expect program.start("f", [], forbid, max_steps: 20_000) fails Fault { cause: :too_deep, .. }
  expect program.start("f", [], forbid) fails Fault { function: "f", position: 0, cause: :too_deep }
}

const countdown = """
  function down 1
    jump_if r0 deeper
    r0 = wait
    return r0
  deeper:
    r1 = act step r0
    r1 = constant 1
    r0 = subtract r0 r1
    r0 = call down r0
    return r0
  """

test "a script may have exactly max_depth calls in progress" {
  var host = Host(Program.load(rewritten(countdown), max_depth: 3))
  record = record_of(host.start("down", [2]))
  expect host.asked == ["step [2]", "step [1]"]
  expect host.program.resume(record, 7, forbid) is :finished(7)
}

test "one call more is a fault, and the actions before it stay done" {
  var host = Host(Program.load(rewritten(countdown), max_depth: 3))
  expect host.start("down", [3]) fails Fault { function: "down", position: 6, cause: :too_deep }
  expect host.asked == ["step [3]", "step [2]", "step [1]"]
}

test "the default limit is 10,000" {
  var host = Host(loaded(countdown))
  record = record_of(host.start("down", [9999]))
  expect host.program.resume(record, 7, forbid) is :finished(7)

  expect host.start("down", [10_000]) fails Fault {
    function: "down",
    position: 6,
    cause: :too_deep,
  }

  expect host.asked.size == 10_000
}

test "a record is resumed under any limit that it fits, and is too deep for any other" {
  bytes = rewritten(countdown)
  depth = each(1..=5)
  record = record_of(Program.load(bytes, max_depth: depth).start("down", [depth - 1], (_, _) => 0))

  limit = each(0, 1, 2, 3, 4, 5, 10_000)
  program = Program.load(bytes, max_depth: limit)
  if depth <= max(limit, 1) {
    expect program.resume(record, 7, forbid) is :finished(7)
  } else {
    expect program.resume(record, 7, forbid) fails Fault { function: "down", cause: :too_deep, .. }
  }
}

const menu = "function menu 0 / r0 = wait / r0 = call menu / return r0"

test "calls that a record leaves out no longer count" {
  program = Program.load(rewritten(menu), max_depth: 2)
  var record = record_of(program.start("menu", [], forbid))
  size = record.bytes.size
  for key in 0..50_000 { record = record_of(program.resume(record, key, forbid)) }
  expect record.bytes.size == size
}

test "the outermost call is always entered" {
  program = Program.load(rewritten(menu), max_depth: each(0, 1))
  record = record_of(program.start("menu", [], forbid))
  expect program.resume(record, 1, forbid) fails Fault {
    function: "menu",
    position: 1,
    cause: :too_deep,
  }
}

test "hand-written code that resumes itself without end is too deep" {
  program = Program.load(pausable.assemble("""
    function f 0
    out:
      pause 0
    back:
      r0 = resume f on_pause out
      return r0
      dispatch back
    """))

  record = record_of(program.start("f", [], forbid))
  expect program.resume(record, 1, forbid, max_steps: 100_000) fails Fault { cause: :too_deep, .. }
}
