// Where a raise goes, and what can't be caught.

import pausable { Fault, PausePoint, Program, WaitingFunction, survey }
import ./hosting { Declined, Host, assembled, forbid, loaded, record_of, rewritten }
import ./samples { asking }

test "a raise that nothing catches gives its code and its place, whatever the code" {
  program = loaded("function f 0 / r0 = call g / return r0 / function g 0 / r7 = wait / raise r7")
  code = each(2, 0, -1, -2, Int.min_value())
  expect program.resume(record_of(program.start("f", [], forbid)), code, forbid) fails Fault {
    function: "g",
    position: 1,
    cause: :raised(code),
  }
}

test "a fault's text has the code" {
  expect "{Fault { function: "g", position: 1, cause: :raised(-7) }}"
    == "g, instruction 1: nothing caught the code -7"
}

const caught_division = """
  function f 2
    r2 = call share r0 r1 catch r3 bad
    return r2
  bad:
    return r3
  function share 2
    r0 = divide r0 r1
    return r0
  """

test "a script that never waits catches its own arithmetic, and is left as it was" {
  expect rewritten(caught_division) == assembled(caught_division)

  program = loaded(caught_division)
  expect program.start("f", [7, 2], forbid) is :finished(3)
  expect program.start("f", [7, 0], forbid) is :finished(-2)
  expect program.start("f", [Int.min_value(), -1], forbid) is :finished(-1)
  expect program.start("share", [7, 0], forbid) fails Fault {
    function: "share",
    position: 0,
    cause: :division_by_zero,
  }
}

test "a raise goes to the nearest catch, and the register for the result keeps its value" {
  program = loaded("""
    function outer 1
      r0 = call inner r0 catch r1 far
      return r0
    far:
      raise r1
    function inner 1
      r0 = call passes catch r1 near
    near:
      r0 = add r0 r1
      return r0
    function passes 0
      r0 = call raises
      return r0
    function raises 0
      r0 = constant 5
      raise r0
    """)

  expect program.start("outer", [100], forbid) is :finished(105)

  // The handler itself overflows, so that goes further out.
  expect program.start("outer", [Int.max_value()], forbid) fails Fault {
    function: "outer",
    position: 2,
    cause: :raised(-1),
  }
}

test "a handler makes its function wait only if the callee can raise" {
  listing = "function f 0 / r0 = call g catch r1 late / return r0 / late: / r0 = wait / return r0 / function g 0"
  quiet = "{listing} / return r0"
  expect survey(assembled(quiet)).is_empty() and rewritten(quiet) == assembled(quiet)

  raising = "{listing} / raise r0"
  expect survey(assembled(raising))
    == [WaitingFunction { name: "f", pause_points: [PausePoint { position: 2, saved: [] }] }]
  expect rewritten(raising).ends_with([5, 1, 'g', 0, 0x21, 0])

  program = loaded(raising)
  expect program.resume(record_of(program.start("f", [], forbid)), 7, forbid) is :finished(7)
}

test "too_deep, running out of steps and a failed action can't be caught" {
  program = loaded("""
    function f 1
      r0 = call g r0 catch r0 caught
    caught:
      return r0
    function g 1
      r1 = act charge
    spin:
      r1 = add r1 r1
      jump_if r0 spin
      r0 = call g r0
      return r0
    """)

  expect program.start("f", [0], (_, _) => 0) fails Fault { cause: :too_deep, .. }
  expect program.start("f", [1], (_, _) => 0, max_steps: 99) fails Fault {
    cause: :out_of_steps,
    ..,
  }

  expect program.start("f", [0], (_, _) => fail Declined {}) fails Declined {}
}

test "silence prompts again, and leaves the same record" {
  (register, saved, sorry) = each(("r2", u8(0), "sorry [500, 1]"), ("r0", u8(2), "sorry [1, 0]"))
  listing = asking.replace("catch r2", "catch {register}")
  expect survey(assembled(listing))[0].pause_points == [PausePoint { position: 1, saved: [saved] }]

  var host = Host(loaded(listing))
  first = record_of(host.start("ask", [500, 9]))
  expect host.asked == ["prompt []"]

  bytes = copy first.bytes
  second = record_of(host.send(first, :interrupt(1)))
  expect host.asked == [sorry, "prompt []"]
  expect second.bytes == bytes
  expect host.program.resume(second, 4, forbid) is :finished(4)
}
