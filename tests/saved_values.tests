// Which values a record keeps. src/liveness.tests has the cases that need no run.

import pausable { Invalid, PausePoint, Record, WaitingFunction, survey }
import ./hosting { Host, assembled, forbid, loaded, record_of, rewritten }

test "both ways of a branch count, even after a test of a constant" {
  listing = """
    function f 0
      r1 = constant 7
      r0 = wait
      r2 = constant 0
      jump_if r2 never
      return r0
    never:
      return r1
    """

  expect survey(assembled(listing))
    == [WaitingFunction { name: "f", pause_points: [PausePoint { position: 1, saved: [1] }] }]
  expect survey(rewritten(listing)) fails Invalid {
    function: "f",
    position: 11,
    flaw: :already_rewritten,
  }
}

test "a value isn't saved at a wait that can't return to the function that would read it" {
  program = loaded("""
    function pay 2
      r1 = call check r1
      r1 = act charge r0
      return r0
    function check 1
      jump_if r0 on_hold
      r0 = wait
      return r0
    on_hold:
      r0 = wait
      jump on_hold
    """)

  on_hold = record_of(program.start("pay", [73_015_512, 1], (_, _) => 0))
  expect on_hold.bytes == record_of(program.start("pay", [0, 1], (_, _) => 0)).bytes

  // The same call does need the account at its other wait.
  asked = record_of(program.start("pay", [73_015_512, 0], (_, _) => 0))
  expect program.resume(asked, 1, (_, _) => 0) is :finished(73_015_512)
}

test "going round menus that call each other doesn't grow the record" {
  program = loaded("""
    function menu 1
      r1 = wait
      r1 = call pay r0
      return r1
    function pay 1
      r1 = wait
      r1 = act charge r0 r1
      r1 = call menu r0
      return r1
    """)

  var host = Host(program)
  var waiting = record_of(host.start("menu", [7]))
  first = copy waiting.bytes
  for cents in 0..100 {
    waiting = record_of(host.send(waiting, :key(2), max_steps: 20))
    expect host.asked.is_empty()

    waiting = record_of(host.send(waiting, :key(cents), max_steps: 20))
    expect host.asked == ["charge [7, {cents}]"]
    expect waiting.bytes == first
  }
}

const one_way = """
  function f 3
    r3 = call g r0 catch r4 gone
    return r1
  gone:
    return r2
  function g 1
    jump_if r0 stuck
  again:
    r0 = wait catch r0 again
    return r0
  stuck:
    r0 = wait
    jump stuck
  """

test "the survey has a call's values for both ways back" {
  expect survey(assembled(one_way))[0].pause_points == [PausePoint { position: 0, saved: [1, 2] }]
}

test "what only the handler reads isn't saved at a wait that can't raise to it" {
  program = loaded(one_way)
  record = record_of(program.start("f", [0, 5, 6], forbid))
  expect record.bytes == record_of(program.start("f", [0, 5, 1_000_000], forbid)).bytes
  expect program.resume(record_of(program.interrupt(record, 2, forbid)), 1, forbid) is :finished(5)
}

test "what's only read after a return isn't saved at a wait that can't return" {
  program = loaded(one_way)
  record = record_of(program.start("f", [1, 5, 6], forbid))
  expect record.bytes == record_of(program.start("f", [1, 1_000_000, 6], forbid)).bytes
  expect program.interrupt(record_of(program.resume(record, 1, forbid)), 2, forbid) is :finished(6)
}

test "a catch that no raise can come to is left off, and nothing is saved for it" {
  listing = """
    function f 2
      r2 = call g catch r2 gone
      return r0
    gone:
      return r1
    function g 0
    again:
      r0 = wait catch r0 again
      return r0
    """

  expect survey(assembled(listing))[0].pause_points == [PausePoint { position: 0, saved: [0] }]
  expect not pausable.disassemble(rewritten(listing)).cut_text("function g").0.contains("catch")

  program = loaded(listing)
  bytes = record_of(program.start("f", [5, 6], forbid)).bytes
  again = record_of(program.interrupt(Record.from_bytes(bytes), 2, forbid))
  expect again.bytes == bytes
  expect program.resume(again, 1, forbid) is :finished(5)
}
