// Raises that come to a caller's `catch` from a wait further in.

import pausable { BadRecord, Fault, PausePoint, Program, Record, survey }
import ./hosting { Host, assembled, forbid, loaded, record_of, rewritten, with_each_bit_changed }

const hold_then_call = """
  function pay 2
    r2 = act hold r0 r1
    r3 = call confirm catch r4 gone
    r3 = act charge r2
    return r3
  gone:
    r3 = act release r0 r2
    raise r4
  function confirm 0
    r0 = call key
    return r0
  function key 0
    r0 = wait
    return r0
  """

fn Host.put_on_hold(edit self) -> Record {
  record = record_of(@start("pay", [730155, 1999]))
  expect @asked == ["hold [730155, 1999]"]
  record
}

test "a key charges the money that's on hold" {
  expect survey(assembled(hold_then_call))[0].pause_points
    == [PausePoint { position: 1, saved: [0, 2] }]

  var host = Host(loaded(hold_then_call))
  record = host.put_on_hold()
  expect host.send(record, :key(1)) is :finished(0)
  expect host.asked == ["charge [88]"]
}

test "a hang-up releases it" {
  var host = Host(loaded(hold_then_call))
  record = host.put_on_hold()
  expect host.send(record, :interrupt(2)) fails Fault {
    function: "pay",
    position: 5,
    cause: :raised(2),
  }

  expect host.asked == ["release [730155, 88]"]
}

test "an interrupt is refused if any one bit of the record has changed" {
  var host = Host(loaded(hold_then_call))
  record = host.put_on_hold()
  for bytes in with_each_bit_changed(record.bytes) {
    expect host.program.interrupt(Record.from_bytes(bytes), 2, forbid) fails BadRecord {}
  }
}

test "an interrupt that nothing catches gives the place of its wait" {
  program = loaded(hold_then_call)
  expect program.interrupt(record_of(program.start("confirm", [], forbid)), 2, forbid) fails Fault {
    function: "key",
    position: 0,
    cause: :raised(2),
  }
}

test "a record that's too deep isn't caught, and can't be interrupted" {
  var host = Host(loaded(hold_then_call))
  record = host.put_on_hold()
  expect Program.load(rewritten(hold_then_call), max_depth: 2)
    .interrupt(record, 2, forbid) fails Fault { function: "confirm", cause: :too_deep, .. }
}

const menus = """
  function line 1
    r1 = call a catch r2 gone
    return r1
  gone:
    r1 = act log r0 r2
    return r2
  function a 0
    r0 = wait
    r0 = call b
    return r0
  function b 0
    r0 = wait
    r0 = call a
    return r0
  """

test "endless menus keep a small record under a hang-up handler" {
  program = Program.load(rewritten(menus), max_depth: 3)
  var record = record_of(program.start("line", [730155], forbid))
  for key in 0..50_000 {
    expect record.bytes.size <= 8
    record = record_of(program.resume(record, key, forbid))
  }

  expect record.bytes.size <= 8
  var host = Host(program)
  expect host.send(record, :interrupt(2)) is :finished(2)
  expect host.asked == ["log [730155, 2]"]
}

test "the call that has the handler still counts toward the limit" {
  program = Program.load(rewritten(menus), max_depth: 2)
  expect program.resume(record_of(program.start("line", [730155], forbid)), 1, forbid) fails Fault {
    function: "a",
    position: 1,
    cause: :too_deep,
  }
}

test "once a handler has run, the calls that were left out make no more room" {
  listing = menus.replace("r1 = act log r0 r2", "r1 = call down r0") + """

    function down 1
      jump_if r0 deeper
      return r0
    deeper:
      r1 = constant 1
      r0 = subtract r0 r1
      r0 = call down r0
      return r0
    """

  program = Program.load(rewritten(listing), max_depth: 3)
  levels = each(1, 2)
  var record = record_of(program.start("line", [levels], forbid))
  for key in 0..5 { record = record_of(program.resume(record, key, forbid)) }
  if levels == 1 {
    expect program.interrupt(record, 2, forbid) is :finished(2)
  } else {
    expect program.interrupt(record, 2, forbid) fails Fault {
      function: "down",
      position: 4,
      cause: :too_deep,
    }
  }
}
