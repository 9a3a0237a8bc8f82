// A host that turns actions away without doing them.

import pausable { BadRecord, Busy, Fault, Outcome, Program, Record }
import ../src/script { Signal }
import ./hosting { Declined, Host, forbid, loaded, record_of, with_each_bit_changed }
import ./samples { helpline, keys_to_confirmation, keys_to_menu, payment, payment_record }

// Expects the host to be told that it was busy, and to get the same bytes back.
fn Host.send_while_busy(edit self, take record: Record, signal: Signal, busy_at: Str) -> Record {
  bytes = copy record.bytes
  :busy(kept) = @send(record, signal, busy_at) else panic("it should be busy")
  expect kept.bytes == bytes
  kept
}

test "a busy payment can be tried as often as it takes" {
  var host = Host(loaded(payment))
  var record = record_of(host.start("pay", [730155, 1999]))
  expect record.bytes == payment_record
  for _ in 0..=1000 {
    record = host.send_while_busy(record, :key(1), "charge")
    expect host.asked == ["charge [730155, 1999]"]
  }

  expect host.send(record, :key(1)) is :finished(0)
  expect host.asked == ["charge [730155, 1999]"]
}

fn kept_payment() -> Record {
  var host = Host(loaded(payment))
  record = record_of(host.start("pay", [730155, 1999]))
  host.send_while_busy(record, :key(1), "charge")
}

test "the record that came back is refused if any one bit of it has changed" {
  program = loaded(payment)
  for bytes in with_each_bit_changed(kept_payment().bytes) {
    expect program.resume(Record.from_bytes(bytes), 1, forbid) fails BadRecord {}
  }
}

test "after busy, an action that fails still ends the script with that failure" {
  program = loaded(payment)
  expect program.resume(kept_payment(), 1, (_, _) => fail Declined {}) fails Declined {}
}

test "every integer is still an ordinary answer" {
  program = loaded(payment)
  reply = each(-1, -2, 0, Int.min_value(), Int.max_value())
  expect program.resume(kept_payment(), 1, (_, _) => reply) is :finished(value) and value == reply
}

const hold_then_wait = """
  function pay 2
    r2 = act hold r0 r1
    r3 = wait catch r4 gone
    r3 = act charge r2
    return r3
  gone:
    r3 = act release r0 r2
    return r4
  """

test "a caller may hang up while the host is busy, and that may be busy too" {
  var host = Host(loaded(hold_then_wait))
  var record = record_of(host.start("pay", [730155, 1999]))
  expect host.asked == ["hold [730155, 1999]"]

  record = host.send_while_busy(record, :key(1), "charge")
  expect host.asked == ["charge [88]"]

  record = host.send_while_busy(record, :interrupt(2), "release")
  expect host.asked == ["release [730155, 88]"]

  expect host.send(record, :interrupt(2)) is :finished(2)
  expect host.asked == ["release [730155, 88]"]
}

test "busy ends a script that's just starting" {
  var host = Host(loaded(hold_then_wait))
  expect host.start("pay", [730155, 1999], busy_at: "hold") fails Fault {
    function: "pay",
    position: 0,
    cause: :busy,
  }

  expect host.asked == ["hold [730155, 1999]"]
}

const tipping = """
  function tip 1
    r1 = wait
    r0 = add r0 r1
    r1 = call bill r0 catch r2 bad
    return r0
  bad:
    r1 = act sorry r2
    return r2
  function bill 1
    r0 = act charge r0
    jump_if r0 declined
    return r0
  declined:
    raise r0
  """

test "no catch gets busy, and nothing is left of the key that met it" {
  var host = Host(loaded(tipping))
  var record = record_of(host.start("tip", [1999]))
  record = host.send_while_busy(record, :key(5), "charge")
  expect host.asked == ["charge [2004]"]

  expect host.send(record, :key(3)) is :finished(2002)
  expect host.asked == ["charge [2002]"]
}

test "the host can tell busy from coming back round to the same wait" {
  var host = Host(loaded(helpline))
  var record = host.ring_and_press(keys_to_menu)
  at_menu = copy record.bytes
  record = host.send_while_busy(record, :key(1), "look_up_balance")
  expect host.asked == ["look_up_balance [730155]"]

  expect record_of(host.send(record, :key(1))).bytes == at_menu
  expect host.asked == ["look_up_balance [730155]", "say_balance [4250]", "offer_menu []"]
}

test "a caller who has been charged isn't put back where they'd be charged again" {
  var host = Host(loaded(helpline))
  record = host.ring_and_press(keys_to_confirmation)
  expect host.send(record, :key(1), busy_at: "offer_menu") fails Fault {
    function: "helpline",
    position: 2,
    cause: :busy,
  }

  expect host.asked == ["charge [730155, 1999]", "offer_menu []"]
}

test "busy after another action isn't caught, and gives the place of the busy one" {
  var host = Host(loaded("""
    function line 0
      r0 = wait catch r0 next
    next:
      r0 = act release r0
      r0 = call close catch r0 bad
      return r0
    bad:
      r0 = act sorry
      return r0
    function close 0
      r0 = constant 7
      r0 = act log r0
      r0 = wait
      return r0
    """))

  record = record_of(host.start("line", []))
  expect host.send(record, each(Signal.key(2), Signal.interrupt(2)), busy_at: "log") fails Fault {
    function: "close",
    position: 1,
    cause: :busy,
  }

  expect host.asked == ["release [2]", "log [7]"]
}
