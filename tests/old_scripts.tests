// Callers are waiting on scripts that have no `catch` or `raise`, so those have to come out as they
// did before there were any. The numbers here are from the package as it was then.

import pausable { Fault, Program, Record }
import random
import ../src/bytecode
import ./hosting { Host, forbid, loaded, record_of, rewritten }
import ./plain_machine { crc_after }
import ./random_script { Scale, script_without_catch }
import ./samples { helpline, payment, payment_record }

test "a payment has the same record" {
  program = loaded(payment)
  expect record_of(program.start("pay", [730155, 1999], forbid)).bytes == payment_record
}

test "that record still takes a key, and can be interrupted too" {
  var host = Host(loaded(payment))
  expect host.send(Record.from_bytes(payment_record), :key(1)) is :finished(0)
  expect host.asked == ["charge [730155, 1999]"]

  expect host.program.interrupt(Record.from_bytes(payment_record), 2, forbid) fails Fault {
    function: "pay",
    position: 0,
    cause: :raised(2),
  }
}

test "the helpline is rewritten to the same bytes" {
  expect crc_after(0, rewritten(helpline)) == 0xb0_6a52
}

test "so are random scripts" {
  var rng = random.new(1), sum = u32(0)
  for scale in List.filled(300, Scale.small) + Scale.all {
    sum = crc_after(sum, pausable.rewrite(bytecode.encode(script_without_catch(edit rng, scale))))
  }

  expect sum == 0xea_c203
}
