// Records that are stale, damaged or another program's.

import pausable { BadRecord, Program, Record }
import random
import ../src/bytecode
import ../src/script { Script }
import ./hosting { Host, assembled, forbid, loaded, record_of, with_each_bit_changed }
import ./random_script { random_script, script_without_catch, random_value }
import ./samples { helpline, keys_to_confirmation, payment, payment_record }

fn expect_refused(program: Program, take bytes: List<u8>) {
  expect program.resume(Record.from_bytes(bytes), 1, forbid, max_steps: 1000) fails BadRecord {}
  expect program.interrupt(Record.from_bytes(bytes), 1, forbid, max_steps: 1000) fails BadRecord {}
}

test "the same bytecode, loaded afresh, resumes a copy of a record" {
  bytes = record_of(loaded(payment).start("pay", [730155, 1999], forbid)).bytes
  expect bytes.size <= 9

  var host = Host(loaded(payment))
  host.answers["charge"] = 1
  expect host.send(Record.from_bytes(bytes), :key(1)) is :finished(1)
  expect host.asked == ["charge [730155, 1999]"]
}

test "a script that has been changed refuses the old one's record" {
  changed = payment.replace("charge r0 r1", each("refund r0 r1", "charge r1 r0"))
  expect_refused(loaded(changed), payment_record)
}

test "a record with no checksum is refused, and so is an empty one" {
  program = loaded(payment)
  expect_refused(program, [0xb6, 0x48, 0x56, 0x83, 0xe7, 0x80])
  expect_refused(program, [])
}

test "a payment on the helpline isn't made if any one bit of its record has changed" {
  var host = Host(loaded(helpline))
  record = host.ring_and_press(keys_to_confirmation)
  expect record.bytes.size <= 12
  for bytes in with_each_bit_changed(record.bytes) { expect_refused(host.program, bytes) }

  expect host.send(record, :key(1)) is :waiting(_)
  expect host.asked == ["charge [730155, 1999]", "offer_menu []"]
}

test "hand-written code that restores what it didn't save has its own record refused" {
  var host = Host(Program.load(assembled("""
    function f 0
      r0 = act hold
      pause 0
    back:
      restore r0
      r1 = receive
      r1 = act charge r0
      return r1
      dispatch back
    """)))

  record = record_of(host.start("f", []))
  expect host.asked == ["hold []"] and record.bytes.size == 3
  expect_refused(host.program, record.bytes)
  expect "{BadRecord {}}" == "the record is damaged, or belongs to another program"
}

// Starts each function, and returns the records of its first few waits.
fn random_records(edit rng: random.Rng, source: Script, program: Program) -> List<List<u8>> {
  var records = List<List<u8>>()
  for function in source.functions {
    arguments = List.filled_by(function.parameter_count, _ => random_value(edit rng))
    var outcome = program.start(
      function.name,
      arguments,
      (_, _) => 1,
      100,
    ) catch pausable.Fault(_) {
      continue
    }

    for key in 0..3 {
      :waiting(record) = take outcome else break
      records.push(record.bytes)
      outcome = program.resume(record, key, (_, _) => 1, 100) catch pausable.Fault(_) { break }
    }
  }

  records
}

test "any script's record is refused if any one bit of it has changed" (seed: u32) {
  var rng = random.new(seed)
  source = random_script(edit rng)
  program = Program.load(pausable.rewrite(bytecode.encode(source)))
  for intact in random_records(edit rng, source, program) {
    for bytes in with_each_bit_changed(intact) { expect_refused(program, bytes) }
  }
}

test "any script's record is refused if any one byte of its bytecode has changed" (seed: u32) {
  var rng = random.new(seed)
  source = random_script(edit rng)
  intact = pausable.rewrite(bytecode.encode(source))
  records = random_records(edit rng, source, Program.load(intact))
  for offset in 0..intact.size {
    var changed = copy intact
    changed[offset] ^= u8(1 + rng.below(15))
    program = Program.load(changed) catch _ { continue }
    for bytes in records { expect_refused(program, bytes) }
  }
}

// A record of these kinds may get through by chance, so the seed is fixed.
test "records are refused if they're another script's, or are cut, extended or shuffled" {
  var rng = random.new(1), earlier = List<List<u8>>()
  for _ in 0..100 {
    source = script_without_catch(edit rng)
    program = Program.load(pausable.rewrite(bytecode.encode(source)))
    for bytes in earlier { expect_refused(program, bytes) }

    for intact in random_records(edit rng, source, program) {
      for size in 0..intact.size { expect_refused(program, copy intact[..size]) }
      for byte in 0..256 { expect_refused(program, intact + [u8(byte)]) }

      var shuffled = copy intact
      rng.shuffle(edit shuffled)
      if shuffled != intact { expect_refused(program, shuffled) }
      earlier.push(intact)
    }
  }
}
