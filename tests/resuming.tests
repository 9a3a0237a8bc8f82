// Runs random scripts beside a plain interpreter, and tries damaged bytecode and forged records.

import pausable { Busy, Outcome, Program, Record }
import random
import ../src/bytecode
import ../src/script { Signal }
import ./hosting { Declined, send }
import ./plain_analysis { Plain }
import ./plain_machine { Event, answer, answer_unless_busy, crc_after, run_blocking, with_checksum }
import ./random_script { Scale, nested_script, random_script, random_signal, random_value }
import ./samples { helpline }

const ample_steps = 150

type Caller {
  signals: List<Signal>,
  busy_at: List<Int> = [],
  max_steps: Size = ample_steps,
  expected: List<Event>,
  events: List<Event> = [],
  record: List<u8>? = none,
}

// Notes how a run ended.
fn Caller.follow(
  edit self,
  run: fn(
    edit List<Event>,
  ) -> Outcome fails pausable.Fault | pausable.BadRecord | pausable.BadStart,
) {
  outcome = run(edit @events) catch pausable.Fault(fault) {
    @events.push(match fault.cause {
      :overflow => :faulted(fault.function, fault.position, -1)
      :division_by_zero => :faulted(fault.function, fault.position, -2)
      :raised(code) => :raised(fault.function, fault.position, code)
      :too_deep => :too_deep(fault.function, fault.position)
      :busy => :turned_away(fault.function, fault.position)
      :out_of_steps => :cut_off(fault.function, fault.position)
    })

    return
  }

  match outcome {
    :finished(value) => @events.push(:finished(value))
    :waiting(record) => {
      @events.push(:waited(record.bytes))
      @record = record.bytes
    }
    :busy(record) => {
      @events.push(:kept_waiting(record.bytes))
      @record = record.bytes
    }
  }
}

test "callers who take turns each see what the blocking script would do, and get the record that it calls for" (
  seed: u32,
) {
  var rng = random.new(seed)
  max_depth = each(10_000, rng.below(5))
  busy_times = each(0, 6)
  var sources = List.filled_by(10, _ => nested_script(edit rng))
  for scale in List.filled(9, Scale.small) + Scale.all {
    sources.push(random_script(edit rng, scale))
  }

  for source in sources {
    plain = Plain.of(source)
    rewritten = pausable.rewrite(bytecode.encode(source))
    program = Program.load(rewritten, max_depth)

    var callers = List<Caller>()
    for max_steps in List.filled(4, Size(ample_steps)) + [rng.below(8), rng.below(25)] {
      id = rng.below(source.functions.size)
      arguments = List.filled_by(source.functions[id].parameter_count, _ => random_value(edit rng))
      signals = List.filled_by(6, _ => random_signal(edit rng))
      busy_at = List.filled_by(busy_times, _ => Int(rng.below(20)))
      var caller = Caller {
        signals: signals.reversed(),
        busy_at,
        max_steps,
        expected: run_blocking(
          plain, rewritten, id, arguments, signals, max_steps, max_depth, busy_at,
        ),
      }

      caller.follow(
        (edit events) => program.start(
          source.functions[id].name,
          arguments,
          (action, values) => answer_unless_busy(edit events, busy_at, action, values),
          max_steps,
        )
      )
      callers.push(caller)
    }

    while not callers.is_empty() {
      index = rng.below(callers.size)
      edit caller = callers[index]
      if caller.record.take() is some(bytes) and caller.signals.pop() is some(signal) {
        (busy_at, max_steps) = (copy caller.busy_at, caller.max_steps)
        caller.follow(
          (edit events) => send(
            program,
            Record.from_bytes(bytes),
            signal,
            (action, values) => answer_unless_busy(edit events, busy_at, action, values),
            max_steps,
          )
        )
      } else {
        expect caller.events == caller.expected
        _ = callers.swap_remove(index)
      }
    }
  }
}

fn answer_at_times(
  edit events: List<Event>,
  edit rng: random.Rng,
  action: Str,
  values: [Int],
) -> Int {
  if rng.below(3) == 0 { fail Busy {} }
  answer(edit events, action, values)
}

// The blocking run here knows nothing of busy, so it can't share a mistake about when to go back.
test "trying again after busy never repeats or skips an action" (seed: u32) {
  var rng = random.new(seed)
  for number in 0..20 {
    source = if number % 2 == 0 { random_script(edit rng) } else { nested_script(edit rng) }
    rewritten = pausable.rewrite(bytecode.encode(source))
    arguments = List.filled_by(source.functions[0].parameter_count, _ => random_value(edit rng))
    signals = List.filled_by(6, _ => random_signal(edit rng))
    var caller = Caller {
      signals: signals.reversed(),
      expected: run_blocking(Plain.of(source), rewritten, 0, arguments, signals, ample_steps),
    }

    program = Program.load(rewritten)
    caller.follow(
      (edit events) => program.start(
        "f0",
        arguments,
        (action, values) => answer(edit events, action, values),
        ample_steps,
      )
    )
    while caller.record.take() is some(bytes) and caller.signals.pop() is some(signal) {
      caller.follow(
        (edit events) => send(
          program,
          Record.from_bytes(bytes),
          signal,
          (action, values) => answer_at_times(edit events, edit rng, action, values),
          ample_steps,
        )
      )
      if caller.events.last() is some(:kept_waiting(_)) {
        _ = caller.events.pop()
        caller.signals.push(signal)
      }

      // It has gone past all that's known, so there's no more to compare.
      if caller.events.size > caller.expected.size { break }
    }

    if caller.events.last() is some(:turned_away(_, _)) {
      _ = caller.events.pop()
      caller.expected.truncate(caller.events.size)
    }

    expect caller.events == caller.expected
  }
}

fn answer_or_decline(edit events: List<Event>, declined: Size, action: Str, values: [Int]) -> Int {
  reply = answer(edit events, action, values)
  if events.size - 1 == declined { fail Declined {} }
  reply
}

// The host would accept a second try, as a bank might after it has timed out and taken the money.
test "an action that fails isn't tried again, and nothing is done after it" (seed: u32) {
  var rng = random.new(seed)
  for _ in 0..20 {
    source = random_script(edit rng)
    rewritten = pausable.rewrite(bytecode.encode(source))
    program = Program.load(rewritten)
    arguments = List.filled_by(source.functions[0].parameter_count, _ => random_value(edit rng))
    signals = List.filled_by(6, _ => random_signal(edit rng))
    expected = run_blocking(Plain.of(source), rewritten, 0, arguments, signals, ample_steps)

    for declined, event in expected {
      if event is not :acted(_, _) { continue }
      var events = List<Event>()
      expect run_until_declined(
        program,
        arguments,
        signals,
        edit events,
        declined,
      ) fails Declined {}
      expect events == expected[..declined + 1]
    }
  }
}

fn run_until_declined(
  program: Program,
  arguments: [Int],
  signals: [Signal],
  edit events: List<Event>,
  declined: Size,
) {
  var outcome = program.start(
    "f0",
    arguments,
    (action, values) => answer_or_decline(edit events, declined, action, values),
    ample_steps,
  )
  for signal in signals {
    :waiting(record) = take outcome else return
    events.push(:waited(record.bytes))
    outcome = send(
      program,
      record,
      signal,
      (action, values) => answer_or_decline(edit events, declined, action, values),
      ample_steps,
    )
  }
}

// They have the right checksum, as a forged record would, or else hardly any would be read.
test "any bytes are either refused as a record before any action, or resumed" (seed: u32) {
  var rng = random.new(seed)
  source = if each(true, false) { random_script(edit rng) } else { nested_script(edit rng) }
  rewritten = pausable.rewrite(bytecode.encode(source))
  (program, fingerprint) = (Program.load(rewritten), crc_after(0, rewritten))
  for _ in 0..100 {
    bytes = List.filled_by(rng.below(4), _ => u8(rng.below(256) & rng.below(256)))
    var events = List<Event>()
    _ = send(
      program,
      Record.from_bytes(with_checksum(bytes, fingerprint)),
      random_signal(edit rng),
      (action, values) => answer(edit events, action, values),
      100,
    ) catch e {
      if e is pausable.BadRecord(_) { expect events.is_empty() }
      continue
    }
  }
}

// Most damage is refused, but some makes a different program, which mustn't crash the machine.
test "damaged bytecode never causes a panic, or a refusal after an action" (seed: u32) {
  var rng = random.new(seed)
  blocking = bytecode.encode(random_script(edit rng))
  for intact in [blocking, pausable.rewrite(blocking)] {
    for _ in 0..50 {
      var bytes = copy intact
      for _ in 0..=rng.below(2) { bytes[rng.below(bytes.size)] = u8(rng.below(40)) }
      run_each_function(bytes) catch _ {}
      run_each_function(pausable.rewrite(bytes)) catch _ {}
    }
  }
}

// These bytes cover each opcode, and each position in the helpline's functions.
test "nor does any small change to one byte of the rewritten helpline" {
  intact = pausable.rewrite(pausable.assemble(helpline))
  for offset in 0..intact.size {
    for byte in 0..40 {
      var bytes = copy intact
      bytes[offset] = u8(byte)
      run_each_function(bytes) catch _ {}
    }
  }
}

fn run_each_function(bytes: [u8]) {
  listing = pausable.disassemble(bytes)
  expect pausable.disassemble(pausable.assemble(listing)) == listing

  program = Program.load(bytes)
  for function in bytecode.decode(bytes).script.functions {
    var outcome = program.start(
      function.name,
      List.filled(function.parameter_count, 1),
      (_, _) => 1,
      100,
    ) catch e {
      expect e is pausable.Fault(_)
      continue
    }

    for number in 0..4 {
      :waiting(record) = take outcome else break
      var events = List<Event>()
      outcome = send(
        program,
        record,
        if number % 2 == 0 { :key(number) } else { :interrupt(number) },
        (action, values) => answer(edit events, action, values),
        100,
      ) catch e {
        if e is pausable.BadRecord(_) { expect events.is_empty() }
        break
      }
    }
  }
}
