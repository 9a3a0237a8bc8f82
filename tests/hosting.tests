// What the tests need of a host.

import pausable { Busy, Outcome, Program, Record }
import ../src/script { Signal }
import ./samples { in_lines }

pub fn assembled(listing: Str) -> List<u8> { pausable.assemble(in_lines(listing)) }

pub fn rewritten(listing: Str) -> List<u8> { pausable.rewrite(assembled(listing)) }

pub fn loaded(listing: Str) -> Program { Program.load(rewritten(listing)) }

// A failure of the host's own.
pub data Declined {}

// The `perform` for a run that mustn't do any action.
pub fn forbid(action: Str, values: [Int]) -> Int { panic("it did {action} {values}") }

pub fn record_of(take outcome: Outcome) -> Record {
  :waiting(record) = take outcome else panic("it should be waiting")
  record
}

pub fn send<E>(
  program: Program,
  take record: Record,
  signal: Signal,
  perform: fn(Str, [Int]) -> Int fails Busy | E,
  max_steps: Size,
) -> Outcome {
  match signal {
    :key(key) => program.resume(record, key, perform, max_steps)
    :interrupt(code) => program.interrupt(record, code, perform, max_steps)
  }
}

// Returns a copy of the bytes for each of their bits, with just that bit changed.
pub fn with_each_bit_changed(intact: [u8]) -> List<List<u8>> {
  List.filled_by(8 * intact.size, bit => {
    var bytes = copy intact
    bytes[bit / 8] ^= u8(1 << (bit % 8))
    bytes
  })
}

// Runs a program, and notes its actions. A run's `busy_at` names an action that's turned away.
pub data Host {
  program: Program,
  // Any other action is answered with 0.
  answers: Map<Text, Int> = Map.of_pairs([("hold", 88), ("look_up_balance", 4250)]),
  // What the latest run asked for, whether or not it was done.
  asked: List<Text> = [],
}

pub fn Host.new(take program: Program) -> Host { Host { program } }

pub fn Host.start(edit self, name: Str, arguments: [Int], busy_at: Str = "") -> Outcome {
  @asked.clear()
  @program.start(
    name,
    arguments,
    (action, values) => note(edit @asked, @answers, busy_at, action, values),
  )
}

pub fn Host.send(
  edit self,
  take record: Record,
  signal: Signal,
  busy_at: Str = "",
  max_steps: Size = 1000,
) -> Outcome {
  @asked.clear()
  send(
    @program,
    record,
    signal,
    (action, values) => note(edit @asked, @answers, busy_at, action, values),
    max_steps,
  )
}

// Starts the demo's helpline, and returns the record of the wait that these keys lead to.
pub fn Host.ring_and_press(edit self, keys: [Int]) -> Record {
  var record = record_of(@start("helpline", []))
  for key in keys { record = record_of(@send(record, :key(key))) }
  record
}

fn note(
  edit asked: List<Text>,
  answers: Map<Text, Int>,
  busy_at: Str,
  action: Str,
  values: [Int],
) -> Int {
  asked.push("{action} {values}")
  if action == busy_at { fail Busy {} }
  answers.get(action) else 0
}
