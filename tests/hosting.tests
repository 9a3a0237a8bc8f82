// What the worked cases need of a host.

import pausable { Busy, Outcome, Program, Record }
import ../src/script { Signal }
import ./samples { in_lines }

pub fn assembled(listing: Str) -> List<u8> { pausable.assemble(in_lines(listing)) }

pub fn rewritten(listing: Str) -> List<u8> { pausable.rewrite(assembled(listing)) }

// Answers each action with how many there have been.
pub fn note(edit log: List<Text>, action: Str, values: [Int]) -> Int {
  log.push("{action} {values}")
  log.size
}

// Answers `hold` with 88, and every other action with 0.
pub fn bank(edit log: List<Text>, action: Str, values: [Int]) -> Int {
  log.push("{action} {values}")
  if action == "hold" { 88 } else { 0 }
}

pub fn forbid(action: Str, values: [Int]) -> Int { panic("it did {action} {values}") }

pub fn record_of(take outcome: Outcome) -> Record {
  :waiting(record) = take outcome else panic("it should be waiting")
  record
}

pub fn send<E>(
  program: Program,
  take record: Record,
  signal: Signal,
  perform: fn(Str, [Int]) -> Int fails Busy | E,
  max_steps: Size,
) -> Outcome {
  match signal {
    :key(key) => program.resume(record, key, perform, max_steps)
    :interrupt(code) => program.interrupt(record, code, perform, max_steps)
  }
}
