// Claims that can't go on the package's own functions.

import ./pausable { Busy, Outcome, Program, Record }

pub data HostFailed {}

// A `claim never panics` on `start`, `resume` or `interrupt` would cover each user's `perform` too.
// So it's made here, for a host that gives any answers at all and may be busy or fail at any
// action.

fn next_answer(edit answers: List<Int?>) -> Int {
  answer = answers.pop() else fail HostFailed {}
  answer else fail Busy {}
}

pub fn start_never_panics(
  program: Program,
  name: Str,
  arguments: [Int],
  take answers: List<Int?>,
  max_steps: Size?,
) -> Outcome {
  claim never panics

  program.start(name, arguments, (_, _) => next_answer(edit answers), max_steps)
}

pub fn resume_never_panics(
  program: Program,
  take bytes: List<u8>,
  key: Int,
  take answers: List<Int?>,
  max_steps: Size?,
) -> Outcome {
  claim never panics

  program.resume(Record.from_bytes(bytes), key, (_, _) => next_answer(edit answers), max_steps)
}

pub fn interrupt_never_panics(
  program: Program,
  take bytes: List<u8>,
  code: Int,
  take answers: List<Int?>,
  max_steps: Size?,
) -> Outcome {
  claim never panics

  program.interrupt(Record.from_bytes(bytes), code, (_, _) => next_answer(edit answers), max_steps)
}

// The same goes for `claim terminates`. A run ends whether the host gives a limit or leaves it out,
// even if the host goes on answering for ever.

fn endless_answer(edit answers: List<Int?>) -> Int {
  if answers.is_empty() { 0 } else { next_answer(edit answers) }
}

pub fn start_ends(
  program: Program,
  name: Str,
  arguments: [Int],
  take answers: List<Int?>,
  given_limit: Size?,
) -> Outcome {
  claim terminates

  if given_limit is some(max_steps) {
    program.start(name, arguments, (_, _) => endless_answer(edit answers), max_steps)
  } else {
    program.start(name, arguments, (_, _) => endless_answer(edit answers))
  }
}

pub fn resume_ends(
  program: Program,
  take record: Record,
  key: Int,
  take answers: List<Int?>,
  given_limit: Size?,
) -> Outcome {
  claim terminates

  if given_limit is some(max_steps) {
    program.resume(record, key, (_, _) => endless_answer(edit answers), max_steps)
  } else {
    program.resume(record, key, (_, _) => endless_answer(edit answers))
  }
}

pub fn interrupt_ends(
  program: Program,
  take record: Record,
  code: Int,
  take answers: List<Int?>,
  given_limit: Size?,
) -> Outcome {
  claim terminates

  if given_limit is some(max_steps) {
    program.interrupt(record, code, (_, _) => endless_answer(edit answers), max_steps)
  } else {
    program.interrupt(record, code, (_, _) => endless_answer(edit answers))
  }
}
