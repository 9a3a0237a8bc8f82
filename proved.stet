// Claims that can't go on the package's own functions.

import ./pausable { Busy, Outcome, Program, Record }

pub data HostFailed {}

// A `claim never panics` on `start`, `resume` or `interrupt` would cover each user's `perform` too.
// So it's made here, for a host that gives any answers at all and may be busy or fail at any
// action.

fn next_answer(edit answers: List<Int?>) -> Int {
  answer = answers.pop() else fail HostFailed {}
  answer else fail Busy {}
}

pub fn start_never_panics(
  program: Program,
  name: Str,
  arguments: [Int],
  take answers: List<Int?>,
  max_steps: Size?,
) -> Outcome {
  claim never panics

  program.start(name, arguments, (_, _) => next_answer(edit answers), max_steps)
}

pub fn resume_never_panics(
  program: Program,
  take bytes: List<u8>,
  key: Int,
  take answers: List<Int?>,
  max_steps: Size?,
) -> Outcome {
  claim never panics

  program.resume(Record.from_bytes(bytes), key, (_, _) => next_answer(edit answers), max_steps)
}

pub fn interrupt_never_panics(
  program: Program,
  take bytes: List<u8>,
  code: Int,
  take answers: List<Int?>,
  max_steps: Size?,
) -> Outcome {
  claim never panics

  program.interrupt(Record.from_bytes(bytes), code, (_, _) => next_answer(edit answers), max_steps)
}
