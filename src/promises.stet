// What `start`, `resume` and `interrupt` promise. Each promise that they share is written once,
// here, and each of them claims those that it keeps. None of this is built.

part of machine

// How a run ended. After a `BadStart` or the host's own failure, it has none of these.
spec data End {
  outcome: Outcome?,
  fault: Fault?,
  is_refusal: Bool,  // It failed with `BadRecord`.
}

// ## Of every run

// A run can't be out of steps unless it has a limit.
spec fn End.runs_out_only_under(self, max_steps: Size?) -> Bool {
  if @fault is some(fault) { fault.cause != :out_of_steps or max_steps is not none }
}

// A new record has the right checksum, and is no larger than `max_depth` allows.
spec fn End.gives_good_record(self, program: Program) -> Bool {
  if @outcome is some(:waiting(given)) { program.recognizes(given) and program.bounds(given) }
}

// The run does what the blocking script would from this origin, with no action repeated or skipped.
spec fn End.matches(self, origin: Origin, max_steps: Size?) -> Bool {
  not @is_refusal
    and (if @outcome is some(outcome) { ends_with(origin, max_steps, actions_done(), outcome) })
    and if @fault is some(fault) { faults_with(origin, max_steps, actions_done(), fault) }
}

// Busy keeps the caller if it's at the first action since a wait, whose record is `resumed`. Then
// they've lost nothing, and have had nothing done that another key could repeat. Otherwise it's a
// fault.
spec fn End.reports_busy(self, resumed: [u8]?) -> Bool {
  (@outcome is some(:busy(_)))
      == (ask returned :busy and ask.calls.size == 1 and resumed is not none)
    and (@fault is some(Fault { cause: :busy, .. }))
      == (ask returned :busy and (ask.calls.size > 1 or resumed is none))
    and if @outcome is some(:busy(kept)) {
      resumed is some(bytes) and kept.bytes == bytes and actions_done().size == 0
    }
}

// ## Of a run that begins at a record

// A record is refused if it has the wrong checksum, and so always if one byte of it has changed.
spec fn End.refuses_wrong_record(self, program: Program, waiting: Record) -> Bool {
  (if not program.recognizes(waiting) { @is_refusal }) and every given: Record {
    if program.recognizes(given) and differ_in_one_byte(given.bytes, waiting.bytes) { @is_refusal }
  }
}

// A record is refused before any action is done, or not at all.
spec fn End.refuses_before_acting(self) -> Bool {
  if @is_refusal { ask never called }
}

// A record that's deeper than the limit gives a fault before any action.
spec fn End.stops_if_too_deep(self, origin: Origin) -> Bool {
  if origin.is_too_deep() { @fault is not none and ask never called }
}

// A record that was given for a wait is accepted, and carries on just after that wait.
spec fn End.carries_on(
  self,
  program: Program,
  waiting: Record,
  signal: Signal,
  max_steps: Size?,
) -> Bool {
  every source: Script {
    every stack: Stack {
      origin = program.after_wait(source, stack, signal)
      if program.runs(source)
          and program.recognizes(waiting)
          and stack.is_saved_in(source, waiting.fields()) {
        @matches(origin, max_steps) and @stops_if_too_deep(origin)
      }
    }
  }
}
