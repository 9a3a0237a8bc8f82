// Runs rewritten bytecode. It knows nothing about liveness: it saves and restores only what the
// code tells it to, and keeps nothing between one run and the next.
//
// This file has the public types, and its parts have the rest:
//
//   loading    `Program.load` and its checks
//   runnable   what those checks are proved to accept
//   running    `start`, `resume` and `interrupt`
//   promises   what those three are proved to do
//   outcomes   when a run matches the blocking script
//   stepping   what each instruction does

part loading, runnable, running, promises, outcomes, stepping
part proofs/loading, proofs/machine, proofs/runs, proofs/progress

import ./blocking { Action, Answers, Frame, Origin, Stack, Word, ends_at, runs_to }
import ./bytecode
import ./checksum { Checksum, differ_in_one_byte }
import ./counting
import ./flow { analyze }
import ./pass { is_rewriting_of }
import ./paths
import ./proofs/pausing { State }
import ./proofs/simulation
import ./record { BadRecord }
import ./register_counts { has_room, register_count, stays_below }
import ./script {
  Flaw, Function, FunctionId, Handler, Instruction, Operator, Position, Register, Script, Signal,
  Ways,
}

// All that's kept of a waiting caller. It can't be copied, so it can't be resumed twice by
// accident.
pub unique type Record { pub readonly bytes: List<u8> }

// For a record that was stored. Its bytes are checked when it's resumed.
pub fn Record.from_bytes(take bytes: List<u8>) -> Record { Record { bytes } }

// After `busy`, no action has been done, and the caller is still at the wait where they were.
pub unique type Outcome = finished(Int) | waiting(Record) | busy(Record)

// A host fails an action with this to say that it did nothing, and may be asked again.
pub data Busy {}

pub type BadStart = unknown_function | wrong_argument_count

BadStart is Shown {
  fn text(self) -> Text {
    match self {
      :unknown_function => "the program has no function of that name"
      :wrong_argument_count => "the function takes a different number of arguments"
    }
  }
}

pub table Cause    | message: Str {
  overflow         | "the result doesn't fit in 64 bits"
  division_by_zero | "division by zero"
  out_of_steps     | "it ran for more than max_steps"
  too_deep         | "it would have more than max_depth calls in progress"
  raised(Int)      | "nothing caught the code"
  busy             | "the host was busy, and the caller couldn't be kept waiting"
}

// Ends a script. The actions that it has done stay done.
pub data Fault { function: Text, position: Position, cause: Cause }

Fault is Shown {
  fn text(self) -> Text {
    code = if @cause is :raised(number) { " {number}" } else { "" }
    "{@function}, instruction {@position}: {@cause.message}{code}"
  }
}

pub type Program {
  script: Script,
  register_counts: List<Size>,  // By FunctionId.
  is_step: List<List<Bool>>,    // By FunctionId, and then by Position.
  ids: Map<Text, FunctionId>,
  resumable: List<FunctionId>,  // In ascending order. A record begins with a choice of these.
  fingerprint: Checksum,        // Of the bytecode. Each record's checksum carries on from it.
  max_depth: Size,
}
  claim @max_depth >= 1
  claim @script.is_valid() and @script.has_distinct_names() and is_runnable(@script)
  claim @register_counts.size == @script.functions.size
  claim every id, function in @script.functions { has_room(function, @register_counts[id]) }
  claim @is_step.size == @script.functions.size
  claim every id, marks in @is_step { marks_steps(marks, @script, id) }
  claim has_names(@ids, @script, @script.functions.size)
  claim has_resumable(@resumable, @script, @script.functions.size)
