// Rewrites scripts that block for keypresses into state machines that can pause and resume.

pub module

import ./src/assembler
import ./src/bytecode
import ./src/listing
import ./src/liveness
import ./src/machine
import ./src/pass
import ./src/record
import ./src/script

pub type BadLine = assembler.BadLine
pub type Mistake = assembler.Mistake
pub type Malformed = bytecode.Malformed
pub type Invalid = script.Invalid
pub type Flaw = script.Flaw
pub type WaitingFunction = pass.WaitingFunction
pub type PausePoint = liveness.PausePoint

// Rewritten bytecode that's ready to run, with the methods `load`, `start`, `resume` and
// `interrupt`.
pub type Program = machine.Program
pub type Outcome = machine.Outcome
pub type Record = machine.Record
pub type Busy = machine.Busy
pub type BadStart = machine.BadStart
pub type BadRecord = record.BadRecord
pub type Fault = machine.Fault
pub type Cause = machine.Cause

// Makes each function that might wait resumable, and copies the others byte for byte.
pub fn rewrite(bytes: [u8]) -> List<u8> fails Malformed | Invalid {
  claim never panics
  claim terminates
  claim same as pass.rewrite

  pass.rewrite(bytes)
}

// Lists the functions that `rewrite` would change, with where they'd pause and what they'd save.
pub fn survey(bytes: [u8]) -> List<WaitingFunction> fails Malformed | Invalid {
  claim never panics
  claim terminates
  claim same as pass.survey

  pass.survey(bytes)
}

// Turns a listing into bytecode.
pub fn assemble(text: Str) -> List<u8> fails BadLine | Invalid {
  claim never panics
  claim terminates

  bytecode.encode(assembler.assemble(text))
}

// Turns bytecode into a listing, though `assemble` may not give the same bytes back from it.
pub fn disassemble(bytes: [u8]) -> Text fails Malformed | Invalid {
  claim never panics
  claim terminates

  listing.listing(bytecode.decode(bytes).script)
}
