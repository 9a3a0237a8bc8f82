// Rewrites scripts that block for keypresses into state machines that can pause and resume.

pub module

import ./src/assembler
import ./src/bytecode
import ./src/listing
import ./src/script

pub type BadLine = assembler.BadLine
pub type Mistake = assembler.Mistake
pub type Malformed = bytecode.Malformed
pub type Invalid = script.Invalid
pub type Flaw = script.Flaw

// Turns a listing into bytecode.
pub fn assemble(text: Str) -> List<u8> fails BadLine | Invalid {
  bytecode.encode(assembler.assemble(text))
}

// Turns bytecode into a listing that `assemble` can read.
pub fn disassemble(bytes: [u8]) -> Text fails Malformed | Invalid {
  listing.listing(bytecode.decode(bytes).script)
}
