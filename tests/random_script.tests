// Makes small, valid, blocking scripts, with loops, recursion and dead code.

import random
import ../src/script { Function, Instruction, Operator, Register, Script }

// There are few, so that instructions share them, and they're spread over a register set's words.
pub const registers: [Register; 7] = [0, 1, 2, 63, 64, 130, 255]

pub fn random_script(edit rng: random.Rng) -> Script {
  parameter_counts = List.filled_by(1 + rng.below(5), _ => u8(rng.below(4)))
  var functions = List<Function>()
  for id, parameter_count in parameter_counts {
    size = 1 + rng.below(16)
    var code = List.filled_by(size - 1, _ => random_instruction(edit rng, size, parameter_counts))
    code.push(if rng.below(8) == 0 { :jump(rng.below(size)) } else { :finish(register(edit rng)) })
    functions.push(Function { name: "f{id}", parameter_count, code })
  }

  Script { actions: ["say", "charge"], functions }
}

// Numbers of every size and either sign, but mostly small ones.
pub fn random_value(edit rng: random.Rng) -> Int {
  if rng.below(4) > 0 { return rng.below(10) }
  magnitude = rng.below(1 << rng.below(56)) << rng.below(8)
  if rng.below(2) == 0 { magnitude } else { -magnitude - 1 }
}

fn random_instruction(edit rng: random.Rng, size: Size, parameter_counts: [u8]) -> Instruction {
  to = register(edit rng)
  match rng.below(24) {
    0..=2 => :constant(to, random_value(edit rng))
    3 => :move(to, register(edit rng))
    4..=6 => :compute(
      Operator.all[rng.below(Operator.all.size)],
      to,
      register(edit rng),
      register(edit rng),
    )
    7 => :jump(rng.below(size))
    8..=10 => :jump_if(to, rng.below(size))
    11..=14 => {
      callee = rng.below(parameter_counts.size)
      :call(to, callee, List.filled_by(parameter_counts[callee], _ => register(edit rng)))
    }
    15..=18 => :act(to, rng.below(2), List.filled_by(rng.below(4), _ => register(edit rng)))
    19..=22 => :wait(to)
    else => :finish(to)
  }
}

fn register(edit rng: random.Rng) -> Register { registers[rng.below(registers.size)] }
