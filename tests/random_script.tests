// Makes valid, blocking scripts, with loops, recursion and dead code.

import random
import ../src/script { Function, Handler, Instruction, Operator, Register, Script, Signal }

// The most that a script may have of each thing. A large one needs two bytes for some positions.
pub table Scale  | functions: Int | instructions: Int | parameters: Int | registers: Int {
  small          | 5              | 16                | 3               | 7
  many_functions | 40             | 12                | 3               | 12
  long_functions | 3              | 300               | 8               | 24
  many_registers | 2              | 80                | 255             | 256
}

// These are at the edges of a register set's words, and there are few, so instructions share them.
const first_registers: [Register; 7] = [0, 1, 2, 63, 64, 130, 255]

// One script in four is left with no `catch` or `raise`. In the others, each function catches at
// none, some or all of its waits and calls.
pub fn random_script(edit rng: random.Rng, scale: Scale = :small) -> Script {
  var source = script_without_catch(edit rng, scale)
  if rng.below(4) == 0 { return source }
  for edit function in source.functions {
    (size, catches_in_three) = (function.code.size, rng.below(4))
    for edit instruction in function.code {
      var handler: Handler? = none
      if rng.below(3) < catches_in_three {
        handler = Handler { register: one_of(edit rng, first_registers), target: rng.below(size) }
      }

      instruction = match instruction {
        :wait(to, _) => :wait(to, handler)
        :call(to, callee, arguments, _) => :call(to, callee, arguments, handler)
        :finish(from) if rng.below(4) == 0 => :raise(from)
        else => instruction
      }
    }
  }

  source
}

// It has no `catch` or `raise`. old_scripts.tests relies on what a seed gives.
pub fn script_without_catch(edit rng: random.Rng, scale: Scale = :small) -> Script {
  var registers: List<Register> = first_registers
  while registers.size < scale.registers { registers.push_unique(u8(rng.below(256))) }

  parameter_counts =
    List.filled_by(1 + rng.below(scale.functions), _ => u8(rng.below(scale.parameters + 1)))
  var functions = List<Function>()
  for id, parameter_count in parameter_counts {
    size = 1 + rng.below(scale.instructions)
    var code =
      List.filled_by(size - 1, _ => random_instruction(edit rng, size, parameter_counts, registers))

    // Left alone, a long function would soon return or jump away, and most of it would be dead.
    if size > 16 {
      code =
        code.map(instruction => if rng.below(8) > 0 { carry_on(instruction) } else { instruction })
    }

    code.push(
      if rng.below(8) == 0 { :jump(rng.below(size)) } else { :finish(one_of(edit rng, registers)) }
    )
    functions.push(Function { name: "f{id}", parameter_count, code })
  }

  Script { actions: ["say", "charge"], functions }
}

// The other scripts seldom wait several calls deep with a way back closed, so these do little else.
// Each function calls a later one or waits, and then has one ending for a return and another for a
// raise.
pub fn nested_script(edit rng: random.Rng) -> Script {
  count = 2 + rng.below(5)
  var functions = List<Function>()
  for id in 0..count {
    var handler: Handler? = none
    if rng.below(2) == 0 { handler = Handler { register: u8(rng.below(4)), target: 5 } }

    to = u8(rng.below(4))
    var code: List<Instruction> = [
      :constant(u8(rng.below(4)), random_value(edit rng)),
      if id + 1 < count and rng.below(4) > 0 {
        :call(to, id + 1, [1, 2, 3], handler)
      } else {
        :wait(to, handler)
      },
    ]

    for _ in 0..2 {
      code.push(:act(u8(rng.below(4)), 0, [u8(rng.below(4))]))
      code.push(
        if rng.below(3) == 0 { :call(0, rng.below(count), [3, 1, 2], none) } else { :move(0, 0) }
      )
      code.push(match rng.below(3) {
        0 => :finish(u8(rng.below(4)))
        1 => :raise(u8(rng.below(4)))
        else => :jump(1)
      })
    }

    functions.push(Function { name: "f{id}", parameter_count: 3, code })
  }

  Script { actions: ["say"], functions }
}

fn carry_on(instruction: Instruction) -> Instruction {
  match instruction {
    :jump(target) => :jump_if(0, target)
    :finish(from) | :call(from, _, _, _) => :act(from, 0, [from])
    else => instruction
  }
}

// Numbers of every size and either sign, but mostly small ones.
pub fn random_value(edit rng: random.Rng) -> Int {
  if rng.below(4) > 0 { return rng.below(10) }
  magnitude = rng.below(1 << rng.below(56)) << rng.below(8)
  if rng.below(2) == 0 { magnitude } else { -magnitude - 1 }
}

pub fn random_signal(edit rng: random.Rng) -> Signal {
  if rng.below(3) == 0 { :interrupt(random_value(edit rng)) } else { :key(random_value(edit rng)) }
}

fn random_instruction(
  edit rng: random.Rng,
  size: Size,
  parameter_counts: [u8],
  registers: [Register],
) -> Instruction {
  to = one_of(edit rng, registers)
  match rng.below(24) {
    0..=2 => :constant(to, random_value(edit rng))
    3 => :move(to, one_of(edit rng, registers))
    4..=6 => :compute(
      Operator.all[rng.below(Operator.all.size)],
      to,
      one_of(edit rng, registers),
      one_of(edit rng, registers),
    )
    7 => :jump(rng.below(size))
    8..=10 => :jump_if(to, rng.below(size))
    11..=14 => {
      callee = rng.below(parameter_counts.size)
      :call(
        to,
        callee,
        List.filled_by(parameter_counts[callee], _ => one_of(edit rng, registers)),
        none,
      )
    }
    15..=18 =>
      :act(to, rng.below(2), List.filled_by(rng.below(4), _ => one_of(edit rng, registers)))
    19..=22 => :wait(to, none)
    else => :finish(to)
  }
}

fn one_of(edit rng: random.Rng, registers: [Register]) -> Register {
  registers[rng.below(registers.size)]
}
