// Says which bytecode `Program.load` has to accept. None of this is built.

part of machine

// Nothing that's reached could block, a record is used up before any other code runs, and nothing
// else runs once the next one has been begun.
pub spec fn is_runnable(source: Script) -> Bool {
  every id, function in source.functions {
    every position in 0..function.code.size { is_runnable_at(source, id, position) }
  }
}

pub spec fn is_runnable_at(source: Script, id: Int, position: Int) -> Bool {
  code = paths.code_of(source, id)
  0 <= position < code.size
    and keeps_resuming_apart(code, position)
    and if paths.is_reached(source, id, position) {
      not could_block(source, code[position]) and goes_on_pausing(code, position)
    }
}

pub spec fn could_block(source: Script, instruction: Instruction) -> Bool {
  instruction is :wait(_, _)
    or (instruction is :call(_, id, _, _)
      and id < source.functions.size
      and source.functions[id].is_resumable())
}

pub spec fn keeps_resuming_apart(code: [Instruction], position: Int) -> Bool {
  instruction = code.get(position) else return false
  (position > 0 or not instruction.is_for_resuming()) and every at, next in code {
    if paths.passes_to(instruction, position, at, true) or paths.raises_to(instruction, at, true) {
      next.is_for_resuming() == (instruction is :dispatch(_) | :restore(_) | :restore_by_way(_))
    }
  }
}

// What follows a callee's pause is a `save` or a pause. A `save` names no register twice, and what
// follows it is a pause.
pub spec fn goes_on_pausing(code: [Instruction], position: Int) -> Bool {
  here = code.get(position) else return false
  match here {
    :start(_, _, _, out, _) | :resume(_, _, out, _) =>
      code.get(out) is some(next) and next.adds_to_record()
    :save(_) | :save_by_way(_) => saves_each_once(here)
      and code.get(position + 1) is some(:pause(_) | :pause_alone(_) | :pause_by_way(_, _, _))
    else => true
  }
}

spec fn saves_each_once(instruction: Instruction) -> Bool {
  match instruction {
    :save(live) => are_distinct(live)
    :save_by_way(lists) =>
      are_distinct(lists.by_return) and are_distinct(lists.by_raise) and are_distinct(lists.both)
    else => true
  }
}

spec fn are_distinct(registers: [Register]) -> Bool {
  opaque

  claim if result { registers.size <= 256 } by {
    pigeonhole_in_range(registers, register => Int(register), 0, 256)
  }

  registers.all_distinct(register => Int(register))
}
