// Says which instructions count toward `max_steps`.
//
// In what the pass emits, they're the script's own, and none in the stubs (pass.stet). Bytecode
// doesn't say where those begin, so a stub is known by its shape. Anything of another shape counts,
// so that hand-written code can't loop for free.

import ./script { Instruction, Position, ends_resuming }

pub fn is_step(code: [Instruction], position: Position) -> Bool {
  instruction = code.get(position) else return false
  match instruction {
    :dispatch(targets) => targets.any(target => code.get(target) is some(:dispatch(_)))
    :restore(_) | :restore_by_way(_) => not ends_resuming(code, position + 1)
    :receive(_, _) | :resume(_, _, _, _) => false
    :jump(target) => not ends_resuming(code, position - 1) or ends_resuming(code, target - 1)
    else => not instruction.adds_to_record()
  }
}
