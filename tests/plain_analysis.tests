// The spec's rules for what waits and what's saved, as slow searches along paths. It shares the
// package's types, and none of its functions.

import ../src/script { FunctionId, Instruction, Position, Register, Script }

pub type Plain {
  pub source: Script,
  registers_read: List<Register>,
  can_return: Set<FunctionId>,
  pub might_wait: Set<FunctionId>,
}

pub fn Plain.of(source: Script) -> Plain {
  registers_read = List.filled_by(256, i => u8(i)).filter(register => {
    source.functions.any(function => function.code.any(instruction => reads(instruction, register)))
  })

  var plain = Plain { source, registers_read, can_return: Set(), might_wait: Set() }

  // Each round adds a function, or else no later round will.
  for _ in source.functions {
    for id, function in source.functions {
      if plain.reached(id).any(position => function.code[position] is :finish(_)) {
        plain.can_return.add(id)
      }
    }
  }

  for _ in source.functions {
    for id in 0..source.functions.size {
      if not plain.pause_points(id).is_empty() { plain.might_wait.add(id) }
    }
  }

  plain
}

pub fn Plain.pause_points(self, id: FunctionId) -> List<Position> {
  @reached(id).sorted().filter(position => match @source.functions[id].code[position] {
    :wait(_, _) => true
    :call(_, callee, _, _) => @might_wait.has(callee)
    else => false
  })
}

// "A value is saved exactly when it may be read later before being overwritten."
pub fn Plain.saved(self, id: FunctionId, position: Position) -> List<Register> {
  code = @source.functions[id].code
  @registers_read.filter(register => {
    if overwrites(code[position], register) { return false }
    later = @search(id, @next(id, position), stop => overwrites(stop, register))
    later.any(place => reads(code[place], register))
  })
}

pub fn Plain.returns_after(self, id: FunctionId, position: Position) -> Bool {
  later = @search(id, @next(id, position), _ => false)
  later.any(place => @source.functions[id].code[place] is :finish(_))
}

fn Plain.reached(self, id: FunctionId) -> List<Position> { @search(id, [0], _ => false) }

// Returns the positions that can be reached from these, going no further than an instruction that
// `stops` accepts.
fn Plain.search(
  self,
  id: FunctionId,
  take found: List<Position>,
  stops: fn(Instruction) -> Bool,
) -> List<Position> {
  var is_found = List.filled(@source.functions[id].code.size, false), done = 0
  for position in found { is_found[position] = true }
  while done < found.size {
    position = found[done]
    if not stops(@source.functions[id].code[position]) {
      for next in @next(id, position) {
        if not replace(edit is_found[next], true) { found.push(next) }
      }
    }

    done += 1
  }

  found
}

fn Plain.next(self, id: FunctionId, position: Position) -> List<Position> {
  match @source.functions[id].code[position] {
    :jump(target) => [target]
    :jump_if(_, target) => [target, position + 1]
    :finish(_) => []
    :call(_, callee, _, _) if not @can_return.has(callee) => []
    else => [position + 1]
  }
}

fn reads(instruction: Instruction, register: Register) -> Bool {
  match instruction {
    :move(_, from) | :jump_if(from, _) | :finish(from) => from == register
    :compute(_, _, left, right) => left == register or right == register
    :call(_, _, arguments, _) | :act(_, _, arguments) => arguments.has(register)
    else => false
  }
}

fn overwrites(instruction: Instruction, register: Register) -> Bool {
  instruction is :constant(to, _)
      | :move(to, _)
      | :compute(_, to, _, _)
      | :call(to, _, _, _)
      | :act(to, _, _)
      | :wait(to, _)
    and to == register
}
