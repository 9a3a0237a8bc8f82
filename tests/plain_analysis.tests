// The spec's rules for what waits and what's saved, as slow searches along paths. It shares the
// package's types, and none of its functions.

import ../src/script { FunctionId, Handler, Instruction, Position, Register, Script }

// The ways in which a wait or a call may end.
pub data Open { by_return: Bool = true, by_raise: Bool = true }

pub type Plain {
  pub source: Script,
  registers_read: List<Register>,
  can_return: Set<FunctionId>,
  can_raise: Set<FunctionId>,
  pub might_wait: Set<FunctionId>,
}

pub fn Plain.of(source: Script) -> Plain {
  registers_read = List.filled_by(256, i => u8(i)).filter(register => {
    source.functions.any(function => function.code.any(instruction => reads(instruction, register)))
  })

  var plain = Plain {
    source,
    registers_read,
    can_return: Set(),
    can_raise: Set(),
    might_wait: Set(),
  }

  // Each round adds a way out, or else no later round will.
  for _ in 0..2 * source.functions.size {
    for id in 0..source.functions.size {
      ways = plain.ways_from(id, [0])
      if ways.by_return { plain.can_return.add(id) }
      if ways.by_raise { plain.can_raise.add(id) }
    }
  }

  for _ in source.functions {
    for id in 0..source.functions.size {
      if not plain.pause_points(id).is_empty() { plain.might_wait.add(id) }
    }
  }

  plain
}

pub fn Plain.pause_points(self, id: FunctionId) -> List<Position> {
  @reached(id).sorted().filter(position => match @source.functions[id].code[position] {
    :wait(_, _) => true
    :call(_, callee, _, _) => @might_wait.has(callee)
    else => false
  })
}

// "A value is saved exactly when some path from the wait may read it before overwriting it."
pub fn Plain.saved(
  self,
  id: FunctionId,
  position: Position,
  open: Open = Open {},
) -> List<Register> {
  @registers_read.filter(register => {
    later = @search(id, @next(id, position, register, open), register)
    later.any(place => reads(@source.functions[id].code[place], register))
  })
}

// Returns the function's ways out from a wait or a call that may end in these ways.
pub fn Plain.ways_out(self, id: FunctionId, position: Position, open: Open = Open {}) -> Open {
  later = @ways_from(id, @next(id, position, none, open))
  passes_through = open.by_raise and @raises_out(@source.functions[id].code[position])
  Open { ..later, by_raise: later.by_raise or passes_through }
}

fn Plain.ways_from(self, id: FunctionId, starts: [Position]) -> Open {
  code = @source.functions[id].code
  later = @search(id, copy starts, none)
  Open {
    by_return: later.any(place => code[place] is :finish(_)),
    by_raise: later.any(place => @raises_out(code[place])),
  }
}

fn Plain.reached(self, id: FunctionId) -> List<Position> { @search(id, [0], none) }

// Returns the positions that can be reached from these without overwriting the register `kept`.
fn Plain.search(
  self,
  id: FunctionId,
  take found: List<Position>,
  kept: Register?,
) -> List<Position> {
  var is_found = List.filled(@source.functions[id].code.size, false), done = 0
  for position in found { is_found[position] = true }
  while done < found.size {
    for next in @next(id, found[done], kept, Open {}) {
      if not replace(edit is_found[next], true) { found.push(next) }
    }

    done += 1
  }

  found
}

fn Plain.next(
  self,
  id: FunctionId,
  position: Position,
  kept: Register?,
  open: Open,
) -> List<Position> {
  instruction = @source.functions[id].code[position]
  var next: List<Position> = match instruction {
    :jump(target) => [target]
    :jump_if(_, target) => [target, position + 1]
    :finish(_) | :raise(_) => []
    :call(_, callee, _, _) if not @can_return.has(callee) => []
    else => [position + 1]
  }

  if not open.by_return or (kept is some(register) and overwrites(instruction, register)) {
    next.clear()
  }

  if open.by_raise and @live_catch(instruction) is some(handler) and handler.register != kept {
    next.push_unique(handler.target)
  }

  next
}

fn Plain.may_raise(self, instruction: Instruction) -> Bool {
  match instruction {
    :wait(_, _) | :raise(_) => true
    :compute(:add | :subtract | :multiply | :divide | :remainder, _, _, _) => true
    :call(_, callee, _, _) => @can_raise.has(callee)
    else => false
  }
}

fn Plain.raises_out(self, instruction: Instruction) -> Bool {
  @may_raise(instruction) and catch_of(instruction) is none
}

// Returns the instruction's `catch`, if a raise can come to it.
pub fn Plain.live_catch(self, instruction: Instruction) -> Handler? {
  if @may_raise(instruction) { catch_of(instruction) } else { none }
}

pub fn catch_of(instruction: Instruction) -> Handler? {
  if instruction is :wait(_, handler) | :call(_, _, _, handler) { handler } else { none }
}

fn reads(instruction: Instruction, register: Register) -> Bool {
  match instruction {
    :move(_, from) | :jump_if(from, _) | :finish(from) | :raise(from) => from == register
    :compute(_, _, left, right) => left == register or right == register
    :call(_, _, arguments, _) | :act(_, _, arguments) => arguments.has(register)
    else => false
  }
}

fn overwrites(instruction: Instruction, register: Register) -> Bool {
  instruction is :constant(to, _)
      | :move(to, _)
      | :compute(_, to, _, _)
      | :call(to, _, _, _)
      | :act(to, _, _)
      | :wait(to, _)
    and to == register
}
