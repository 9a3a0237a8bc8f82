// Says what the spec's "might wait" and "may be read later" mean, in terms of paths through a
// script. The claims of the analysis are stated in these words. None of this is built.

part proofs/paths

import ./script { ByWay, Handler, Instruction, Register, Script, Ways, raised, returned }

// A number of steps, along a path or in a run, for claims that say "after some number of steps".
// `any steps: Int` would cover only 64 bits, but the Int in a spec type has no limit.
pub spec data Steps { count: Int }

// A function that doesn't exist has no code.
pub spec fn code_of(source: Script, id: Int) -> [Instruction] {
  if 0 <= id < source.functions.size { source.functions[id].code } else { [] }
}

pub spec fn jumps_to(instruction: Instruction, position: Int) -> Bool {
  match instruction {
    :jump(target) | :jump_if(_, target) => target == position
    :start(_, _, _, target, _) | :resume(_, _, target, _) => target == position
    :dispatch(targets) => any target in targets { target == position }
    else => false
  }
}

// Whether the next instruction follows, once any function that this one calls has returned.
pub spec fn goes_on(instruction: Instruction) -> Bool {
  instruction is not :jump(_)
    | :finish(_)
    | :raise(_)
    | :pause(_)
    | :pause_alone(_)
    | :pause_by_way(_, _, _)
    | :dispatch(_)
}

pub spec fn callee_of(instruction: Instruction) -> Int? {
  if instruction is :call(_, id, _, _) | :start(_, id, _, _, _) | :resume(_, id, _, _) {
    id
  } else {
    none
  }
}

pub spec fn catch_of(instruction: Instruction) -> Handler? {
  match instruction {
    :wait(_, handler) | :call(_, _, _, handler) | :receive(_, handler) => handler
    :start(_, _, _, _, handler) | :resume(_, _, _, handler) => handler
    else => none
  }
}

// Whether it may raise, whatever function it names. A `resume` that has a `catch` needn't enter
// that one, since the record may have left it out.
pub spec fn raises_anyway(instruction: Instruction) -> Bool {
  instruction is :wait(_, _)
    | :receive(_, _)
    | :raise(_)
    | :compute(:add | :subtract | :multiply | :divide | :remainder, _, _, _)
    | :resume(_, _, _, some(_))
}

// Whether the instruction at `from` can go on to the spot `to`, with nothing raised.
pub spec fn passes_to(instruction: Instruction, from: Int, to: Int, callee_returns: Bool) -> Bool {
  jumps_to(instruction, to)
    or (to == returned and instruction is :finish(_))
    or (to == from + 1
      and goes_on(instruction)
      and (callee_returns or callee_of(instruction) is none))
}

pub spec fn raises_to(instruction: Instruction, to: Int, callee_raises: Bool) -> Bool {
  (raises_anyway(instruction) or callee_raises)
    and to == if catch_of(instruction) is some(handler) { Int(handler.target) } else { raised }
}

pub spec fn is_entry(code: [Instruction], position: Int) -> Bool {
  0 <= position < code.size
    and (position == 0 or (position == code.size - 1 and code[position] is :dispatch(_)))
}

// Some path leads to this spot from an entry of the function. It may go either way at a branch, but
// it only comes back from a call by a way out that the callee has a path to.
pub spec fn is_reached(source: Script, id: Int, spot: Int) -> Bool {
  opaque
  any steps: Steps { is_reached_within(source, id, spot, steps.count) }
}

pub spec fn is_reached_within(source: Script, id: Int, spot: Int, steps: Int) -> Bool {
  decreases steps

  code = code_of(source, id)
  if steps <= 0 or not (raised <= spot < code.size) { return false }
  is_entry(code, spot) or any from, instruction in code {
    callee = callee_of(instruction) else -1
    is_reached_within(source, id, from, steps - 1)
      and (passes_to(
        instruction,
        from,
        spot,
        is_reached_within(source, callee, returned, steps - 1),
      )
        or raises_to(
          instruction,
          spot,
          callee >= 0 and is_reached_within(source, callee, raised, steps - 1),
        ))
  }
}

pub spec fn can_return(source: Script, id: Int) -> Bool { is_reached(source, id, returned) }

pub spec fn can_raise(source: Script, id: Int) -> Bool { is_reached(source, id, raised) }

pub spec fn may_raise(source: Script, instruction: Instruction) -> Bool {
  raises_anyway(instruction)
    or (callee_of(instruction) is some(callee) and can_raise(source, callee))
}

// The instruction's `catch`, unless no raise can come to it.
pub spec fn handler_at(source: Script, instruction: Instruction) -> Handler? {
  if may_raise(source, instruction) { catch_of(instruction) } else { none }
}

// Whether `to` can come straight after this instruction, which is at `from`, with nothing raised.
pub spec fn continues_to(source: Script, instruction: Instruction, from: Int, to: Int) -> Bool {
  passes_to(
    instruction,
    from,
    to,
    callee_of(instruction) is some(callee) and can_return(source, callee),
  )
}

// The same, with or without a raise.
pub spec fn leads_to(source: Script, instruction: Instruction, from: Int, to: Int) -> Bool {
  continues_to(source, instruction, from, to)
    or raises_to(instruction, to, may_raise(source, instruction))
}

// The function reaches a wait, directly or through any number of calls.
pub spec fn might_wait(source: Script, id: Int) -> Bool {
  opaque
  any calls: Steps { waits_within(source, id, calls.count) }
}

pub spec fn waits_within(source: Script, id: Int, calls: Int) -> Bool {
  decreases calls

  calls > 0 and any position, instruction in code_of(source, id) {
    is_reached(source, id, position)
      and (instruction is :wait(_, _)
        or (callee_of(instruction) is some(callee) and waits_within(source, callee, calls - 1)))
  }
}

pub spec fn waiting_functions(source: Script) -> [Int] {
  claim result.size <= source.functions.size
  claim every id in result { 0 <= id < source.functions.size and might_wait(source, id) }
  claim every id in 0..source.functions.size {
    if might_wait(source, id) { result.has(id) }
  }

  claim every later in 0..result.size {
    every earlier in 0..later { result[earlier] < result[later] }
  }

  range_list(0, source.functions.size).filter(id => might_wait(source, id))
}

// A function can be held up here: it's a wait, or a call that might wait.
pub spec fn holds_up(source: Script, instruction: Instruction) -> Bool {
  instruction is :wait(_, _)
    or (callee_of(instruction) is some(callee) and might_wait(source, callee))
}

pub spec fn names(lists: ByWay, register: Register) -> Bool {
  lists.by_return.has(register) or lists.by_raise.has(register) or lists.both.has(register)
}

pub spec fn reads(instruction: Instruction, register: Register) -> Bool {
  match instruction {
    :move(_, from) | :jump_if(from, _) | :finish(from) | :raise(from) => from == register
    :compute(_, _, left, right) => left == register or right == register
    :call(_, _, operands, _)
      | :act(_, _, operands)
      | :save(operands)
      | :start(_, _, operands, _, _) => operands.has(register)
    :save_by_way(lists) => names(lists, register)
    else => false
  }
}

pub spec fn overwrites(instruction: Instruction, register: Register) -> Bool {
  match instruction {
    :constant(to, _) | :move(to, _) | :compute(_, to, _, _) => to == register
    :call(to, _, _, _) | :act(to, _, _) | :wait(to, _) => to == register
    :receive(to, _) | :start(to, _, _, _, _) | :resume(to, _, _, _) => to == register
    :restore(registers) => registers.has(register)
    :restore_by_way(lists) => names(lists, register)
    else => false
  }
}

// Some path that starts with this instruction reads the register before it overwrites it.
pub spec fn is_live(source: Script, id: Int, position: Int, register: Register) -> Bool {
  opaque
  any steps: Steps { is_read_within(source, id, position, register, steps.count) }
}

pub spec fn is_read_within(
  source: Script,
  id: Int,
  position: Int,
  register: Register,
  steps: Int,
) -> Bool {
  decreases steps

  code = code_of(source, id)
  if steps <= 0 or not (0 <= position < code.size) { return false }
  if reads(code[position], register) { return true }
  (not overwrites(code[position], register) and any next in 0..code.size {
    continues_to(source, code[position], position, next)
      and is_read_within(source, id, next, register, steps - 1)
  })
    or (handler_at(source, code[position]) is some(handler)
      and handler.register != register
      and is_read_within(source, id, handler.target, register, steps - 1))
}

// The value that the register has before this instruction may be read after it, before being
// overwritten, if the instruction ends in one of these ways. A raise overwrites the register of the
// `catch`, and not the one for the result.
pub spec fn outlasts(
  source: Script,
  id: Int,
  position: Int,
  register: Register,
  ways: Ways,
) -> Bool {
  code = code_of(source, id)
  if not (0 <= position < code.size) { return false }
  (ways.has_return and not overwrites(code[position], register) and any next in 0..code.size {
    continues_to(source, code[position], position, next) and is_live(source, id, next, register)
  })
    or (ways.has_raise
      and handler_at(source, code[position]) is some(handler)
      and handler.register != register
      and is_live(source, id, handler.target, register))
}

// Some path from this spot leaves the function by `way_out`, which is `returned` or `raised`.
pub spec fn leads_out(source: Script, id: Int, spot: Int, way_out: Int) -> Bool {
  opaque
  any steps: Steps { leaves_within(source, id, spot, way_out, steps.count) }
}

pub spec fn leaves_within(source: Script, id: Int, spot: Int, way_out: Int, steps: Int) -> Bool {
  decreases steps

  code = code_of(source, id)
  if steps <= 0 or not (0 <= spot < code.size) { return false }
  leads_to(source, code[spot], spot, way_out) or any next in 0..code.size {
    leads_to(source, code[spot], spot, next) and leaves_within(source, id, next, way_out, steps - 1)
  }
}

// The ways out of the function that some path from this position takes.
pub spec fn ways_from(source: Script, id: Int, position: Int) -> Ways {
  Ways.of(leads_out(source, id, position, returned), leads_out(source, id, position, raised))
}

// The ways out that are open once the wait here gets a key, or the call here returns.
pub spec fn ways_after_return(source: Script, id: Int, position: Int) -> Ways {
  instruction = code_of(source, id).get(position) else return :neither
  if continues_to(source, instruction, position, position + 1) {
    ways_from(source, id, position + 1)
  } else {
    :neither
  }
}

// The ways out that are open once a raise has come to this position.
pub spec fn ways_after_raise(source: Script, id: Int, position: Int) -> Ways {
  instruction = code_of(source, id).get(position) else return :neither
  handler = handler_at(source, instruction) else return :by_raise
  ways_from(source, id, handler.target)
}

// The ways out of the function that are open, if its wait or call here can end in these `ways`.
pub spec fn ways_out(source: Script, id: Int, position: Int, ways: Ways) -> Ways {
  (one, other) = (ways_after_return(source, id, position), ways_after_raise(source, id, position))
  Ways.of(
    (ways.has_return and one.has_return) or (ways.has_raise and other.has_return),
    (ways.has_return and one.has_raise) or (ways.has_raise and other.has_raise),
  )
}

pub spec fn returns_after(source: Script, id: Int, position: Int) -> Bool {
  ways_out(source, id, position, :both).has_return
}

pub spec fn is_pause_point(source: Script, id: Int, position: Int) -> Bool {
  code = code_of(source, id)
  0 <= position < code.size
    and is_reached(source, id, position)
    and holds_up(source, code[position])
}

// It's a call whose `catch` a raise can come to, so there may be more than one way back to it.
pub spec fn is_catching_call(source: Script, id: Int, position: Int) -> Bool {
  code_of(source, id).get(position) is some(instruction)
    and instruction is :call(_, _, _, _)
    and handler_at(source, instruction) is not none
}

// A pause point's number is its place in this list.
pub spec fn pause_positions(source: Script, id: Int) -> [Int] {
  opaque

  claim result.size <= code_of(source, id).size
  claim every position in result { is_pause_point(source, id, position) }
  claim every position in 0..code_of(source, id).size {
    if is_pause_point(source, id, position) { result.has(position) }
  }

  claim every later in 0..result.size {
    every earlier in 0..later { result[earlier] < result[later] }
  }

  range_list(0, code_of(source, id).size).filter(position => is_pause_point(source, id, position))
}

// "A value is saved exactly when it may be read later before being overwritten."
pub spec fn to_save(source: Script, id: Int, position: Int, ways: Ways) -> [Register] {
  opaque

  claim is_ascending(result) and result.size <= 256
  claim every register: Register {
    result.has(register) == outlasts(source, id, position, register, ways)
  }

  range_list(0, 256)
    .map(number => u8(number % 256))
    .filter(register => outlasts(source, id, position, register, ways))
}

pub spec fn is_ascending(registers: [Register]) -> Bool {
  every later in 0..registers.size {
    every earlier in 0..later { registers[earlier] < registers[later] }
  }
}
