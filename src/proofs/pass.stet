part of pass

// The first `count` pause points have their stubs, and the rest of the code is as it was.
spec fn is_split_up_to(
  source: Script,
  id: Int,
  count: Int,
  code: [Instruction],
  ways_back: [Position],
) -> Bool {
  positions = paths.pause_positions(source, id)
  0 <= count <= positions.size
    and code.size == stubs_start(source, id, count)
    and ways_back.size == count
    and (every number, back in ways_back {
      has_stubs(source, id, number, code) and back == way_back(source, id, number)
    })
    and every position, instruction in code_of(source, id) {
      code[position] == instruction
        or (paths.is_pause_point(source, id, position)
          and count > 0
          and position <= positions[count - 1])
    }
}

// The stubs leave no gaps, so each position among them is in those of some pause point.
pub spec fn owner(source: Script, id: Int, position: Int, count: Int) -> Int {
  decreases count
  claim if count >= 0 and code_of(source, id).size <= position < stubs_start(source, id, count) {
    0 <= result < count
      and stubs_start(source, id, result) <= position < stubs_start(source, id, result + 1)
  }

  if count <= 0 { return 0 }
  if position >= stubs_start(source, id, count - 1) {
    count - 1
  } else {
    owner(source, id, position, count - 1)
  }
}

proof fn split_instruction_is_allowed(source: Script, target: Script, id: Int, position: Int) {
  spec function = target.functions[id]

  require is_blocking(source), is_rewritten(source, target), 0 <= id < source.functions.size
  require paths.might_wait(source, id), 0 <= position < function.code.size

  claim target.allows(function, function.code[position])

  positions = paths.pause_positions(source, id)
  prove every other in 0..source.functions.size {
    target.functions[other].is_resumable() == paths.might_wait(source, other)
      and target.functions[other].parameter_count == source.functions[other].parameter_count
  }

  prove is_split(source, id, function)
  if position < code_of(source, id).size {
    prove source.allows(source.functions[id], code_of(source, id)[position])
  } else {
    if position < function.code.size - 1 {
      number = owner(source, id, position, positions.size)
      prove source.allows(source.functions[id], code_of(source, id)[positions[number]])
    }
  }
}

pub proof fn rewritten_is_valid(source: Script, target: Script) {
  require is_blocking(source), source.has_distinct_names(), is_rewritten(source, target)
  claim target.is_valid() and target.has_distinct_names()

  prove every id, function in target.functions {
    every position, instruction in function.code { target.allows(function, instruction) }
  } by {
    if paths.might_wait(source, id) { split_instruction_is_allowed(source, target, id, position) }
  }
}
