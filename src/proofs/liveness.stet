// A register is only added to a set if it's live, and the search ends only when each set has
// flowed back along every edge.

part of liveness

spec fn Predecessors.describes(self, source: Script, id: Int) -> Bool {
  @is_linked(code_of(source, id).size) and @covers(source, id, code_of(source, id).size)
}

// Each list starts at the newest edge to its position, and goes through them all to the oldest.
spec fn Predecessors.is_linked(self, size: Int) -> Bool {
  @first.size == size
    and (every to, link in @first { @is_newest(link, to, @edges.size) })
    and every at, edge in @edges {
      edge.from < size and edge.to < size and @is_newest(edge.next, edge.to, at)
    }
}

// The link is to the last edge before `end` that leads to this position.
spec fn Predecessors.is_newest(self, link: Size?, to: Int, end: Int) -> Bool {
  end <= @edges.size
    and (if link is some(at) { at < end and @edges[at].to == to } else { true })
    and every other in 0..end {
      if @edges[other].to == to { link is some(at) and other <= at }
    }
}

// It has exactly the edges that leave the reached instructions before `end`.
spec fn Predecessors.covers(self, source: Script, id: Int, end: Int) -> Bool {
  code = code_of(source, id)
  end <= code.size
    and (every edge in @edges {
      edge.from < end
        and paths.is_reached(source, id, edge.from)
        and paths.leads_to(source, code[edge.from], edge.from, edge.to)
    })
    and every from in 0..end {
      every to in 0..code.size {
        if paths.is_reached(source, id, from) and paths.leads_to(source, code[from], from, to) {
          any edge in @edges { edge.from == from and edge.to == to }
        }
      }
    }
}

proof fn predecessors_are_reached(source: Script, id: Int, predecessors: Predecessors) {
  require predecessors.describes(source, id)
  claim every edge in predecessors.edges { paths.is_reached(source, id, edge.to) } by {
    paths.successor_is_reached(source, id, edge.from, edge.to)
  }
}

spec fn is_queue(pending: [Position], is_pending: [Bool], size: Int) -> Bool {
  is_pending.size == size
    and (every position in pending { position < size })
    and every position in 0..size {
      if is_pending[position] { pending.has(position) }
    }
}

spec fn is_needed(instruction: Instruction, after: RegisterSet, register: Register) -> Bool {
  paths.reads(instruction, register)
    or (after.has(register) and not paths.overwrites(instruction, register))
}

// What's needed at the edge's end is live after its start.
spec fn has_flowed(code: [Instruction], live: [RegisterSet], edge: Edge) -> Bool {
  live.size == code.size
    and edge.from < code.size
    and edge.to < code.size
    and every register: Register {
      if is_needed(code[edge.to], live[edge.to], register) { live[edge.from].has(register) }
    }
}

spec fn is_sound(source: Script, id: Int, live: [RegisterSet]) -> Bool {
  code = code_of(source, id)
  live.size == code.size and every position, after in live {
    every register: Register {
      if after.has(register) and not paths.overwrites(code[position], register) {
        paths.outlasts(source, id, position, register)
      }
    }
  }
}

spec fn is_complete(source: Script, id: Int, live: [RegisterSet]) -> Bool {
  every position, after in live {
    every register: Register {
      if paths.is_reached(source, id, position) and paths.outlasts(source, id, position, register) {
        after.has(register)
      }
    }
  }
}

spec fn is_settled(source: Script, id: Int, live: [RegisterSet]) -> Bool {
  code = code_of(source, id)
  live.size == code.size and every from in 0..code.size {
    every to in 0..code.size {
      if paths.is_reached(source, id, from) and paths.leads_to(source, code[from], from, to) {
        paths.is_reached(source, id, to) and every register: Register {
          if is_needed(code[to], live[to], register) { live[from].has(register) }
        }
      }
    }
  }
}

proof fn near_reads_are_found(
  source: Script,
  id: Int,
  live: [RegisterSet],
  register: Register,
  steps: Int,
) {
  require is_settled(source, id, live)
  decreases steps
  claim every position, instruction in code_of(source, id) {
    if paths.is_reached(source, id, position)
        and paths.is_read_within(source, id, position, register, steps) {
      is_needed(instruction, live[position], register)
    }
  }

  if steps > 0 { near_reads_are_found(source, id, live, register, steps - 1) }
}

proof fn all_reads_are_found(
  source: Script,
  id: Int,
  predecessors: Predecessors,
  live: [RegisterSet],
) {
  spec code = code_of(source, id)

  require live.size == code.size, predecessors.describes(source, id)
  require every edge in predecessors.edges { has_flowed(code, live, edge) }

  claim is_complete(source, id, live)

  predecessors_are_reached(source, id, predecessors)

  // Nothing is left to flow, so each read has reached every position that has a path to it.
  prove is_settled(source, id, live)
  prove every position, instruction in code {
    every register: Register {
      every steps: Steps {
        if paths.is_reached(source, id, position)
            and paths.is_read_within(source, id, position, register, steps.count) {
          is_needed(instruction, live[position], register)
        }
      }
    }
  } by {
    near_reads_are_found(source, id, live, register, steps.count)
  }
}

// ## Where the function can still return

spec fn only_marks_returning(source: Script, id: Int, can_return: [Bool]) -> Bool {
  can_return.size == code_of(source, id).size and every position, is_marked in can_return {
    if is_marked { paths.returns_after(source, id, position) }
  }
}

spec fn marks_all_returning(source: Script, id: Int, can_return: [Bool]) -> Bool {
  every position, is_marked in can_return {
    if paths.is_reached(source, id, position) and paths.returns_after(source, id, position) {
      is_marked
    }
  }
}

// If the edge's end is a `return` or is marked, its start is marked.
spec fn has_spread(code: [Instruction], can_return: [Bool], edge: Edge) -> Bool {
  can_return.size == code.size
    and edge.from < code.size
    and edge.to < code.size
    and (can_return[edge.from] or not (code[edge.to] is :finish(_) or can_return[edge.to]))
}

proof fn near_returns_are_found(
  source: Script,
  id: Int,
  predecessors: Predecessors,
  can_return: [Bool],
  steps: Int,
) {
  spec code = code_of(source, id)

  require can_return.size == code.size, predecessors.describes(source, id)
  require every edge in predecessors.edges { has_spread(code, can_return, edge) }
  decreases steps

  claim every position, instruction in code {
    if paths.is_reached(source, id, position)
        and paths.returns_within(source, id, position, steps) {
      instruction is :finish(_) or can_return[position]
    }
  }

  predecessors_are_reached(source, id, predecessors)
  if steps > 0 {
    near_returns_are_found(source, id, predecessors, can_return, steps - 1)
  }
}

proof fn all_returns_are_found(
  source: Script,
  id: Int,
  predecessors: Predecessors,
  can_return: [Bool],
) {
  spec code = code_of(source, id)

  require can_return.size == code.size, predecessors.describes(source, id)
  require every edge in predecessors.edges { has_spread(code, can_return, edge) }

  claim marks_all_returning(source, id, can_return)

  predecessors_are_reached(source, id, predecessors)
  prove every position, instruction in code {
    every steps: Steps {
      if paths.is_reached(source, id, position)
          and paths.returns_within(source, id, position, steps.count) {
        instruction is :finish(_) or can_return[position]
      }
    }
  } by {
    near_returns_are_found(source, id, predecessors, can_return, steps.count)
  }
}

// ## Listing a set of registers

proof fn lowest_bit_is_cleared(word: u64) {
  spec lowest = Int(word.trailing_zeros())
  spec rest = word & (word -% 1)

  require word != 0

  claim lowest < 64 and has_bit(word, lowest) and rest.trailing_zeros() > lowest
  claim every bit in 0..64 { has_bit(rest, bit) == (bit != lowest and has_bit(word, bit)) }
  claim every bit in 0..64 {
    if bit < rest.trailing_zeros() { not has_bit(rest, bit) }
  }
}

proof fn ascending_lists_agree(left: [Register], right: [Register]) {
  require paths.is_ascending(left), paths.is_ascending(right)
  require every register: Register { left.has(register) == right.has(register) }
  claim left == right

  prove every register in left { right.has(register) }
  prove every register in right { left.has(register) }
}
