// Finds where a function can be held up, and which registers are live there: those that some path
// goes on to read before it overwrites them. It also finds whether it can still return there.

part proofs/liveness

import ./flow { Flow }
import ./paths { Steps, code_of }
import ./script { FunctionId, Instruction, Position, Register, Script }

// A wait, or a call that might wait, with the registers that have to outlast it, in ascending
// order. If the function can't return afterward, nothing of its callers is saved there.
pub data PausePoint { position: Position, saved: List<Register>, can_return: Bool = true }

// They're exactly the places where the function can be held up, and each saves exactly the values
// that may be read later before being overwritten.
pub spec fn are_pause_points(source: Script, id: Int, points: [PausePoint]) -> Bool {
  positions = paths.pause_positions(source, id)
  points.size == positions.size and every number, point in points {
    point.position == positions[number]
      and point.saved == paths.to_save(source, id, point.position)
      and point.can_return == paths.returns_after(source, id, point.position)
  }
}

pub fn pause_points(source: Script, flow: Flow, id: FunctionId) -> List<PausePoint> {
  proved require source.is_valid() and flow.describes(source) and id < source.functions.size
  claim never panics
  claim are_pause_points(source, id, result)

  predecessors = Predecessors.of(source, flow, id)
  live = live_after(source, flow, id, predecessors)
  can_return = returns_after(source, id, predecessors)
  var points = List<PausePoint>()
  for position, instruction in source.functions[id].code {
    invariant points.map(point => Int(point.position))
      == range_list(0, position).filter(earlier => paths.is_pause_point(source, id, earlier))
    invariant every point in points {
      point.saved == paths.to_save(source, id, point.position)
        and point.can_return == paths.returns_after(source, id, point.position)
    }

    if flow.functions[id].is_reached[position] and flow.might_wait_at(instruction) {
      // The answer will overwrite the destination, and a call has already read its arguments.
      saved = surviving(instruction, live[position]).list()
      proof ascending_lists_agree(saved, paths.to_save(source, id, position))
      points.push(PausePoint { position, saved, can_return: can_return[position] })
    }
  }

  points
}

// Returns the registers that are live just after each instruction. An instruction is looked at
// again only when its set has grown, which can happen at most once for each register.
fn live_after(
  source: Script,
  flow: Flow,
  id: FunctionId,
  predecessors: Predecessors,
) -> List<RegisterSet> {
  proved require source.is_valid() and flow.describes(source) and id < source.functions.size
  proved require predecessors.describes(source, id)
  claim is_sound(source, id, result) and is_complete(source, id, result)

  code = source.functions[id].code
  is_reached = flow.functions[id].is_reached
  var live = List.filled(code.size, RegisterSet {})

  // The last instruction comes off first, so code with no backward jumps takes one pass.
  var pending = List<Position>(), is_pending = copy is_reached
  for position, reached in is_reached {
    invariant every each in pending { each < code.size }
    invariant every each in 0..position {
      if is_reached[each] { pending.has(each) }
    }

    if reached { pending.push(position) }
  }

  proof predecessors_are_reached(source, id, predecessors)
  while pending.pop() is some(position) {
    decreases pending.size + live.sum(registers => registers.room())
    invariant is_sound(source, id, live) and is_queue(pending, is_pending, code.size)
    invariant every edge in predecessors.edges {
      is_pending[edge.to] or has_flowed(code, live, edge)
    }

    is_pending[position] = false
    before = live_before(code[position], live[position])
    prove every register: Register {
      if before.has(register) { paths.is_live(source, id, position, register) }
    } by {
      paths.live_is_read_or_outlasts(source, id, position, register)
    }

    var link = predecessors.first[position]
    while link is some(index) {
      decreases if link is some(at) { at + 1 } else { 0 }
      invariant is_sound(source, id, live) and is_queue(pending, is_pending, code.size)
      invariant if link is some(at) {
        at < predecessors.edges.size and predecessors.edges[at].to == position
      }

      invariant is_pending[position] or every register: Register {
        before.has(register) == is_needed(code[position], live[position], register)
      }

      invariant every at, edge in predecessors.edges {
        is_pending[edge.to]
          or has_flowed(code, live, edge)
          or (edge.to == position and link is some(last) and at <= last)
      }

      earlier = predecessors.edges[index].from
      if live[earlier].add_all(before) and not replace(edit is_pending[earlier], true) {
        pending.push(earlier)
      }

      link = predecessors.edges[index].next
    }
  }

  proof all_reads_are_found(source, id, predecessors, live)
  live
}

inline fn live_before(instruction: Instruction, after: RegisterSet) -> RegisterSet {
  claim every register: Register {
    result.has(register) == is_needed(instruction, after, register)
  }

  var before = surviving(instruction, after)
  instruction.each_read(register => before.add(register))
  before
}

// Returns those of the registers that the instruction doesn't overwrite.
fn surviving(instruction: Instruction, take registers: RegisterSet) -> RegisterSet {
  claim every register: Register {
    result.has(register)
      == (registers.has(register) and not paths.overwrites(instruction, register))
  }

  instruction.each_written(register => registers.remove(register))
  registers
}

// Returns whether some path goes on from each instruction to a `return`.
fn returns_after(source: Script, id: FunctionId, predecessors: Predecessors) -> List<Bool> {
  proved require id < source.functions.size and predecessors.describes(source, id)
  claim only_marks_returning(source, id, result) and marks_all_returning(source, id, result)

  code = source.functions[id].code
  var can_return = List.filled(code.size, false), pending = List<Position>()
  for position, instruction in code {
    invariant every each in 0..position {
      if code[each] is :finish(_) { pending.has(each) }
    }

    if instruction is :finish(_) { pending.push(position) }
  }

  while pending.pop() is some(position) {
    decreases pending.size + can_return.count(is_marked => not is_marked)
    invariant only_marks_returning(source, id, can_return)
    invariant every each in pending { each < code.size and paths.leads_to_return(source, id, each) }

    var link = predecessors.first[position]
    while link is some(index) {
      decreases if link is some(at) { at + 1 } else { 0 }
      invariant only_marks_returning(source, id, can_return)
      invariant if link is some(at) {
        at < predecessors.edges.size and predecessors.edges[at].to == position
      }

      invariant every at, edge in predecessors.edges {
        pending.has(edge.to)
          or has_spread(code, can_return, edge)
          or (edge.to == position and link is some(last) and at <= last)
      }

      earlier = predecessors.edges[index].from
      proof paths.returns_here_or_after(source, id, earlier)
      if not replace(edit can_return[earlier], true) { pending.push(earlier) }
      link = predecessors.edges[index].next
    }
  }

  proof all_returns_are_found(source, id, predecessors, can_return)
  can_return
}

// For each position, a linked list of the reachable instructions that lead straight to it. The
// lists share one allocation.
type Predecessors { first: List<Size?>, edges: List<Edge> }
type Edge { from: Position, to: ProofOnly<Position>, next: Size? }

inline fn Edge.new(from: Position, to: Position, next: Size?) -> Edge {
  Edge { from, to: proof_only(to), next }
}

fn Predecessors.of(source: Script, flow: Flow, id: FunctionId) -> Predecessors {
  proved require source.is_valid() and flow.describes(source) and id < source.functions.size
  claim result.describes(source, id)

  code = source.functions[id].code
  var predecessors = Predecessors { first: List<Size?>.filled(code.size, none), edges: [] }
  for from, instruction in code {
    invariant predecessors.is_linked(code.size) and predecessors.covers(source, id, from)

    if flow.functions[id].is_reached[from] { predecessors.add(flow, from, instruction) }
  }

  predecessors
}

// Adds an edge to each of the instruction's successors.
inline fn Predecessors.add(edit self, flow: Flow, from: Position, instruction: Instruction) {
  spec successors = flow.successors(from, instruction)
  spec size = old @first.size
  spec start = old @edges.size
  proved require @is_linked(size) and from < size and every to in successors { 0 <= to < size }
  proved require if paths.callee_of(instruction) is some(callee) {
    callee < flow.functions.size
  } else {
    true
  }

  claim @is_linked(size)
    and @edges.size == start + successors.size
    and (old @edges).is_prefix_of(@edges)
  claim every i, to in successors {
    @edges[start + i].from == from and @edges[start + i].to == to
  }

  flow.each_successor(from, instruction, to => {
    invariant every i in 0..@edges.size - start {
      @edges[start + i].from == from and @edges[start + i].to == successors[i]
    }

    @edges.push(Edge.new(from, to, @first[to]))
    @first[to] = @edges.size - 1
  })
}

// One bit for each of the 256 registers.
type RegisterSet { words: [u64; 4] = [0; 4] }

spec fn RegisterSet.has(self, register: Register) -> Bool {
  opaque
  has_bit(@words[register / 64], Int(register % 64))
}

// A number that falls whenever a register is added.
spec fn RegisterSet.room(self) -> Int {
  claim result >= 0

  Int(~@words[0]) + Int(~@words[1]) + Int(~@words[2]) + Int(~@words[3])
}

fn bit_of(register: Register) -> u64 { u64(1) << (register % 64) }

fn RegisterSet.add(edit self, register: Register) {
  claim every each: Register { @has(each) == (each == register or (old self).has(each)) }

  @words[register / 64] |= bit_of(register)
}

fn RegisterSet.remove(edit self, register: Register) {
  claim every each: Register { @has(each) == (each != register and (old self).has(each)) }

  @words[register / 64] &= ~bit_of(register)
}

// Returns true if any of them was new.
fn RegisterSet.add_all(edit self, other: RegisterSet) -> Bool {
  claim every each: Register { @has(each) == (other.has(each) or (old self).has(each)) }
  claim if result { @room() < (old self).room() } else { self == old self }

  var added = u64(0)
  for i in 0..4 {
    added |= other.words[i] & ~@words[i]
    @words[i] |= other.words[i]
  }

  added != 0
}

fn RegisterSet.list(self) -> List<Register> {
  claim paths.is_ascending(result) and every each: Register { result.has(each) == @has(each) }

  var registers = List<Register>()
  for i, word in @words {
    invariant every each: Register { registers.has(each) == (each < i * 64 and @has(each)) }

    var rest = word
    while rest != 0 {
      spec next = Int(rest.trailing_zeros())

      invariant paths.is_ascending(registers)
      invariant every bit in 0..64 { has_bit(rest, bit) == (bit >= next and has_bit(word, bit)) }
      invariant every each: Register {
        registers.has(each) == (each < i * 64 + next and @has(each))
      }

      proof lowest_bit_is_cleared(rest)
      prove every each in registers { each < i * 64 + next }
      registers.push(u8(i * 64 + rest.trailing_zeros()))
      rest &= rest - 1
    }
  }

  registers
}
