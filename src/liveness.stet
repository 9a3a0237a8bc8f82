// Finds where a function can be held up, and which registers are live there: those that some path
// goes on to read before it overwrites them. It also finds which ways out are still open there.

part proofs/liveness

import ./flow { Flow }
import ./paths { Steps, code_of }
import ./script {
  FunctionId, Handler, Instruction, Position, Register, Script, Spot, Ways, raised, returned,
}

// A wait, or a call that might wait, with the registers that have to outlast it, in ascending
// order, and whether the function can return afterward. A call saves fewer of them at a wait from
// which there's only one way back to it, and none if there's no way back.
pub data PausePoint { position: Position, saved: List<Register>, can_return: Bool = true }

// All that the pass needs to know of a pause point.
pub data Plan {
  point: PausePoint,
  catching: Catching?,  // It's none unless a raise can come to a `catch` there.
  after_return: Ways,   // The function's ways out, once it has a key or its callee's result.
  after_raise: Ways,
}

// A `catch`, with the registers that have to outlast its instruction if that can end in only one
// way.
pub data Catching { handler: Handler, by_return: List<Register>, by_raise: List<Register> }

// They're exactly the places where the function can be held up, and each saves exactly the values
// that may be read later before being overwritten.
pub spec fn are_pause_points(source: Script, id: Int, points: [PausePoint]) -> Bool {
  positions = paths.pause_positions(source, id)
  points.size == positions.size and every number, point in points {
    point.position == positions[number] and is_exact(source, id, point)
  }
}

pub spec fn is_exact(source: Script, id: Int, point: PausePoint) -> Bool {
  point.saved == paths.to_save(source, id, point.position, :both)
    and point.can_return == paths.returns_after(source, id, point.position)
}

pub spec fn are_plans(source: Script, id: Int, plans: [Plan]) -> Bool {
  positions = paths.pause_positions(source, id)
  plans.size == positions.size and every number, plan in plans {
    plan.point.position == positions[number] and plan.describes(source, id)
  }
}

pub spec fn Plan.describes(self, source: Script, id: Int) -> Bool {
  position = @point.position
  instruction = code_of(source, id).get(position) else return false
  is_exact(source, id, @point)
    and @after_return == paths.ways_after_return(source, id, position)
    and @after_raise == paths.ways_after_raise(source, id, position)
    and if @catching is some(catching) {
      paths.handler_at(source, instruction) == catching.handler
        and catching.by_return == paths.to_save(source, id, position, :by_return)
        and catching.by_raise == paths.to_save(source, id, position, :by_raise)
    } else {
      paths.handler_at(source, instruction) is none
    }
}

pub fn plans(source: Script, flow: Flow, id: FunctionId) -> List<Plan> {
  proved require source.is_valid() and flow.describes(source) and id < source.functions.size
  proved require not source.functions[id].is_resumable()
  claim never panics
  claim are_plans(source, id, result)

  predecessors = Predecessors.of(source, flow, id)
  ahead = Ahead {
    live: live_registers(source, flow, id, predecessors),
    can_return: leading_out(source, flow, id, predecessors, returned),
    can_raise: leading_out(source, flow, id, predecessors, raised),
  }

  var found = List<Plan>()
  for position, instruction in source.functions[id].code {
    invariant found.map(plan => Int(plan.point.position))
      == range_list(0, position).filter(earlier => paths.is_pause_point(source, id, earlier))
    invariant every plan in found { plan.describes(source, id) }

    if flow.functions[id].is_reached[position] and flow.might_wait_at(instruction) {
      found.push(ahead.plan(source, flow, id, position))
    }
  }

  found
}

// By position, what the paths that start with that instruction may go on to do.
type Ahead { live: List<RegisterSet>, can_return: List<Bool>, can_raise: List<Bool> }

inline fn Ahead.ways_from(self, position: Position) -> Ways {
  Ways.of(@can_return[position], @can_raise[position])
}

fn Ahead.plan(self, source: Script, flow: Flow, id: FunctionId, position: Position) -> Plan {
  proved require source.is_valid() and flow.describes(source) and id < source.functions.size
  proved require @describes(source, id) and paths.is_pause_point(source, id, position)
  proved require not source.functions[id].is_resumable()
  claim never panics
  claim result.point.position == position and result.describes(source, id)

  instruction = source.functions[id].code[position]
  prove instruction is :wait(_, _) | :call(_, _, _, _) by {
    prove source.allows(source.functions[id], instruction)
  }

  var by_return = RegisterSet {}, after_return = Ways.neither
  if flow.falls_through(instruction) {
    proof paths.successor_is_reached(source, id, position, position + 1)

    // The answer will overwrite the destination, and a call has already read its arguments.
    by_return = surviving(instruction, @live[position + 1])
    after_return = @ways_from(position + 1)
  }

  prove by_return.is_outlasting(source, id, position, :by_return)
  prove after_return == paths.ways_after_return(source, id, position)

  var both = copy by_return, catching: Catching? = none, after_raise = Ways.by_raise
  if flow.handler_at(instruction) is some(handler) {
    proof paths.successor_is_reached(source, id, position, handler.target)
    by_raise = surviving_catch(handler, @live[handler.target])
    prove by_raise.is_outlasting(source, id, position, :by_raise)
    proof lists_what_to_save(source, id, position, :by_return, by_return)
    proof lists_what_to_save(source, id, position, :by_raise, by_raise)
    catching = Catching { handler, by_return: by_return.list(), by_raise: by_raise.list() }
    _ = both.add_all(by_raise)
    after_raise = @ways_from(handler.target)
  }

  prove after_raise == paths.ways_after_raise(source, id, position)
  proof lists_what_to_save(source, id, position, :both, both)
  can_return = after_return.has_return or after_raise.has_return
  Plan {
    point: PausePoint { position, saved: both.list(), can_return },
    catching,
    after_return,
    after_raise,
  }
}

// Returns the registers that are live just before each instruction. An instruction is looked at
// again only when its set has grown, which can happen at most once for each register.
fn live_registers(
  source: Script,
  flow: Flow,
  id: FunctionId,
  predecessors: Predecessors,
) -> List<RegisterSet> {
  proved require source.is_valid() and flow.describes(source) and id < source.functions.size
  proved require predecessors.describes(source, id)
  claim is_sound(source, id, result) and is_complete(source, id, result)

  code = source.functions[id].code
  is_reached = flow.functions[id].is_reached
  var live = code.map(registers_read)
  prove every position, instruction in code {
    every register: Register {
      if paths.reads(instruction, register) { paths.is_live(source, id, position, register) }
    }
  } by {
    paths.live_is_read_or_outlasts(source, id, position, register)
  }

  // The last instruction comes off first, so code with no backward jumps takes one pass.
  var pending = List<Position>(), is_pending = copy is_reached
  for position, reached in is_reached {
    invariant every each in pending { each < code.size }
    invariant every each in 0..position {
      if is_reached[each] { pending.has(each) }
    }

    if reached { pending.push(position) }
  }

  proof predecessors_are_reached(source, id, predecessors)
  while pending.pop() is some(position) {
    decreases pending.size + live.sum(registers => registers.room())
    invariant is_sound(source, id, live) and is_queue(pending, is_pending, code.size)
    invariant every edge in predecessors.edges {
      is_pending[edge.to] or has_flowed(code, live, edge)
    }

    is_pending[position] = false
    for edge in predecessors.edges_to(position) {
      decreases _rest.most_left()
      invariant is_sound(source, id, live) and is_queue(pending, is_pending, code.size)
      invariant every at, each in predecessors.edges {
        is_pending[each.to] or has_flowed(code, live, each) or _rest.will_visit(at)
      }

      needed = edge.carried(code[edge.from], live[position])
      prove every register: Register {
        if needed.has(register) { paths.is_live(source, id, edge.from, register) }
      } by {
        paths.live_is_read_or_outlasts(source, id, edge.from, register)
      }

      if live[edge.from].add_all(needed) and not replace(edit is_pending[edge.from], true) {
        pending.push(edge.from)
      }
    }
  }

  proof all_reads_are_found(source, id, predecessors, live)
  live
}

fn registers_read(instruction: Instruction) -> RegisterSet {
  claim every register: Register { result.has(register) == paths.reads(instruction, register) }

  var registers = RegisterSet {}
  instruction.each_read(register => registers.add(register))
  registers
}

// Returns those of the registers that keep their values along the edge, which leaves this
// instruction.
inline fn Edge.carried(self, instruction: Instruction, registers: RegisterSet) -> RegisterSet {
  claim every register: Register {
    result.has(register) == (registers.has(register) and @keeps(instruction, register))
  }

  if @is_catch and instruction.handler() is some(handler) {
    surviving_catch(handler, registers)
  } else {
    surviving(instruction, registers)
  }
}

inline fn surviving_catch(handler: Handler, take registers: RegisterSet) -> RegisterSet {
  registers.remove(handler.register)
  registers
}

// Returns those of the registers that the instruction doesn't overwrite.
inline fn surviving(instruction: Instruction, take registers: RegisterSet) -> RegisterSet {
  claim every register: Register {
    result.has(register)
      == (registers.has(register) and not paths.overwrites(instruction, register))
  }

  instruction.each_written(register => registers.remove(register))
  registers
}

// Returns whether some path that starts with each instruction leaves the function by this way out.
fn leading_out(
  source: Script,
  flow: Flow,
  id: FunctionId,
  predecessors: Predecessors,
  way_out: Spot,
) -> List<Bool> {
  proved require source.is_valid() and flow.describes(source) and id < source.functions.size
  proved require predecessors.describes(source, id) and way_out < 0
  claim only_marks_leaving(source, id, way_out, result)
    and marks_all_leaving(source, id, way_out, result)

  code = source.functions[id].code
  var leads_out = List.filled(code.size, false), pending = List<Position>()
  for position, instruction in code {
    invariant only_marks_leaving(source, id, way_out, leads_out)
      and marks_last_steps(source, id, way_out, leads_out, position)
    invariant every each in pending { each < code.size and leads_out[each] }
    invariant every each, is_marked in leads_out { not is_marked or pending.has(each) }

    proof paths.leaves_now_or_later(source, id, position, way_out)
    if flow.leaves_by(instruction, way_out) {
      leads_out[position] = true
      pending.push(position)
    }
  }

  while pending.pop() is some(position) {
    decreases pending.size + leads_out.count(is_marked => not is_marked)
    invariant is_marking(source, id, way_out, leads_out, pending)
    invariant every edge in predecessors.edges {
      pending.has(edge.to) or has_spread(leads_out, edge)
    }

    spec left = pending.size + leads_out.count(is_marked => not is_marked)
    for edge in predecessors.edges_to(position) {
      decreases _rest.most_left()
      invariant pending.size + leads_out.count(is_marked => not is_marked) == left
      invariant is_marking(source, id, way_out, leads_out, pending) and leads_out[position]
      invariant every at, each in predecessors.edges {
        pending.has(each.to) or has_spread(leads_out, each) or _rest.will_visit(at)
      }

      proof paths.leaves_now_or_later(source, id, edge.from, way_out)
      if not replace(edit leads_out[edge.from], true) { pending.push(edge.from) }
    }
  }

  proof all_ways_out_are_found(source, id, predecessors, way_out, leads_out)
  leads_out
}

// For each position, a linked list of the reachable instructions that lead straight to it. The
// lists share one allocation.
type Predecessors { first: List<Size?>, edges: List<Edge> }
type Edge { from: Position, to: ProofOnly<Position>, is_catch: Bool, next: Size? }

fn Predecessors.of(source: Script, flow: Flow, id: FunctionId) -> Predecessors {
  proved require source.is_valid() and flow.describes(source) and id < source.functions.size
  claim result.describes(source, id)

  code = source.functions[id].code
  var predecessors = Predecessors { first: List<Size?>.filled(code.size, none), edges: [] }
  for from, instruction in code {
    invariant predecessors.is_linked(code.size) and predecessors.covers(source, id, from)

    if flow.functions[id].is_reached[from] {
      predecessors.add(flow, from, instruction)
      if flow.handler_at(instruction) is some(handler) {
        predecessors.link(from, handler.target, is_catch: true)
      }
    }
  }

  predecessors
}

// Adds an edge to each of the instruction's successors but its handler.
inline fn Predecessors.add(edit self, flow: Flow, from: Position, instruction: Instruction) {
  spec successors = flow.successors(from, instruction)
  spec size = old @first.size
  spec start = old @edges.size
  proved require @is_linked(size) and from < size and every to in successors { 0 <= to < size }
  proved require if paths.callee_of(instruction) is some(callee) {
    callee < flow.functions.size
  } else {
    true
  }

  claim @is_linked(size)
    and @edges.size == start + successors.size
    and (old @edges).is_prefix_of(@edges)
  claim every i, to in successors {
    @edges[start + i].from == from and @edges[start + i].to == to and not @edges[start + i].is_catch
  }

  flow.each_successor(from, instruction, to => {
    invariant every i in 0..@edges.size - start {
      @edges[start + i].from == from
        and @edges[start + i].to == successors[i]
        and not @edges[start + i].is_catch
    }

    @link(from, to, is_catch: false)
  })
}

inline fn Predecessors.link(edit self, from: Position, to: Position, is_catch: Bool) {
  @edges.push(Edge { from, to: proof_only(to), is_catch, next: @first[to] })
  @first[to] = @edges.size - 1
}

inline fn Predecessors.edges_to(self, position: Position) -> EdgesTo {
  proved require @is_linked(@first.size) and position < @first.size

  EdgesTo { edges: @edges, position: proof_only(position), link: @first[position] }
}

// Goes through the edges that lead to one position.
type EdgesTo { edges: [Edge], position: ProofOnly<Position>, link: Size? }
  claim are_linked(@edges)
  claim if @link is some(at) { at < @edges.size and @edges[at].to == @position }

EdgesTo is Iterator {
  inline fn next(edit self) -> Edge? {
    edge = @edges[try @link]
    @link = edge.next
    edge
  }
}

// One bit for each of the 256 registers.
type RegisterSet { words: [u64; 4] = [0; 4] }

spec fn RegisterSet.has(self, register: Register) -> Bool {
  opaque
  has_bit(@words[register / 64], Int(register % 64))
}

// A number that falls whenever a register is added.
spec fn RegisterSet.room(self) -> Int {
  claim result >= 0

  Int(~@words[0]) + Int(~@words[1]) + Int(~@words[2]) + Int(~@words[3])
}

fn bit_of(register: Register) -> u64 { u64(1) << (register % 64) }

fn RegisterSet.add(edit self, register: Register) {
  claim every each: Register { @has(each) == (each == register or (old self).has(each)) }

  @words[register / 64] |= bit_of(register)
}

fn RegisterSet.remove(edit self, register: Register) {
  claim every each: Register { @has(each) == (each != register and (old self).has(each)) }

  @words[register / 64] &= ~bit_of(register)
}

// Returns true if any of them was new.
fn RegisterSet.add_all(edit self, other: RegisterSet) -> Bool {
  claim every each: Register { @has(each) == (other.has(each) or (old self).has(each)) }
  claim if result { @room() < (old self).room() } else { self == old self }

  var added = u64(0)
  for i in 0..4 {
    added |= other.words[i] & ~@words[i]
    @words[i] |= other.words[i]
  }

  added != 0
}

fn RegisterSet.list(self) -> List<Register> {
  claim paths.is_ascending(result) and every each: Register { result.has(each) == @has(each) }

  var registers = List<Register>()
  for i, word in @words {
    invariant every each: Register { registers.has(each) == (each < i * 64 and @has(each)) }

    var rest = word
    while rest != 0 {
      spec next = Int(rest.trailing_zeros())

      invariant paths.is_ascending(registers)
      invariant every bit in 0..64 { has_bit(rest, bit) == (bit >= next and has_bit(word, bit)) }
      invariant every each: Register {
        registers.has(each) == (each < i * 64 + next and @has(each))
      }

      proof lowest_bit_is_cleared(rest)
      prove every each in registers { each < i * 64 + next }
      registers.push(u8(i * 64 + rest.trailing_zeros()))
      rest &= rest - 1
    }
  }

  registers
}
