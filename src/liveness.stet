// Finds where a function can be held up, and which registers are live there: those that some path
// goes on to read before it overwrites them.

import ./flow { Flow }
import ./script { Function, FunctionId, Instruction, Position, Register }

// A wait, or a call that might wait, with the registers that have to outlast it, in ascending
// order.
pub data PausePoint { position: Position, saved: List<Register> }

// Returns the pause points that can be reached, in the order of the code.
pub fn pause_points(flow: Flow, id: FunctionId, function: Function) -> List<PausePoint> {
  is_reached = flow.functions[id].is_reached
  live = live_after(flow, function.code, is_reached)
  var points = List<PausePoint>()
  for position, instruction in function.code {
    if is_reached[position] and flow.might_wait_at(instruction) {
      // The answer will overwrite the destination, and a call has already read its arguments.
      points.push(PausePoint { position, saved: surviving(instruction, live[position]).list() })
    }
  }

  points
}

// Returns the registers that are live just after each instruction. An instruction is looked at
// again only when its set has grown, which can happen at most once for each register.
fn live_after(flow: Flow, code: [Instruction], is_reached: [Bool]) -> List<RegisterSet> {
  predecessors = Predecessors.of(flow, code, is_reached)
  var live = List.filled(code.size, RegisterSet {})

  // The last instruction comes off first, so code with no backward jumps takes one pass.
  var pending = List<Position>(), is_pending = copy is_reached
  for position, reached in is_reached {
    if reached { pending.push(position) }
  }

  while pending.pop() is some(position) {
    is_pending[position] = false
    var before = surviving(code[position], live[position])
    code[position].each_read(register => before.add(register))
    predecessors.each(position, earlier => {
      if live[earlier].add_all(before) and not replace(edit is_pending[earlier], true) {
        pending.push(earlier)
      }
    })
  }

  live
}

// Returns those of the registers that the instruction doesn't overwrite.
fn surviving(instruction: Instruction, take registers: RegisterSet) -> RegisterSet {
  instruction.each_written(register => registers.remove(register))
  registers
}

// For each position, a linked list of the reachable instructions that lead straight to it. The
// lists share one allocation.
type Predecessors { first: List<Size?>, edges: List<Edge> }
type Edge { from: Position, next: Size? }

fn Predecessors.of(flow: Flow, code: [Instruction], is_reached: [Bool]) -> Predecessors {
  var first = List<Size?>.filled(code.size, none), edges = List<Edge>()
  for from, instruction in code {
    if not is_reached[from] { continue }
    flow.each_successor(from, instruction, to => {
      edges.push(Edge { from, next: first[to] })
      first[to] = edges.size - 1
    })
  }

  Predecessors { first, edges }
}

inline fn Predecessors.each(self, position: Position, visit: fn(Position)) {
  var link = @first[position]
  while link is some(index) {
    visit(@edges[index].from)
    link = @edges[index].next
  }
}

// One bit for each of the 256 registers.
type RegisterSet { words: [u64; 4] = [0; 4] }

fn bit_of(register: Register) -> u64 { u64(1) << (register % 64) }

fn RegisterSet.add(edit self, register: Register) { @words[register / 64] |= bit_of(register) }

fn RegisterSet.remove(edit self, register: Register) { @words[register / 64] &= ~bit_of(register) }

// Returns true if any of them was new.
fn RegisterSet.add_all(edit self, other: RegisterSet) -> Bool {
  var added = u64(0)
  for i in 0..4 {
    added |= other.words[i] & ~@words[i]
    @words[i] |= other.words[i]
  }

  added != 0
}

fn RegisterSet.list(self) -> List<Register> {
  var registers = List<Register>()
  for i, word in @words {
    var rest = word
    while rest != 0 {
      registers.push(u8(i * 64 + rest.trailing_zeros()))
      rest &= rest - 1
    }
  }

  registers
}
