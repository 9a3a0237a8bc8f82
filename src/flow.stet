// Works out which instructions can run, and from that which functions can return, which can raise
// and which might wait. It takes time in proportion to the script's size, and doesn't recurse,
// since a chain of calls can be as long as the script.

part proofs/flow

import ./paths { Steps, callee_of, code_of }
import ./script { FunctionId, Instruction, Handler, Position, Script, Spot, raised, returned }

pub data FunctionFlow {
  is_reached: List<Bool>,  // By position, from either of its entries.
  can_return: Bool = false,
  can_raise: Bool = false,
  might_wait: Bool = false,
}

// By FunctionId.
pub data Flow { functions: List<FunctionFlow> }

type Place { function: FunctionId, spot: Spot }

// It marks exactly what paths.stet defines, and nothing is missed or added.
pub spec fn Flow.describes(self, source: Script) -> Bool {
  @fits(source) and every id, function in @functions {
    function.can_return == paths.can_return(source, id)
      and function.can_raise == paths.can_raise(source, id)
      and function.might_wait == paths.might_wait(source, id)
      and every position, is_reached in function.is_reached {
        is_reached == paths.is_reached(source, id, position)
      }
  }
}

pub spec fn Flow.fits(self, source: Script) -> Bool {
  @functions.size == source.functions.size and every id, function in @functions {
    function.is_reached.size == source.functions[id].code.size
  }
}

pub fn analyze(source: Script) -> Flow {
  proved require source.is_valid()
  claim never panics
  claim result.describes(source)

  var flow = Flow {
    functions: source.functions.map(function => FunctionFlow {
      is_reached: List.filled(function.code.size, false),
    }),
  }

  // For each function, the calls of it that have been reached.
  var calls = List.filled(source.functions.size, List<Place>())
  var pending = List.filled_by(source.functions.size, function => Place { function, spot: 0 })
  for id, function in source.functions {
    invariant every place in pending { paths.is_entry(code_of(source, place.function), place.spot) }

    invariant every each in 0..source.functions.size {
      every position in 0..source.functions[each].code.size {
        if position == 0 or (each < id and paths.is_entry(code_of(source, each), position)) {
          has_place(pending, each, position)
        }
      }
    }

    if function.resume_entry() is some(spot) { pending.push(Place { function: id, spot }) }
  }

  prove every place in pending { is_reachable(source, place) } by {
    paths.entry_is_reached(source, place.function, place.spot)
  }

  while pending.pop() is some(Place { function, spot }) {
    decreases (flow.functions.sum(each => each.unmarked()), pending.size)
    invariant flow.is_sound(source, calls) and flow.notes_waits(source)
    invariant every place in pending { is_reachable(source, place) }
    invariant flow.is_closed_but_for(source, pending)

    if not flow.functions[function].mark(spot) { continue }
    if spot >= 0 {
      prove every next in raised..source.functions[function].code.size {
        if paths.leads_to(source, source.functions[function].code[spot], spot, next) {
          paths.is_reached(source, function, next)
        }
      } by {
        paths.successor_is_reached(source, function, spot, next)
      }

      instruction = source.functions[function].code[spot]
      if instruction.callee() is some(callee) { calls[callee].push(Place { function, spot }) }
      if instruction is :wait(_, _) {
        proof paths.holding_up_waits(source, function, spot)
        flow.functions[function].might_wait = true
      }

      flow.add_successors(edit pending, Place { function, spot }, instruction)
    } else {
      add_ways_back(source, edit pending, calls[function], spot)
    }
  }

  proof all_is_reached(source, flow)
  flow.spread_waiting(calls, proof_only(source))
  proof all_waiting_is_found(source, flow)
  flow
}

// Returns true if the spot wasn't marked already.
inline fn FunctionFlow.mark(edit self, spot: Spot) -> Bool {
  if spot == returned { return not replace(edit @can_return, true) }
  if spot == raised { return not replace(edit @can_raise, true) }
  not replace(edit @is_reached[spot], true)
}

inline fn Flow.add_successors(
  self,
  edit pending: List<Place>,
  from: Place,
  instruction: Instruction,
) {
  proved require 0 <= from.spot < Size.largest() and @knows_callee(instruction)
  claim (old pending).is_prefix_of(pending)
  claim every i in old pending.size..pending.size {
    pending[i].function == from.function and @leads_to(instruction, from.spot, pending[i].spot)
  }

  claim every to: Spot {
    if @leads_to(instruction, from.spot, to) { has_place(pending, from.function, to) }
  }

  @add_next(edit pending, from, instruction)
  if instruction is :finish(_) { pending.push(Place { ..from, spot: returned }) }
  if @may_raise_at(instruction) {
    pending.push(Place { ..from, spot: instruction.raise_target() })
  }
}

inline fn Flow.add_next(self, edit pending: List<Place>, from: Place, instruction: Instruction) {
  proved require 0 <= from.spot < Size.largest() and @knows_callee(instruction)
  claim pending.size == old pending.size + @successors(from.spot, instruction).size
  claim (old pending).is_prefix_of(pending)
  claim every i, next in @successors(from.spot, instruction) {
    pending[old pending.size + i].function == from.function
      and pending[old pending.size + i].spot == next
  }

  @each_successor(from.spot, instruction, spot => pending.push(Place { ..from, spot }))
}

// What follows these calls was held back until their callee was known to have this way out.
fn add_ways_back(source: Script, edit pending: List<Place>, calls: [Place], way_out: Spot) {
  proved require source.is_valid()
    and way_out < 0
    and every call in calls { comes_back(source, call, way_out) }
  proved require every place in pending { is_reachable(source, place) }
  claim never panics
  claim (old pending).is_prefix_of(pending)
    and every place in pending { is_reachable(source, place) }
  claim every call in calls {
    has_place(pending, call.function, way_back(source, call, way_out))
  }

  for call in calls {
    instruction = source.functions[call.function].code[call.spot]
    spot = if way_out == returned { call.spot + 1 } else { instruction.raise_target() }
    proof paths.successor_is_reached(source, call.function, call.spot, spot)
    pending.push(Place { ..call, spot })
  }
}

// Marks the callers of each function that might wait, and their callers in turn.
fn Flow.spread_waiting(edit self, calls: [List<Place>], source: ProofOnly<Script>) {
  proved require @is_sound(source, calls)
  claim @is_sound(source, calls) and @only_adds_waiting(old self)
  claim @has_spread(calls, [])

  var pending = List<FunctionId>()
  for id, function in @functions {
    invariant every each in pending { each < @functions.size and @functions[each].might_wait }
    invariant every each in 0..id {
      if @functions[each].might_wait { pending.has(each) }
    }

    if function.might_wait { pending.push(id) }
  }

  while pending.pop() is some(callee) {
    decreases pending.size + @functions.count(each => not each.might_wait)
    invariant @is_sound(source, calls) and @only_adds_waiting(old self)
    invariant every each in pending { each < @functions.size and @functions[each].might_wait }
    invariant @has_spread(calls, pending)

    spec left = pending.size + @functions.count(each => not each.might_wait)
    for done, call in calls[callee] {
      invariant pending.size + @functions.count(each => not each.might_wait) == left
      invariant @is_sound(source, calls) and @only_adds_waiting(old self)
      invariant @functions[callee].might_wait
      invariant every each in 0..calls.size {
        every i, other in calls[each] {
          if @functions[each].might_wait
              and not pending.has(each)
              and (each != callee or i < done) {
            @functions[other.function].might_wait
          }
        }
      }

      proof paths.holding_up_waits(source, call.function, call.spot)
      if not replace(edit @functions[call.function].might_wait, true) {
        pending.push(call.function)
      }
    }
  }
}

// Visits each position that can run straight after this instruction, with nothing raised.
pub inline fn Flow.each_successor(
  self,
  position: Position,
  instruction: Instruction,
  visit: fn(Position),
) {
  instruction.each_target(visit)
  if @falls_through(instruction) { visit(position + 1) }
}

// Whether some path goes on from this instruction to the next, with nothing raised.
pub inline fn Flow.falls_through(self, instruction: Instruction) -> Bool {
  if instruction.callee() is some(callee) and not @functions[callee].can_return { return false }
  instruction.falls_through()
}

// Whether the instruction itself may leave its function by `returned` or by `raised`.
pub inline fn Flow.leaves_by(self, instruction: Instruction, way_out: Spot) -> Bool {
  if way_out == returned { return instruction is :finish(_) }
  @may_raise_at(instruction) and instruction.handler() is none
}

pub fn Flow.may_raise_at(self, instruction: Instruction) -> Bool {
  match instruction {
    :wait(_, _) | :receive(_, _) | :raise(_) | :resume(_, _, _, some(_)) => true
    :compute(operator, _, _, _) => operator is not :equal | :less
    else => instruction.callee() is some(callee) and @functions[callee].can_raise
  }
}

// Returns the instruction's `catch`, unless no raise can come to it.
pub fn Flow.handler_at(self, instruction: Instruction) -> Handler? {
  if @may_raise_at(instruction) { instruction.handler() } else { none }
}

// Whether a function can be held up at this instruction: it's a wait, or a call that might wait.
pub fn Flow.might_wait_at(self, instruction: Instruction) -> Bool {
  instruction is :wait(_, _)
    or (instruction.callee() is some(callee) and @functions[callee].might_wait)
}
