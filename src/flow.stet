// Works out which instructions can run, and from that which functions can return and which might
// wait. It takes time in proportion to the script's size, and doesn't recurse, since a chain of
// calls can be as long as the script.

part proofs/flow

import ./paths { Steps, callee_of, code_of }
import ./script { FunctionId, Instruction, Position, Script }

pub data FunctionFlow {
  is_reached: List<Bool>,  // By position, from either of its entries.
  can_return: Bool = false,
  might_wait: Bool = false,
}

// By FunctionId.
pub data Flow { functions: List<FunctionFlow> }

type Place { function: FunctionId, position: Position }

// It marks exactly what paths.stet defines, and nothing is missed or added.
pub spec fn Flow.describes(self, source: Script) -> Bool {
  @fits(source) and every id, function in @functions {
    function.can_return == paths.can_return(source, id)
      and function.might_wait == paths.might_wait(source, id)
      and every position, is_reached in function.is_reached {
        is_reached == paths.is_reached(source, id, position)
      }
  }
}

pub spec fn Flow.fits(self, source: Script) -> Bool {
  @functions.size == source.functions.size and every id, function in @functions {
    function.is_reached.size == source.functions[id].code.size
  }
}

pub fn analyze(source: Script) -> Flow {
  proved require source.is_valid()
  claim never panics
  claim result.describes(source)

  var flow = Flow {
    functions: source.functions.map(function => FunctionFlow {
      is_reached: List.filled(function.code.size, false),
    }),
  }

  // For each function, the calls of it that have been reached.
  var calls = List.filled(source.functions.size, List<Place>())
  var pending = List.filled_by(source.functions.size, function => Place { function, position: 0 })
  for id, function in source.functions {
    invariant every place in pending {
      paths.is_entry(code_of(source, place.function), place.position)
    }

    invariant every each in 0..source.functions.size {
      every position in 0..source.functions[each].code.size {
        if position == 0 or (each < id and paths.is_entry(code_of(source, each), position)) {
          has_place(pending, each, position)
        }
      }
    }

    if function.resume_entry() is some(position) { pending.push(Place { function: id, position }) }
  }

  prove every place in pending { is_reachable(source, place) } by {
    paths.entry_is_reached(source, place.function, place.position)
  }

  while pending.pop() is some(Place { function, position }) {
    decreases (
      flow.functions.sum(each => each.is_reached.count(is_reached => not is_reached)),
      pending.size,
    )
    invariant flow.is_sound(source, calls) and flow.notes_instructions(source)
    invariant every place in pending { is_reachable(source, place) }
    invariant flow.is_closed_but_for(source, pending)

    prove every next in 0..source.functions[function].code.size {
      if paths.leads_to(source, source.functions[function].code[position], position, next) {
        paths.is_reached(source, function, next)
      }
    } by {
      paths.successor_is_reached(source, function, position, next)
    }

    if replace(edit flow.functions[function].is_reached[position], true) { continue }
    instruction = source.functions[function].code[position]
    if instruction.callee() is some(callee) { calls[callee].push(Place { function, position }) }
    if instruction is :wait(_, _) {
      proof paths.holding_up_waits(source, function, position)
      flow.functions[function].might_wait = true
    }

    // What follows a call was held back until the callee was known to return.
    if instruction is :finish(_) and not replace(edit flow.functions[function].can_return, true) {
      prove paths.can_return(source, function)
      spec earlier = pending
      for done, call in calls[function] {
        invariant every place in pending { is_reachable(source, place) }
        invariant every place in earlier { has_place(pending, place.function, place.position) }
        invariant every i in 0..done {
          has_place(pending, calls[function][i].function, calls[function][i].position + 1)
        }

        proof paths.successor_is_reached(source, call.function, call.position, call.position + 1)
        pending.push(Place { ..call, position: call.position + 1 })
      }
    }

    flow.add_successors(edit pending, Place { function, position }, instruction)
  }

  proof all_is_reached(source, flow)
  flow.spread_waiting(calls, proof_only(source))
  proof all_waiting_is_found(source, flow)
  flow
}

inline fn Flow.add_successors(
  self,
  edit pending: List<Place>,
  from: Place,
  instruction: Instruction,
) {
  proved require from.position < Size.largest()
    and if callee_of(instruction) is some(callee) { callee < @functions.size } else { true }
  claim pending.size == old pending.size + @successors(from.position, instruction).size
  claim (old pending).is_prefix_of(pending)
  claim every i, next in @successors(from.position, instruction) {
    pending[old pending.size + i].function == from.function
      and pending[old pending.size + i].position == next
  }

  @each_successor(from.position, instruction, position => pending.push(Place { ..from, position }))
}

// Marks the callers of each function that might wait, and their callers in turn.
fn Flow.spread_waiting(edit self, calls: [List<Place>], source: ProofOnly<Script>) {
  proved require @is_sound(source, calls)
  claim @is_sound(source, calls) and @only_adds_waiting(old self)
  claim @has_spread(calls, [])

  var pending = List<FunctionId>()
  for id, function in @functions {
    invariant every each in pending { each < @functions.size and @functions[each].might_wait }
    invariant every each in 0..id {
      if @functions[each].might_wait { pending.has(each) }
    }

    if function.might_wait { pending.push(id) }
  }

  while pending.pop() is some(callee) {
    decreases pending.size + @functions.count(each => not each.might_wait)
    invariant @is_sound(source, calls) and @only_adds_waiting(old self)
    invariant every each in pending { each < @functions.size and @functions[each].might_wait }
    invariant @has_spread(calls, pending)

    spec left = pending.size + @functions.count(each => not each.might_wait)
    for done, call in calls[callee] {
      invariant pending.size + @functions.count(each => not each.might_wait) == left
      invariant @is_sound(source, calls) and @only_adds_waiting(old self)
      invariant @functions[callee].might_wait
      invariant every each in 0..calls.size {
        every i, other in calls[each] {
          if @functions[each].might_wait
              and not pending.has(each)
              and (each != callee or i < done) {
            @functions[other.function].might_wait
          }
        }
      }

      proof paths.holding_up_waits(source, call.function, call.position)
      if not replace(edit @functions[call.function].might_wait, true) {
        pending.push(call.function)
      }
    }
  }
}

// Visits each position that can run straight after this instruction, in the same function.
pub inline fn Flow.each_successor(
  self,
  position: Position,
  instruction: Instruction,
  visit: fn(Position),
) {
  instruction.each_target(visit)
  if instruction.callee() is some(callee) and not @functions[callee].can_return { return }
  if instruction.falls_through() { visit(position + 1) }
}

// Whether a function can be held up at this instruction: it's a wait, or a call that might wait.
pub fn Flow.might_wait_at(self, instruction: Instruction) -> Bool {
  instruction is :wait(_, _)
    or (instruction.callee() is some(callee) and @functions[callee].might_wait)
}
