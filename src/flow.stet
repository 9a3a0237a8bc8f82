// Works out which instructions can run, and from that which functions can return and which might
// wait. It takes time in proportion to the script's size, and doesn't recurse, since a chain of
// calls can be as long as the script.

import ./script { FunctionId, Instruction, Position, Script }

pub data FunctionFlow {
  is_reached: List<Bool>,  // By position, from either of its entries.
  can_return: Bool = false,
  might_wait: Bool = false,
}

// By FunctionId.
pub data Flow { functions: List<FunctionFlow> }

type Place { function: FunctionId, position: Position }

// The script has to be valid.
pub fn analyze(source: Script) -> Flow {
  var flow = Flow {
    functions: source.functions.map(function => FunctionFlow {
      is_reached: List.filled(function.code.size, false),
    }),
  }

  // For each function, the calls of it that have been reached.
  var calls = List.filled(source.functions.size, List<Place>())
  var pending = List.filled_by(source.functions.size, function => Place { function, position: 0 })
  for id, function in source.functions {
    if function.resume_entry() is some(position) { pending.push(Place { function: id, position }) }
  }

  while pending.pop() is some(Place { function, position }) {
    if replace(edit flow.functions[function].is_reached[position], true) { continue }
    instruction = source.functions[function].code[position]
    if instruction.callee() is some(callee) { calls[callee].push(Place { function, position }) }
    if instruction is :wait(_) { flow.functions[function].might_wait = true }

    // What follows a call was held back until the callee was known to return.
    if instruction is :finish(_) and not replace(edit flow.functions[function].can_return, true) {
      for call in calls[function] { pending.push(Place { ..call, position: call.position + 1 }) }
    }

    flow.each_successor(position, instruction, next => pending.push(Place {
      function,
      position: next,
    }))
  }

  flow.spread_waiting(calls)
  flow
}

// Marks the callers of each function that might wait, and their callers in turn.
fn Flow.spread_waiting(edit self, calls: [List<Place>]) {
  var pending = List<FunctionId>()
  for id, function in @functions {
    if function.might_wait { pending.push(id) }
  }

  while pending.pop() is some(callee) {
    for call in calls[callee] {
      if not replace(edit @functions[call.function].might_wait, true) {
        pending.push(call.function)
      }
    }
  }
}

// Visits each position that can run straight after this instruction, in the same function.
pub inline fn Flow.each_successor(
  self,
  position: Position,
  instruction: Instruction,
  visit: fn(Position),
) {
  instruction.each_target(visit)
  if instruction.callee() is some(callee) and not @functions[callee].can_return { return }
  if instruction.falls_through() { visit(position + 1) }
}

// Whether a function can be held up at this instruction: it's a wait, or a call that might wait.
pub fn Flow.might_wait_at(self, instruction: Instruction) -> Bool {
  instruction is :wait(_)
    or (instruction.callee() is some(callee) and @functions[callee].might_wait)
}
