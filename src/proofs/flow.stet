// The analysis marks only what has a path, and it stops only when no rule would mark more.

part of flow

spec fn has_place(places: [Place], id: Int, spot: Int) -> Bool {
  any place in places { place.function == id and place.spot == spot }
}

spec fn is_reachable(source: Script, place: Place) -> Bool {
  place.function < source.functions.size
    and place.spot < code_of(source, place.function).size
    and paths.is_reached(source, place.function, place.spot)
}

// The place is a call that's reached, and its callee has this way out.
spec fn comes_back(source: Script, call: Place, way_out: Int) -> Bool {
  is_reachable(source, call)
    and call.spot >= 0
    and callee_of(code_of(source, call.function)[call.spot]) is some(callee)
    and paths.is_reached(source, callee, way_out)
}

spec fn way_back(source: Script, call: Place, way_out: Int) -> Int {
  if way_out == returned { return call.spot + 1 }
  instruction = code_of(source, call.function).get(call.spot) else return raised
  if paths.catch_of(instruction) is some(handler) { handler.target } else { raised }
}

pub spec fn Flow.knows_callee(self, instruction: Instruction) -> Bool {
  if callee_of(instruction) is some(callee) { callee < @functions.size } else { true }
}

spec fn FunctionFlow.unmarked(self) -> Int {
  claim result >= 0

  @is_reached.count(is_reached => not is_reached) + Int(not @can_return) + Int(not @can_raise)
}

spec fn Flow.has_reached(self, id: Int, spot: Int) -> Bool {
  if not (0 <= id < @functions.size) { return false }
  if spot == returned { return @functions[id].can_return }
  if spot == raised { return @functions[id].can_raise }
  0 <= spot < @functions[id].is_reached.size and @functions[id].is_reached[spot]
}

// Nothing is marked or listed without a path.
spec fn Flow.is_sound(self, source: Script, calls: [List<Place>]) -> Bool {
  @fits(source) and @lists_calls(source, calls) and every id, function in @functions {
    (if function.can_return { paths.can_return(source, id) })
      and (if function.can_raise { paths.can_raise(source, id) })
      and (if function.might_wait { paths.might_wait(source, id) })
      and every position, is_reached in function.is_reached {
        if is_reached { paths.is_reached(source, id, position) }
      }
  }
}

// Each `wait` that has been reached is marked on its function.
spec fn Flow.notes_waits(self, source: Script) -> Bool {
  every id, function in @functions {
    every position, instruction in code_of(source, id) {
      if @has_reached(id, position) { function.might_wait or instruction is not :wait(_, _) }
    }
  }
}

// `calls` has exactly the calls that have been reached, each under its callee.
spec fn Flow.lists_calls(self, source: Script, calls: [List<Place>]) -> Bool {
  calls.size == source.functions.size
    and (every callee, places in calls {
      every call in places {
        @has_reached(call.function, call.spot)
          and 0 <= call.spot < code_of(source, call.function).size
          and callee_of(code_of(source, call.function)[call.spot]) == callee
      }
    })
    and every id in 0..source.functions.size {
      every position, instruction in code_of(source, id) {
        if @has_reached(id, position) and callee_of(instruction) is some(callee) {
          0 <= callee < calls.size and has_place(calls[callee], id, position)
        }
      }
    }
}

spec fn Flow.lets_past(self, instruction: Instruction) -> Bool {
  paths.goes_on(instruction)
    and if callee_of(instruction) is some(callee) { @has_reached(callee, returned) } else { true }
}

// As `paths.leads_to`, but by the ways out that have been marked so far.
spec fn Flow.leads_to(self, instruction: Instruction, from: Int, to: Int) -> Bool {
  callee = callee_of(instruction) else -1
  paths.passes_to(instruction, from, to, @has_reached(callee, returned))
    or paths.raises_to(instruction, to, @has_reached(callee, raised))
}

// Each entry, and whatever follows a marked instruction, is marked or pending.
spec fn Flow.is_closed_but_for(self, source: Script, pending: [Place]) -> Bool {
  every id in 0..source.functions.size {
    code = code_of(source, id)
    every to in raised..code.size {
      if not @has_reached(id, to) and not has_place(pending, id, to) {
        not paths.is_entry(code, to) and every from, instruction in code {
          not (@has_reached(id, from) and @leads_to(instruction, from, to))
        }
      }
    }
  }
}

proof fn short_paths_are_marked(source: Script, flow: Flow, steps: Int) {
  require flow.fits(source), flow.is_closed_but_for(source, [])
  decreases steps
  claim every id in 0..source.functions.size {
    every spot in raised..code_of(source, id).size {
      if paths.is_reached_within(source, id, spot, steps) { flow.has_reached(id, spot) }
    }
  }

  if steps > 0 { short_paths_are_marked(source, flow, steps - 1) }
}

proof fn all_is_reached(source: Script, flow: Flow) {
  require flow.fits(source), flow.is_closed_but_for(source, [])
  claim every id in 0..source.functions.size {
    every spot in raised..code_of(source, id).size {
      if paths.is_reached(source, id, spot) { flow.has_reached(id, spot) }
    }
  } by {
    prove every steps: Steps {
      if paths.is_reached_within(source, id, spot, steps.count) { flow.has_reached(id, spot) }
    } by {
      short_paths_are_marked(source, flow, steps.count)
    }
  }
}

spec fn Flow.only_adds_waiting(self, before: Flow) -> Bool {
  @functions.size == before.functions.size and every id, function in @functions {
    function.is_reached == before.functions[id].is_reached
      and function.can_return == before.functions[id].can_return
      and function.can_raise == before.functions[id].can_raise
      and (function.might_wait or not before.functions[id].might_wait)
  }
}

// The callers of each function that's marked as waiting are marked too, unless it's pending.
spec fn Flow.has_spread(self, calls: [List<Place>], pending: [FunctionId]) -> Bool {
  calls.size == @functions.size and every callee, places in calls {
    if @functions[callee].might_wait and not pending.has(callee) {
      every call in places {
        call.function < @functions.size and @functions[call.function].might_wait
      }
    }
  }
}

spec fn Flow.marks_waiting_callers(self, source: Script) -> Bool {
  every id, function in @functions {
    every position, instruction in code_of(source, id) {
      if paths.is_reached(source, id, position) and not function.might_wait {
        instruction is not :wait(_, _)
          and not (callee_of(instruction) is some(callee)
            and 0 <= callee < @functions.size
            and @functions[callee].might_wait)
      }
    }
  }
}

proof fn short_chains_are_marked(source: Script, flow: Flow, calls: Int) {
  require flow.fits(source), flow.marks_waiting_callers(source)
  decreases calls
  claim every id, function in flow.functions {
    if paths.waits_within(source, id, calls) { function.might_wait }
  }

  if calls > 0 { short_chains_are_marked(source, flow, calls - 1) }
}

proof fn all_waiting_is_found(source: Script, flow: Flow) {
  require flow.fits(source), flow.marks_waiting_callers(source)
  claim every id, function in flow.functions {
    if paths.might_wait(source, id) { function.might_wait }
  } by {
    prove every calls: Steps {
      if paths.waits_within(source, id, calls.count) { function.might_wait }
    } by {
      short_chains_are_marked(source, flow, calls.count)
    }
  }
}

pub spec fn Flow.successors(self, position: Int, instruction: Instruction) -> [Int] {
  targets: [Int] = match instruction {
    :jump(target) | :jump_if(_, target) => [target]
    :start(_, _, _, target, _) | :resume(_, _, target, _) => [target]
    :dispatch(all) => all
    else => []
  }

  if @lets_past(instruction) { targets + [position + 1] } else { targets }
}
