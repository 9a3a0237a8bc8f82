// A rewritten script keeps pace with the blocking one. `source` is the blocking script and `stack`
// is where it has got to, while `target` is the rewritten script and `state` is where that is.
//
// They differ in registers that won't be read again, and in that the rewritten script has stubs to
// go through while the blocking one stands still. So it's always running, pausing or resuming.

import ./dropping
import ./pausing { State, items_of, restored }
import ../blocking { Frame, Stack, Word }
import ../pass { has_stubs, is_rewriting_of, is_split, saves, stubs_start, way_back }
import ../paths { code_of, is_pause_point, to_save }
import ../record { Item }
import ../script { Register, Script }

// ## How the two are related

// The positions of the stubs of the pause point that a blocking frame is at.
spec fn out_of(source: Script, frame: Frame) -> Int {
  stubs_start(source, frame.function, frame.point(source))
}

spec fn back_of(source: Script, frame: Frame) -> Int {
  way_back(source, frame.function, frame.point(source))
}

// Its `receive` or its `resume`.
spec fn ending_of(source: Script, frame: Frame) -> Int {
  back_of(source, frame) + saves(source, frame.function, frame.point(source))
}

spec fn keeps_values(source: Script, rewritten: Frame, frame: Frame) -> Bool {
  every register: Register {
    if paths.outlasts(source, frame.function, frame.position, register, :both) {
      rewritten.get(register) == frame.get(register)
    }
  }
}

spec fn has_live_values(source: Script, rewritten: Frame, frame: Frame) -> Bool {
  every register: Register {
    if paths.is_live(source, frame.function, frame.position, register) {
      rewritten.get(register) == frame.get(register)
    }
  }
}

spec fn is_same_call(source: Script, rewritten: Frame, frame: Frame) -> Bool {
  rewritten.function == frame.function
    and keeps_values(source, rewritten, frame)
    and (rewritten.position == frame.position
      or (frame.can_pause(source) and rewritten.position == ending_of(source, frame)))
}

// The rewritten script is in the outermost of the blocking one's calls, and perhaps in all of them.
spec fn has_same_calls(source: Script, state: State, stack: Stack) -> Bool {
  stack.is_reached(source)
    and state.stack.outer.size <= stack.outer.size
    and state.stack.top.function == stack.frame(state.stack.outer.size).function
    and every i, rewritten in state.stack.outer { is_same_call(source, rewritten, stack.outer[i]) }
}

pub spec fn is_running(source: Script, target: Script, state: State, stack: Stack) -> Bool {
  top = state.stack.top
  state.key is none
    and state.written.size == 0
    and state.stack.outer.size == stack.outer.size
    and has_same_calls(source, state, stack)
    and has_live_values(source, top, stack.top)
    and (top.position == stack.top.position
      or (top.instruction(target) is :jump(next) and next == stack.top.position))
}

pub spec fn is_pausing(source: Script, state: State, stack: Stack) -> Bool {
  (top, depth) = (state.stack.top, state.stack.outer.size)
  frame = stack.frame(depth)
  inner = stack.items_from(source, depth + 1)
  state.key is none
    and has_same_calls(source, state, stack)
    and stack.top.instruction(source) is :wait(_, _)
    and (every i in depth..stack.outer.size + 1 { stack.frame(i).can_pause(source) })
    and stack.first_needed(source, stack.outer.size) == stack.first_needed(source, depth)
    and if top.position == back_of(source, frame) - 1 {
      state.written == frame.live_items(source) + inner
    } else {
      top.position == out_of(source, frame)
        and keeps_values(source, top, frame)
        and state.written == inner
    }
}

// The items are those of the calls that are needed at this wait, the outermost of which is `id`'s.
pub spec fn has_paused(source: Script, stack: Stack, id: Int, items: [Item]) -> Bool {
  needed = stack.needed(source)
  needed.is_waiting(source)
    and needed.frame(0).function == id
    and items == needed.items_from(source, 0)
}

pub spec fn is_resuming(source: Script, target: Script, state: State, stack: Stack) -> Bool {
  (top, depth) = (state.stack.top, state.stack.outer.size)
  frame = stack.frame(depth)
  inner = stack.items_from(source, depth + 1)
  state.key is not none
    and state.written.size == 0
    and has_same_calls(source, state, stack)
    and stack.is_waiting(source)
    and if top.position == ending_of(source, frame) {
      keeps_values(source, top, frame) and state.unread == inner
    } else if top.position == back_of(source, frame) {
      state.unread == frame.live_items(source) + inner
    } else {
      top.position == code_of(target, top.function).size - 1
        and state.unread == stack.items_from(source, depth)
    }
}

// ## What the pass has put at a frame's position

spec fn has_stubs_for(source: Script, target: Script, frame: Frame) -> Bool {
  (id, number) = (frame.function, frame.point(source))
  code = code_of(target, id)
  paths.might_wait(source, id)
    and paths.pause_positions(source, id).get(number) == frame.position
    and has_stubs(source, id, number, code)
    and ending_of(source, frame) + 2 < code.size
    and code[code.size - 1] is :dispatch(ways_back)
    and ways_back.size == frame.point_count(source)
    and pausing.point_count(target, id) == ways_back.size
    and ways_back.get(number) is some(back)
    and back == back_of(source, frame)
}

pub proof fn code_at(source: Script, target: Script, frame: Frame) {
  spec id = frame.function

  require is_rewriting_of(source, target), frame.is_reached(source)

  claim target.actions == source.actions and code_of(source, id).size <= code_of(target, id).size
  claim source.functions.size == target.functions.size
    and target.functions[id].name == source.functions[id].name
  claim source.allows(source.functions[id], frame.instruction(source))
    and not source.functions[id].is_resumable()
  claim not paths.goes_on(frame.instruction(source))
    or frame.position + 1 < code_of(source, id).size
  claim if frame.can_pause(source) {
    has_stubs_for(source, target, frame)
  } else {
    frame.instruction(target) == frame.instruction(source)
  }

  if frame.can_pause(source) { paths.holding_up_waits(source, id, frame.position) }
}

// ## What liveness says of a frame

// The next instruction reads only live registers, and what's live after it was set by it or is live
// before it.
proof fn liveness_at(source: Script, rewritten: Frame, frame: Frame) {
  require frame.is_reached(source), has_live_values(source, rewritten, frame)
  claim keeps_values(source, rewritten, frame)
  claim every register: Register {
    if paths.reads(frame.instruction(source), register) {
      rewritten.get(register) == frame.get(register)
    }
  }

  prove every register: Register {
    if paths.reads(frame.instruction(source), register)
        or paths.outlasts(source, frame.function, frame.position, register, :both) {
      paths.is_live(source, frame.function, frame.position, register)
    }
  } by {
    paths.live_is_read_or_outlasts(source, frame.function, frame.position, register)
  }
}

// Both frames have gone on to `next`, and if the instruction has a result, it's the same in both.
proof fn goes_to(
  source: Script,
  rewritten: Frame,
  frame: Frame,
  rewritten_next: Frame,
  next: Frame,
) {
  spec instruction = frame.instruction(source)

  require frame.is_reached(source), keeps_values(source, rewritten, frame)
  require next.function == frame.function, 0 <= next.position < code_of(source, frame.function).size
  require paths.leads_to(source, instruction, frame.position, next.position)
  require every register: Register {
    if paths.overwrites(instruction, register) {
      rewritten_next.get(register) == next.get(register)
    } else {
      rewritten_next.get(register) == rewritten.get(register)
        and next.get(register) == frame.get(register)
    }
  }

  claim next.is_reached(source) and has_live_values(source, rewritten_next, next)

  paths.successor_is_reached(source, frame.function, frame.position, next.position)
}

// ## One step in each phase

// The rewritten script takes a step that can't be seen from outside.
pub spec fn is_quiet(target: Script, state: State, answer: Word) -> Bool {
  state.can_read(target)
    and state.stack.ending(target) is none
    and state.stack.actions(target, answer).size == 0
}

spec fn is_in_step(source: Script, target: Script, state: State, stack: Stack) -> Bool {
  is_running(source, target, state, stack) and state.stack.top.position == stack.top.position
}

proof fn plain_step(source: Script, target: Script, state: State, stack: Stack, answer: Word) {
  require is_rewriting_of(source, target),
    is_in_step(source, target, state, stack),
    stack.ending(source) is none
  require stack.top.instruction(source) is not :call(_, _, _, _) | :finish(_)
  claim is_running(source, target, state.step(target, answer), stack.step(source, answer))

  (next_state, next) = (state.step(target, answer), stack.step(source, answer))
  code_at(source, target, stack.top)
  liveness_at(source, state.stack.top, stack.top)
  prove state.stack.top.instruction(target) == stack.top.instruction(source)
  prove next_state == State { ..state, stack: state.stack.step(target, answer) }
  prove next.outer == stack.outer and next_state.stack.outer == state.stack.outer
  prove next_state.stack.top.position == next.top.position
    and next_state.stack.top.function == next.top.function
    and next.top.function == stack.top.function
  goes_to(source, state.stack.top, stack.top, next_state.stack.top, next.top)
}

proof fn call_step(source: Script, target: Script, state: State, stack: Stack, answer: Word) {
  require is_rewriting_of(source, target), is_in_step(source, target, state, stack)
  require stack.top.instruction(source) is :call(_, _, _, _)
  claim is_running(source, target, state.step(target, answer), stack.step(source, answer))

  code_at(source, target, stack.top)
  liveness_at(source, state.stack.top, stack.top)
  if stack.top.instruction(source) is :call(_, callee, arguments, _) {
    prove stack.calling(callee, arguments).is_reached(source)
  }
}

proof fn return_step(source: Script, target: Script, state: State, stack: Stack, answer: Word) {
  require is_rewriting_of(source, target),
    is_in_step(source, target, state, stack),
    stack.outer.size > 0
  require stack.top.instruction(source) is :finish(_)
  claim is_running(source, target, state.step(target, answer), stack.step(source, answer))

  (next_state, next) = (state.step(target, answer), stack.step(source, answer))
  (rewritten, caller) = (state.stack.left().top, stack.left().top)
  code_at(source, target, stack.top)
  liveness_at(source, state.stack.top, stack.top)
  prove is_same_call(source, rewritten, caller) and caller.calls(source, stack.top)
  code_at(source, target, caller)
  prove paths.can_return(source, stack.top.function)
  prove rewritten.destination(target) == caller.destination(source)
  if stack.top.instruction(source) is :finish(from) {
    prove next == stack.left().completed(caller.destination(source), stack.top.get(from))
    prove next_state == State {
      ..state,
      stack: state.stack.left().completed(caller.destination(source), stack.top.get(from)),
    }
  }

  goes_to(source, rewritten, caller, next_state.stack.top, next.top)
  prove next.is_reached(source)
}

proof fn running_step(source: Script, target: Script, state: State, stack: Stack, answer: Word) {
  spec next_state = state.step(target, answer)

  require is_rewriting_of(source, target), is_running(source, target, state, stack)

  claim state.can_read(target) and not state.is_done_pausing(target)
  claim if state.stack.top.position != stack.top.position {
    is_quiet(target, state, answer) and is_running(source, target, next_state, stack)
  } else if stack.top.instruction(source) is :wait(_, _) {
    is_quiet(target, state, answer) and is_pausing(source, next_state, stack)
  } else {
    state.stack.ending(target) == stack.ending(source)
      and state.stack.actions(target, answer) == stack.actions(source, answer)
      and (stack.ending(source) is not none
        or is_running(source, target, next_state, stack.step(source, answer)))
  }

  code_at(source, target, stack.top)
  liveness_at(source, state.stack.top, stack.top)
  instruction = stack.top.instruction(source)
  if state.stack.top.position == stack.top.position and stack.ending(source) is none {
    if instruction is :act(_, _, arguments) {
      prove state.stack.top.get_all(arguments) == stack.top.get_all(arguments)
    }

    if instruction is :call(_, _, _, _) { call_step(source, target, state, stack, answer) }
    if instruction is :finish(_) { return_step(source, target, state, stack, answer) }
    if instruction is not :call(_, _, _, _) | :finish(_) {
      plain_step(source, target, state, stack, answer)
    }
  }
}

proof fn pausing_step(source: Script, target: Script, state: State, stack: Stack, answer: Word) {
  spec next_state = state.step(target, answer)

  require is_rewriting_of(source, target), is_pausing(source, state, stack)

  claim is_quiet(target, state, answer)
  claim if state.is_done_pausing(target) {
    has_paused(source, stack, state.stack.top.function, next_state.written)
  } else {
    is_pausing(source, next_state, stack)
  }

  (top, depth) = (state.stack.top, state.stack.outer.size)
  frame = stack.frame(depth)
  prove frame.can_pause(source)
  code_at(source, target, frame)
  if top.position != back_of(source, frame) - 1 {
    prove items_of(top, to_save(source, frame.function, frame.position, :both))
      == frame.live_items(source)
  } else {
    prove next_state.written == stack.items_from(source, depth)
    if state.is_done_pausing(target) {
      prove stack.first_needed(source, depth) == depth
      dropping.inner_calls_wait(source, stack, depth)
      dropping.items_are_alike(source, stack, depth, 0)
    } else {
      caller = stack.frame(depth - 1)
      prove is_same_call(source, state.stack.left().top, caller)
        and caller.calls(source, frame)
        and caller.can_pause(source)
      code_at(source, target, caller)
      prove next_state.stack == state.stack.left().at(out_of(source, caller))
    }
  }
}

proof fn values_are_restored(frame: Frame, saved: Frame, live: [Register], items: [Item]) {
  require live.size <= items.size,
    every i, register in live { items[i] == Item.value(saved.get(register)) }
  decreases live.size
  claim every register in live {
    restored(frame, live, items).get(register) == saved.get(register)
  }

  if live.size > 0 {
    values_are_restored(frame, saved, live[..live.size - 1], items)
  }
}

proof fn resuming_step(source: Script, target: Script, state: State, stack: Stack, answer: Word) {
  spec next_state = state.step(target, answer)

  require is_rewriting_of(source, target), is_resuming(source, target, state, stack)

  claim is_quiet(target, state, answer) and not state.is_done_pausing(target)
  claim if state.stack.top.instruction(target) is :receive(_, _) {
    is_running(source, target, next_state, stack.step(source, state.key else 0))
  } else {
    next_state.key == state.key and is_resuming(source, target, next_state, stack)
  }

  (top, depth) = (state.stack.top, state.stack.outer.size)
  frame = stack.frame(depth)
  prove frame.can_pause(source)
  code_at(source, target, frame)
  if top.position == ending_of(source, frame) {
    if depth < stack.outer.size {
      prove frame.calls(source, stack.frame(depth + 1)) and stack.frame(depth + 1).can_pause(source)
      code_at(source, target, stack.frame(depth + 1))
    } else {
      goes_to(source, top, frame, next_state.stack.top, stack.step(source, state.key else 0).top)
    }
  } else {
    if top.position == back_of(source, frame) {
      values_are_restored(
        top,
        frame,
        to_save(source, frame.function, frame.position, :both),
        state.unread,
      )
    }
  }
}

// The next instruction is one of the blocking script's own, and isn't a wait.
pub spec fn takes_own_step(source: Script, target: Script, state: State, stack: Stack) -> Bool {
  is_in_step(source, target, state, stack) and stack.top.instruction(source) is not :wait(_, _)
}

pub proof fn any_step(source: Script, target: Script, state: State, stack: Stack, answer: Word) {
  spec next_state = state.step(target, answer)

  require is_rewriting_of(source, target)
  require is_running(source, target, state, stack)
    or is_pausing(source, state, stack)
    or is_resuming(source, target, state, stack)

  claim state.can_read(target)
  claim if takes_own_step(source, target, state, stack) {
    not state.is_done_pausing(target)
      and state.stack.ending(target) == stack.ending(source)
      and state.stack.actions(target, answer) == stack.actions(source, answer)
      and (stack.ending(source) is not none
        or is_running(source, target, next_state, stack.step(source, answer)))
  } else {
    is_quiet(target, state, answer)
      and if state.key is some(key) {
        not state.is_done_pausing(target)
          and if state.stack.top.instruction(target) is :receive(_, _) {
            is_running(source, target, next_state, stack.step(source, key))
          } else {
            next_state.key == key and is_resuming(source, target, next_state, stack)
          }
      } else if state.is_done_pausing(target) {
        has_paused(source, stack, state.stack.top.function, next_state.written)
      } else {
        is_running(source, target, next_state, stack) or is_pausing(source, next_state, stack)
      }
  }

  if is_running(source, target, state, stack) { running_step(source, target, state, stack, answer) }
  if is_pausing(source, state, stack) { pausing_step(source, target, state, stack, answer) }
  if is_resuming(source, target, state, stack) {
    resuming_step(source, target, state, stack, answer)
  }
}

// The rewritten script only calls where the blocking one does, or to restore one of a record's
// calls.
pub proof fn calls_match(source: Script, target: Script, state: State, stack: Stack) {
  require is_rewriting_of(source, target),
    paths.callee_of(state.stack.top.instruction(target)) is not none
  require is_running(source, target, state, stack)
    or is_pausing(source, state, stack)
    or is_resuming(source, target, state, stack)
  claim if state.key is none {
    takes_own_step(source, target, state, stack)
      and stack.top.instruction(source) is :call(_, _, _, _)
  } else {
    state.stack.depth() < stack.depth()
  }

  code_at(source, target, stack.frame(state.stack.outer.size))
}
