// A rewritten script keeps pace with the blocking one. `source` is the blocking script and `stack`
// is where it has got to, while `target` is the rewritten script and `state` is where that is.
//
// They differ in registers that won't be read again, in calls that won't be come back to, and in
// that the rewritten script has stubs to go through while the blocking one stands still. So it's
// always running, pausing or resuming.

import ./dropping { is_possible, is_within, next_kept, ways_from }
import ./pausing { State, cost_at, items_of, restored, resumable_in }
import ../blocking { Frame, Stack, Word, code_for }
import ../pass { has_stubs, is_rewriting_of, saves, stubs_start, way_back }
import ../paths { code_of, to_save }
import ../record { Item }
import ../script { Register, Script, Signal, Ways, raised, returned }

// ## How the two are related

// The positions of the stubs of the pause point that a blocking frame is at.
spec fn out_of(source: Script, frame: Frame) -> Int {
  stubs_start(source, frame.function, frame.point(source))
}

spec fn back_of(source: Script, frame: Frame) -> Int {
  way_back(source, frame.function, frame.point(source))
}

// Its `receive` or its `resume`.
spec fn ending_of(source: Script, frame: Frame) -> Int {
  back_of(source, frame) + saves(source, frame.function, frame.point(source))
}

spec fn keeps_values(source: Script, rewritten: Frame, frame: Frame, ways: Ways) -> Bool {
  every register: Register {
    if paths.outlasts(source, frame.function, frame.position, register, ways) {
      rewritten.get(register) == frame.get(register)
    }
  }
}

spec fn has_live_values(source: Script, rewritten: Frame, frame: Frame) -> Bool {
  every register: Register {
    if paths.is_live(source, frame.function, frame.position, register) {
      rewritten.get(register) == frame.get(register)
    }
  }
}

spec fn is_same_call(source: Script, rewritten: Frame, frame: Frame, ways: Ways) -> Bool {
  rewritten.function == frame.function
    and keeps_values(source, rewritten, frame, ways)
    and (rewritten.position == frame.position
      or (frame.can_pause(source) and rewritten.position == ending_of(source, frame)))
}

// The rewritten script is in each of these calls that hasn't been left out, and there's no way back
// to the others. The innermost may end in these `ways`.
spec fn has_same_calls(source: Script, rewritten: [Frame], outer: [Frame], ways: Ways) -> Bool {
  decreases outer.size
  claim if result {
    rewritten.size == outer.count(caller => not caller.is_left_out)
  }

  frame = outer.last() else return rewritten.size == 0
  (rest, ways_out) = (outer[..outer.size - 1], frame.ways_out(source, ways))
  if not is_possible(source, frame, ways) { return false }
  if frame.is_left_out {
    return not frame.has_way_back(source, ways)
      and has_same_calls(source, rewritten, rest, ways_out)
  }

  same = rewritten.last() else return false
  is_same_call(source, same, frame, ways)
    and has_same_calls(source, rewritten[..rewritten.size - 1], rest, ways_out)
}

spec fn runs_alike(source: Script, target: Script, rewritten: Stack, stack: Stack) -> Bool {
  top = rewritten.top
  rewritten.signal is none
    and stack.signal is none
    and stack.is_reached(source)
    and has_same_calls(source, rewritten.outer, stack.outer, ways_from(source, stack.top))
    and top.function == stack.top.function
    and has_live_values(source, top, stack.top)
    and (top.position == stack.top.position
      or (top.instruction(target) is :jump(next)
        and next == stack.top.position
        and cost_at(target, top.function, top.position) == 0))
}

pub spec fn is_running(source: Script, target: Script, state: State, stack: Stack) -> Bool {
  state.written.size == 0 and state.ways == :both and runs_alike(source, target, state.stack, stack)
}

// The rewritten script is in the stubs of the call at this depth, which the record keeps. `outer`
// has the blocking script's calls, with the marks of the last record.
spec fn is_in_stubs(
  source: Script,
  state: State,
  stack: Stack,
  outer: [Frame],
  depth: Int,
) -> Bool {
  stack.is_waiting(source)
    and 0 <= depth <= stack.outer.size == outer.size
    and stack.keeps(source, depth)
    and state.stack.top.function == stack.frame(depth).function
    and has_same_calls(source, state.stack.outer, outer[..depth], stack.ways_at(source, depth - 1))
}

pub spec fn is_pausing(source: Script, state: State, stack: Stack) -> Bool {
  opaque

  any depth in 0..stack.outer.size + 1 { is_pausing_at(source, state, stack, depth) }
}

spec fn is_pausing_at(source: Script, state: State, stack: Stack, depth: Int) -> Bool {
  (top, frame) = (state.stack.top, stack.frame(depth))
  state.stack.signal is none
    and is_in_stubs(source, state, stack, stack.outer, depth)
    and state.ways == stack.ways_at(source, depth)
    and if top.position == back_of(source, frame) - 1 {
      state.written == stack.items_after_point(source, depth)
    } else {
      top.position == out_of(source, frame)
        and keeps_values(source, top, frame, state.ways)
        and state.written == stack.items_from(source, depth + 1)
    }
}

// The items are those of the calls that are kept at this wait.
pub spec fn has_paused(source: Script, stack: Stack, items: [Item]) -> Bool {
  stack.is_waiting(source) and items == stack.items_from(source, 0)
}

pub spec fn is_resuming(source: Script, target: Script, state: State, stack: Stack) -> Bool {
  opaque

  any depth in 0..stack.outer.size + 1 { is_resuming_at(source, target, state, stack, depth) }
}

spec fn is_resuming_at(
  source: Script,
  target: Script,
  state: State,
  stack: Stack,
  depth: Int,
) -> Bool {
  (top, frame, ways) = (state.stack.top, stack.frame(depth), stack.ways_at(source, depth))
  signal = state.stack.signal else return false
  state.written.size == 0
    and is_in_stubs(source, state, stack, stack.woken(source, signal).outer, depth)
    and if top.position == ending_of(source, frame) {
      keeps_values(source, top, frame, ways)
        and state.unread == stack.items_from(source, depth + 1)
        and (state.ways == ways
          or not paths.is_catching_call(source, frame.function, frame.position))
    } else if top.position == back_of(source, frame) {
      state.unread == stack.items_after_point(source, depth)
    } else {
      top.position == code_of(target, top.function).size - 1
        and state.unread == [frame.point_item(source)] + stack.items_after_point(source, depth)
    }
}

// ## What the pass has put at a frame's position

spec fn has_stubs_for(source: Script, target: Script, frame: Frame) -> Bool {
  (id, number) = (frame.function, frame.point(source))
  code = code_of(target, id)
  paths.might_wait(source, id)
    and paths.pause_positions(source, id).get(number) == frame.position
    and has_stubs(source, id, number, code)
    and ending_of(source, frame) + 2 < code.size
    and code[code.size - 1] is :dispatch(ways_back)
    and ways_back.size == frame.point_count(source)
    and pausing.point_count(target, id) == ways_back.size
    and ways_back.get(number) is some(back)
    and back == back_of(source, frame)
}

pub proof fn code_at(source: Script, target: Script, frame: Frame) {
  spec id = frame.function

  require is_rewriting_of(source, target), frame.is_reached(source)

  claim target.actions == source.actions and code_of(source, id).size <= code_of(target, id).size
  claim source.functions.size == target.functions.size
    and target.functions[id].name == source.functions[id].name
  claim source.allows(source.functions[id], frame.instruction(source))
    and not source.functions[id].is_resumable()
  claim not paths.goes_on(frame.instruction(source))
    or frame.position + 1 < code_of(source, id).size
  claim if frame.can_pause(source) {
    has_stubs_for(source, target, frame)
  } else {
    frame.instruction(target) == frame.instruction(source)
  }

  if frame.can_pause(source) { paths.holding_up_waits(source, id, frame.position) }
}

proof fn own_instruction_counts(source: Script, target: Script, frame: Frame) {
  spec (id, position) = (frame.function, frame.position)

  require is_rewriting_of(source, target), frame.is_reached(source)

  claim cost_at(target, id, position) == 1

  code_at(source, target, frame)
  if position > 0 {
    previous = Frame { ..frame, position: position - 1 }
    if previous.is_reached(source) { code_at(source, target, previous) }
  }
}

proof fn stubs_are_free(source: Script, target: Script, frame: Frame) {
  spec (id, code) = (frame.function, code_of(target, frame.function))

  require is_rewriting_of(source, target), frame.is_reached(source), frame.can_pause(source)

  claim cost_at(target, id, back_of(source, frame)) == 0
  claim cost_at(target, id, ending_of(source, frame)) == 0
  claim cost_at(target, id, ending_of(source, frame) + 1) == 0
  claim cost_at(target, id, code.size - 1) == 0

  code_at(source, target, frame)
  prove pass.is_split(source, id, target.functions[id])
  if code[code.size - 1] is :dispatch(ways_back) {
    prove every number, back in ways_back { code.get(back) is not some(:dispatch(_)) }
  }
}

pub proof fn resumable_are_waiting(source: Script, target: Script) {
  require is_rewriting_of(source, target)
  claim resumable_in(target) == paths.waiting_functions(source)

  prove every id in 0..source.functions.size {
    target.functions[id].is_resumable() == paths.might_wait(source, id)
  }

  same_members_sorted(resumable_in(target), paths.waiting_functions(source), (a, b) => a < b)
}

// The rewritten script's instruction for a call does all that the blocking one's does.
proof fn call_at(source: Script, target: Script, rewritten: Frame, frame: Frame, ways: Ways) {
  require is_rewriting_of(source, target),
    frame.is_reached(source),
    is_same_call(source, rewritten, frame, ways)
  require frame.instruction(source) is :call(_, _, _, _), is_possible(source, frame, ways)
  claim paths.callee_of(rewritten.instruction(target)) == paths.callee_of(frame.instruction(source))
  claim rewritten.destination(target) == frame.destination(source)
  claim if ways.has_raise { rewritten.handler(target) == frame.handler(source) }
  claim if frame.can_pause(source) { pausing.on_pause(target, rewritten) == out_of(source, frame) }

  code_at(source, target, frame)
}

// ## What liveness says of a frame

// The next instruction reads only live registers, and what's live after it was set by it or is live
// before it.
proof fn liveness_at(source: Script, rewritten: Frame, frame: Frame) {
  require frame.is_reached(source), has_live_values(source, rewritten, frame)
  claim keeps_values(source, rewritten, frame, :both)
  claim every register: Register {
    if paths.reads(frame.instruction(source), register) {
      rewritten.get(register) == frame.get(register)
    }
  }

  prove every register: Register {
    if paths.reads(frame.instruction(source), register)
        or paths.outlasts(source, frame.function, frame.position, register, :both) {
      paths.is_live(source, frame.function, frame.position, register)
    }
  } by {
    paths.live_is_read_or_outlasts(source, frame.function, frame.position, register)
  }
}

// Both frames have gone on to `next`, and if the instruction has a result, it's the same in both.
proof fn goes_to(
  source: Script,
  rewritten: Frame,
  frame: Frame,
  rewritten_next: Frame,
  next: Frame,
) {
  spec instruction = frame.instruction(source)

  require frame.is_reached(source), keeps_values(source, rewritten, frame, :by_return)
  require next.function == frame.function, 0 <= next.position < code_of(source, frame.function).size
  require paths.continues_to(source, instruction, frame.position, next.position)
  require every register: Register {
    if paths.overwrites(instruction, register) {
      rewritten_next.get(register) == next.get(register)
    } else {
      rewritten_next.get(register) == rewritten.get(register)
        and next.get(register) == frame.get(register)
    }
  }

  claim next.is_reached(source) and has_live_values(source, rewritten_next, next)

  paths.successor_is_reached(source, frame.function, frame.position, next.position)
}

// Without a `catch` that a raise can come to, a call that's kept saves all that the survey lists.
proof fn all_is_saved(source: Script, frame: Frame, ways: Ways) {
  spec (id, position) = (frame.function, frame.position)

  require frame.is_reached(source),
    frame.has_way_back(source, ways),
    is_possible(source, frame, ways)
  require ways == :both or paths.handler_at(source, frame.instruction(source)) is none

  claim to_save(source, id, position, ways) == to_save(source, id, position, :both)

  paths.ascending_lists_agree(
    to_save(source, id, position, ways),
    to_save(source, id, position, :both),
  )
}

// ## The calls outside the running one

proof fn with_fewer_ways(
  source: Script,
  rewritten: [Frame],
  outer: [Frame],
  ways: Ways,
  fewer: Ways,
) {
  require has_same_calls(source, rewritten, outer, ways), is_within(fewer, ways)
  decreases outer.size
  claim has_same_calls(source, rewritten, outer, fewer)

  if outer.last() is some(frame) {
    (ways_out, fewer_out) = (frame.ways_out(source, ways), frame.ways_out(source, fewer))
    if frame.is_left_out {
      with_fewer_ways(source, rewritten, outer[..outer.size - 1], ways_out, fewer_out)
    } else {
      with_fewer_ways(
        source,
        rewritten[..rewritten.size - 1],
        outer[..outer.size - 1],
        ways_out,
        fewer_out,
      )
    }
  }
}

// The two calls at these depths are the same, and so are those outside them.
spec fn meet_at(
  source: Script,
  rewritten: Stack,
  at: Int,
  stack: Stack,
  depth: Int,
  ways: Ways,
) -> Bool {
  frame = stack.frame(depth)
  0 <= at < rewritten.outer.size
    and 0 <= depth < stack.outer.size
    and not frame.is_left_out
    and is_possible(source, frame, ways)
    and is_same_call(source, rewritten.frame(at), frame, ways)
    and has_same_calls(
      source,
      rewritten.outer[..at],
      stack.outer[..depth],
      frame.ways_out(source, ways),
    )
}

// Of the outermost `count` and `depth` calls, a raise comes to the same one in both, or to none.
proof fn catchers_match(
  source: Script,
  target: Script,
  rewritten: Stack,
  count: Int,
  stack: Stack,
  depth: Int,
) {
  require is_rewriting_of(source, target), stack.is_reached(source)
  require 0 <= count <= rewritten.outer.size, 0 <= depth <= stack.outer.size
  require has_same_calls(source, rewritten.outer[..count], stack.outer[..depth], :by_raise)
  decreases depth
  claim if stack.catcher(source, depth - 1) is some(found) {
    rewritten.catcher(target, count - 1) is some(at)
      and meet_at(source, rewritten, at, stack, found, :by_raise)
  } else {
    rewritten.catcher(target, count - 1) is none
  }

  if depth > 0 {
    frame = stack.frame(depth - 1)

    // A raise passes straight through a call that has no `catch`.
    if frame.handler(source) is none { dropping.ways_pass_through(source, frame, :by_raise) }
    if frame.is_left_out {
      catchers_match(source, target, rewritten, count, stack, depth - 1)
    } else {
      call_at(source, target, rewritten.frame(count - 1), frame, :by_raise)
      if frame.handler(source) is none {
        catchers_match(source, target, rewritten, count - 1, stack, depth - 1)
      }
    }
  }
}

// Both go to the handler of the same call.
proof fn handlers_match(
  source: Script,
  target: Script,
  rewritten: Stack,
  at: Int,
  stack: Stack,
  depth: Int,
  code: Word,
) {
  spec (same, frame) = (rewritten.frame(at), stack.frame(depth))

  require is_rewriting_of(source, target), stack.is_reached(source), not frame.is_left_out
  require rewritten.catcher(target, rewritten.outer.size) == at,
    stack.catcher(source, stack.outer.size) == depth
  require same.function == frame.function, same.handler(target) == frame.handler(source)
  require is_possible(source, frame, :by_raise), keeps_values(source, same, frame, :by_raise)
  require has_same_calls(
    source,
    rewritten.outer[..at],
    stack.outer[..depth],
    frame.ways_out(source, :by_raise),
  )

  claim runs_alike(source, target, rewritten.caught(target, code), stack.caught(source, code))

  (rewritten_next, next) = (rewritten.caught(target, code), stack.caught(source, code))
  prove frame.is_reached(source)
  code_at(source, target, frame)
  if frame.handler(source) is some(handler) {
    paths.successor_is_reached(source, frame.function, frame.position, handler.target)
    prove next == Stack {
      outer: stack.outer[..depth],
      top: Frame { ..frame.setting(handler.register, code), position: handler.target },
    }

    prove rewritten_next == Stack {
      outer: rewritten.outer[..at],
      top: Frame { ..same.setting(handler.register, code), position: handler.target },
    }

    prove ways_from(source, next.top) == frame.ways_out(source, :by_raise)
    prove has_live_values(source, rewritten_next.top, next.top)
  }
}

// Both raise the same code, in the same function.
proof fn raises_match(source: Script, target: Script, rewritten: Stack, stack: Stack, code: Word) {
  spec (top, frame) = (rewritten.top, stack.top)

  require is_rewriting_of(source, target), stack.is_reached(source)
  require top.function == frame.function, top.handler(target) == frame.handler(source)
  require is_possible(source, frame, :by_raise), keeps_values(source, top, frame, :by_raise)
  require has_same_calls(source, rewritten.outer, stack.outer, frame.ways_out(source, :by_raise))

  claim if stack.catcher(source, stack.outer.size) is none {
    rewritten.catcher(target, rewritten.outer.size) is none
  } else {
    rewritten.catcher(target, rewritten.outer.size) is not none
      and runs_alike(source, target, rewritten.caught(target, code), stack.caught(source, code))
  }

  if frame.handler(source) is not none {
    handlers_match(source, target, rewritten, rewritten.outer.size, stack, stack.outer.size, code)
  } else {
    catchers_match(source, target, rewritten, rewritten.outer.size, stack, stack.outer.size)
    if stack.catcher(source, stack.outer.size - 1) is some(depth)
        and rewritten.catcher(target, rewritten.outer.size - 1) is some(at) {
      call_at(source, target, rewritten.frame(at), stack.frame(depth), :by_raise)
      handlers_match(source, target, rewritten, at, stack, depth, code)
    }
  }
}

// ## One step while it's running

// The rewritten script takes a step that can't be seen from outside.
pub spec fn is_quiet(target: Script, state: State, answer: Word) -> Bool {
  state.can_read(target)
    and state.ending(target) is none
    and state.stack.actions(target, answer).size == 0
}

// It does what the blocking script's next instruction does.
pub spec fn steps_alike(
  source: Script,
  target: Script,
  state: State,
  stack: Stack,
  answer: Word,
) -> Bool {
  state.can_read(target)
    and not state.is_done_pausing(target)
    and state.stack.outer.size + 1 == stack.depth()
    and state.stack.top.function == stack.top.function
    and state.written_position(target) == stack.top.position
    and stack.top.is_reached(source)
    and state.ending(target) == stack.ending(source)
    and state.stack.actions(target, answer) == stack.actions(source, answer)
    and (paths.callee_of(state.stack.top.instruction(target)) is none)
      == (paths.callee_of(stack.top.instruction(source)) is none)
    and (stack.ending(source) is not none
      or is_running(source, target, state.step(target, answer), stack.step(source, answer)))
}

pub spec fn is_in_step(source: Script, target: Script, state: State, stack: Stack) -> Bool {
  is_running(source, target, state, stack) and state.stack.top.position == stack.top.position
}

proof fn plain_step(source: Script, target: Script, state: State, stack: Stack, answer: Word) {
  require is_rewriting_of(source, target),
    is_in_step(source, target, state, stack),
    stack.raising(source) is none
  require stack.top.instruction(source) is not :call(_, _, _, _) | :finish(_) | :wait(_, _)
  claim steps_alike(source, target, state, stack, answer)

  (next_state, next) = (state.step(target, answer), stack.step(source, answer))
  code_at(source, target, stack.top)
  liveness_at(source, state.stack.top, stack.top)
  prove state.stack.top.instruction(target) == stack.top.instruction(source)
  prove stack.top.instruction(source) is :constant(_, _)
    | :move(_, _)
    | :compute(_, _, _, _)
    | :jump(_)
    | :jump_if(_, _)
    | :act(_, _, _)
  prove state.stack.raising(target) is none
  if stack.top.instruction(source) is :act(_, _, arguments) {
    prove state.stack.top.get_all(arguments) == stack.top.get_all(arguments)
  }

  prove next_state == State { ..state, stack: state.stack.step(target, answer) }
  prove next.outer == stack.outer and next_state.stack.outer == state.stack.outer
  prove next_state.stack.top.position == next.top.position
    and next_state.stack.top.function == next.top.function
    and next.top.function == stack.top.function
  prove paths.continues_to(
    source,
    stack.top.instruction(source),
    stack.top.position,
    next.top.position,
  )
  goes_to(source, state.stack.top, stack.top, next_state.stack.top, next.top)
  dropping.step_opens_no_way(source, stack.top, next.top.position)
  with_fewer_ways(
    source,
    state.stack.outer,
    stack.outer,
    ways_from(source, stack.top),
    ways_from(source, next.top),
  )
}

proof fn raise_step(source: Script, target: Script, state: State, stack: Stack, answer: Word) {
  require is_rewriting_of(source, target),
    is_in_step(source, target, state, stack),
    stack.raising(source) is not none
  claim steps_alike(source, target, state, stack, answer)

  liveness_at(source, state.stack.top, stack.top)
  prove stack.top.instruction(source) is :raise(_) | :compute(_, _, _, _)
  prove state.stack.top.instruction(target) == stack.top.instruction(source)
  prove state.stack.raising(target) == stack.raising(source)
  with_fewer_ways(
    source,
    state.stack.outer,
    stack.outer,
    ways_from(source, stack.top),
    stack.top.ways_out(source, :by_raise),
  )
  if stack.raising(source) is some(raise) {
    raises_match(source, target, state.stack, stack, code_for(raise))
  }
}

proof fn call_step(source: Script, target: Script, state: State, stack: Stack, answer: Word) {
  require is_rewriting_of(source, target), is_in_step(source, target, state, stack)
  require stack.top.instruction(source) is :call(_, _, _, _)
  claim steps_alike(source, target, state, stack, answer)

  code_at(source, target, stack.top)
  liveness_at(source, state.stack.top, stack.top)
  if stack.top.instruction(source) is :call(_, callee, arguments, _) {
    (rewritten_next, next) =
      (state.stack.calling(callee, arguments), stack.calling(callee, arguments))
    ways = ways_from(source, next.top)
    paths.entry_is_reached(source, callee, 0)
    prove next.is_reached(source)
    if ways.has_raise { dropping.raise_is_possible(source, next.top) }
    dropping.ending_opens_no_way(source, stack.top, ways)
    with_fewer_ways(
      source,
      state.stack.outer,
      stack.outer,
      ways_from(source, stack.top),
      stack.top.ways_out(source, ways),
    )
    prove is_same_call(source, state.stack.top, stack.top, ways)
    prove has_same_calls(source, rewritten_next.outer, next.outer, ways)
    prove state.stack.top.get_all(arguments) == stack.top.get_all(arguments)
    prove runs_alike(source, target, rewritten_next, next)
  }
}

proof fn return_step(source: Script, target: Script, state: State, stack: Stack, answer: Word) {
  require is_rewriting_of(source, target), is_in_step(source, target, state, stack)
  require stack.top.instruction(source) is :finish(_)
  claim steps_alike(source, target, state, stack, answer)

  code_at(source, target, stack.top)
  liveness_at(source, state.stack.top, stack.top)
  if stack.outer.size > 0 and stack.top.instruction(source) is :finish(from) {
    (next_state, next) = (state.step(target, answer), stack.step(source, answer))
    (rewritten, caller) = (state.stack.left().top, stack.left().top)
    paths.leaves_now_or_later(source, stack.top.function, stack.top.position, returned)
    with_fewer_ways(
      source,
      state.stack.outer,
      stack.outer,
      ways_from(source, stack.top),
      :by_return,
    )
    prove meet_at(
      source,
      state.stack,
      state.stack.outer.size - 1,
      stack,
      stack.outer.size - 1,
      :by_return,
    )
    prove caller.is_reached(source) and caller.calls(source, stack.top)
    code_at(source, target, caller)
    call_at(source, target, rewritten, caller, :by_return)
    if caller.can_pause(source) { stubs_are_free(source, target, caller) }
    paths.successor_is_reached(source, stack.top.function, stack.top.position, returned)
    prove next == stack.left().completed(caller.destination(source), stack.top.get(from))
    prove next_state == State {
      ..state,
      stack: state.stack.left().completed(caller.destination(source), stack.top.get(from)),
    }

    goes_to(source, rewritten, caller, next_state.stack.top, next.top)
    prove ways_from(source, next.top) == caller.ways_out(source, :by_return)
    prove next.is_reached(source)
    prove is_running(source, target, next_state, next)
  }
}

proof fn wait_step(source: Script, target: Script, state: State, stack: Stack, answer: Word) {
  require is_rewriting_of(source, target), is_in_step(source, target, state, stack)
  require stack.top.instruction(source) is :wait(_, _)
  claim is_quiet(target, state, answer) and not state.is_done_pausing(target)
  claim is_pausing(source, state.step(target, answer), stack)
  claim state.step(target, answer).stack.signal is none
    and paths.callee_of(state.stack.top.instruction(target)) is none

  code_at(source, target, stack.top)
  liveness_at(source, state.stack.top, stack.top)
  dropping.ending_opens_no_way(source, stack.top, :both)
  with_fewer_ways(
    source,
    state.stack.outer,
    stack.outer,
    ways_from(source, stack.top),
    stack.top.ways_out(source, :both),
  )
  prove state.step(target, answer)
    == State { ..state, stack: state.stack.at(out_of(source, stack.top)) }
  begins_pausing(source, state.step(target, answer), stack, stack.outer.size)
}

// ## One step while it's pausing

// It has come to the `out` of the call at this depth.
proof fn begins_pausing(source: Script, state: State, stack: Stack, depth: Int) {
  spec (top, frame) = (state.stack.top, stack.frame(depth))

  require state.stack.signal is none, is_in_stubs(source, state, stack, stack.outer, depth)
  require state.ways == stack.ways_at(source, depth),
    state.written == stack.items_from(source, depth + 1)
  require top.position == out_of(source, frame), keeps_values(source, top, frame, state.ways)

  claim is_pausing(source, state, stack)

  saves_as_listed(source, stack, depth)
}

// What the stubs of a call that's kept save is what the record is to have.
proof fn saves_as_listed(source: Script, stack: Stack, depth: Int) {
  spec (frame, ways) = (stack.frame(depth), stack.ways_at(source, depth))
  spec (id, position) = (frame.function, frame.position)

  require stack.is_waiting(source), 0 <= depth <= stack.outer.size, stack.keeps(source, depth)

  claim frame.can_pause(source) and is_possible(source, frame, ways)
  claim paths.is_catching_call(source, id, position)
    or (ways.has_return
      and to_save(source, id, position, ways) == to_save(source, id, position, :both))
  claim if saves(source, id, frame.point(source)) == 0 {
    frame.live_items(source, ways).size == 0 and to_save(source, id, position, ways).size == 0
  }

  dropping.call_at_wait(source, stack, depth)
  if not paths.is_catching_call(source, id, position) { all_is_saved(source, frame, ways) }
}

proof fn save_step(
  source: Script,
  target: Script,
  state: State,
  stack: Stack,
  depth: Int,
  answer: Word,
) {
  spec (top, frame, next_state) = (state.stack.top, stack.frame(depth), state.step(target, answer))

  require is_rewriting_of(source, target), is_pausing_at(source, state, stack, depth)
  require top.position != back_of(source, frame) - 1

  claim top.instruction(target) is :save(_) | :save_by_way(_)
  claim is_pausing_at(source, next_state, stack, depth)

  saves_as_listed(source, stack, depth)
  code_at(source, target, frame)
  live = to_save(source, frame.function, frame.position, state.ways)
  prove items_of(top, live) == items_of(frame, live)
}

// The pause passes on the right ways, and completes its call's part of the record.
proof fn pause_is_right(
  source: Script,
  target: Script,
  state: State,
  stack: Stack,
  depth: Int,
  answer: Word,
) {
  spec (top, frame, ways) = (state.stack.top, stack.frame(depth), stack.ways_at(source, depth - 1))

  require is_rewriting_of(source, target), is_pausing_at(source, state, stack, depth)
  require top.position == back_of(source, frame) - 1

  claim top.instruction(target) is :pause(_) | :pause_alone(_) | :pause_by_way(_, _, _)
  claim state.ways_out(target) == ways
  claim state.step(target, answer) == state.pausing(target, frame.point(source), ways)
  claim state.step(target, answer).written == stack.items_from(source, depth)

  dropping.call_at_wait(source, stack, depth)
  code_at(source, target, frame)
  resumable_are_waiting(source, target)
  prove ways == frame.ways_out(source, state.ways)
  prove pass.has_catch(source) or frame.handler(source) is none
  prove pass.is_pause_for(
    source,
    frame.function,
    frame.position,
    frame.point(source),
    top.instruction(target),
  )
  prove state.ways_out(target) == ways
  prove if ways.has_return { (depth > 0) == (state.stack.outer.size > 0) }
  prove state.step(target, answer) == state.pausing(target, frame.point(source), ways)
}

// The next call to pause is the next that's kept.
proof fn callers_match(source: Script, target: Script, rewritten: Stack, stack: Stack, depth: Int) {
  spec ways = stack.ways_at(source, depth - 1)

  require is_rewriting_of(source, target), stack.is_reached(source), 0 <= depth <= stack.outer.size
  require has_same_calls(source, rewritten.outer, stack.outer[..depth], ways)

  claim if pausing.next_to_pause(target, rewritten, ways) is some(at) {
    found = kept_caller(source, stack, depth)
    meet_at(source, rewritten, at, stack, found, ways)
      and stack.ways_at(source, found) == ways
      and stack.keeps(source, found)
      and stack.items_from(source, found + 1) == stack.items_from(source, depth)
  } else {
    stack.items_from(source, 0) == stack.items_from(source, depth)
  }

  if ways is :by_raise {
    catchers_match(source, target, rewritten, rewritten.outer.size, stack, depth)
    dropping.calls_are_passed_over(
      source,
      stack,
      (stack.catcher(source, depth - 1) else -1) + 1,
      depth,
    )
  }

  if ways is :neither { dropping.calls_are_passed_over(source, stack, 0, depth) }
}

spec fn kept_caller(source: Script, stack: Stack, depth: Int) -> Int {
  if stack.ways_at(source, depth - 1).has_return {
    depth - 1
  } else {
    stack.catcher(source, depth - 1) else -1
  }
}

proof fn pausing_step(
  source: Script,
  target: Script,
  state: State,
  stack: Stack,
  depth: Int,
  answer: Word,
) {
  spec next_state = state.step(target, answer)

  require is_rewriting_of(source, target), is_pausing_at(source, state, stack, depth)

  claim is_quiet(target, state, answer)
    and paths.callee_of(state.stack.top.instruction(target)) is none
  claim if state.is_done_pausing(target) {
    has_paused(source, stack, next_state.written)
  } else {
    is_pausing(source, next_state, stack) and next_state.stack.signal is none
  }

  if state.stack.top.position != back_of(source, stack.frame(depth)) - 1 {
    save_step(source, target, state, stack, depth, answer)
  } else {
    ways = stack.ways_at(source, depth - 1)
    pause_is_right(source, target, state, stack, depth, answer)
    callers_match(source, target, state.stack, stack, depth)
    if pausing.next_to_pause(target, state.stack, ways) is some(at) {
      found = kept_caller(source, stack, depth)
      caller = stack.frame(found)
      dropping.call_at_wait(source, stack, found)
      prove caller.is_reached(source) and caller.calls(source, stack.frame(found + 1))
      call_at(source, target, state.stack.frame(at), caller, ways)
      prove is_in_stubs(source, next_state, stack, stack.outer, found)
      begins_pausing(source, next_state, stack, found)
    }
  }
}

// ## One step while it's resuming

proof fn values_are_restored(frame: Frame, saved: Frame, live: [Register], items: [Item]) {
  require live.size <= items.size,
    every i, register in live { items[i] == Item.value(saved.get(register)) }
  decreases live.size
  claim every register in live {
    restored(frame, live, items).get(register) == saved.get(register)
  }

  if live.size > 0 {
    values_are_restored(frame, saved, live[..live.size - 1], items)
  }
}

// The calls up to the next that's kept are left out, so they change nothing.
proof fn calls_are_left_out(
  source: Script,
  rewritten: [Frame],
  stack: Stack,
  signal: Signal,
  depth: Int,
) {
  spec (outer, next) = (stack.woken(source, signal).outer, next_kept(source, stack, depth))

  require stack.is_waiting(source), 0 <= depth <= stack.outer.size
  require has_same_calls(source, rewritten, outer[..depth], stack.ways_at(source, depth - 1))
  decreases stack.outer.size - depth

  claim has_same_calls(source, rewritten, outer[..next], stack.ways_at(source, next - 1))
  claim stack.ways_at(source, next - 1) == stack.ways_at(source, depth - 1)
  claim stack.items_from(source, next) == stack.items_from(source, depth)
  claim if stack.ways_at(source, depth - 1).has_return { next == depth }

  if not stack.keeps(source, depth) {
    ways = stack.ways_at(source, depth)
    dropping.call_at_wait(source, stack, depth)
    dropping.ways_pass_through(source, stack.frame(depth), ways)
    calls_are_left_out(source, rewritten, stack, signal, depth + 1)
  }
}

// The record has this function at its front, and then these items.
pub spec fn names_next(target: Script, id: Int, items: [Item], rest: [Item]) -> Bool {
  ids = resumable_in(target)
  items.first() is some(:choice(index, count))
    and count == ids.size
    and ids.get(index) == id
    and items[1..] == rest
}

// It enters the next call that's kept from `depth` inward, with the record's items from there on.
spec fn entry_for(source: Script, target: Script, stack: Stack, depth: Int) -> Frame {
  id = stack.frame(next_kept(source, stack, depth)).function
  Frame { function: id, position: code_of(target, id).size - 1, values: [] }
}

spec fn unread_for(source: Script, stack: Stack, depth: Int) -> [Item] {
  next = next_kept(source, stack, depth)
  [stack.frame(next).point_item(source)] + stack.items_after_point(source, next)
}

proof fn enters_next_kept(
  source: Script,
  target: Script,
  outer: [Frame],
  stack: Stack,
  signal: Signal,
  depth: Int,
  ways: Ways,
) {
  spec (top, unread) = (entry_for(source, target, stack, depth), unread_for(source, stack, depth))
  spec state = State { stack: Stack { outer, top, signal }, unread, written: [], ways }

  require is_rewriting_of(source, target), stack.is_waiting(source), 0 <= depth <= stack.outer.size
  require has_same_calls(
    source,
    outer,
    stack.woken(source, signal).outer[..depth],
    stack.ways_at(source, depth - 1),
  )

  claim is_resuming(source, target, state, stack)
  claim if depth > 0 and stack.ways_at(source, depth - 1).has_return {
    top.function == stack.frame(depth).function and unread == stack.items_from(source, depth)
  } else {
    names_next(target, top.function, stack.items_from(source, depth), unread)
  }

  next = next_kept(source, stack, depth)
  calls_are_left_out(source, outer, stack, signal, depth)
  dropping.call_at_wait(source, stack, next)
  code_at(source, target, stack.frame(next))
  resumable_are_waiting(source, target)
  prove stack.items_from(source, depth) == stack.name_items(source, next) + unread
}

// The state in which a record begins to be read.
pub spec fn first_state(source: Script, target: Script, stack: Stack, signal: Signal) -> State {
  State {
    stack: Stack { outer: [], top: entry_for(source, target, stack, 0), signal },
    unread: unread_for(source, stack, 0),
    written: [],
    ways: :both,
  }
}

pub proof fn begins_resuming(source: Script, target: Script, stack: Stack, signal: Signal) {
  spec state = first_state(source, target, stack, signal)

  require is_rewriting_of(source, target), stack.is_waiting(source)

  claim is_resuming(source, target, state, stack)
  claim names_next(target, state.stack.top.function, stack.items_from(source, 0), state.unread)

  enters_next_kept(source, target, [], stack, signal, 0, :both)
}

// It's still on its way in to the wait.
pub spec fn goes_on_resuming(
  source: Script,
  target: Script,
  state: State,
  stack: Stack,
  answer: Word,
) -> Bool {
  next_state = state.step(target, answer)
  is_quiet(target, state, answer)
    and not state.is_done_pausing(target)
    and state.stack.top.instruction(target) is not :receive(_, _)
    and next_state.stack.signal == state.stack.signal
    and is_resuming(source, target, next_state, stack)
}

proof fn dispatch_step(
  source: Script,
  target: Script,
  state: State,
  stack: Stack,
  depth: Int,
  answer: Word,
) {
  spec (top, frame) = (state.stack.top, stack.frame(depth))

  require is_rewriting_of(source, target), is_resuming_at(source, target, state, stack, depth)
  require top.position != ending_of(source, frame), top.position != back_of(source, frame)

  claim top.instruction(target) is :dispatch(_)
    and goes_on_resuming(source, target, state, stack, answer)

  saves_as_listed(source, stack, depth)
  code_at(source, target, frame)
  prove state.step(target, answer) == State {
    ..state,
    stack: state.stack.at(back_of(source, frame)),
    unread: stack.items_after_point(source, depth),
  }

  prove is_resuming_at(source, target, state.step(target, answer), stack, depth)
}

proof fn restore_step(
  source: Script,
  target: Script,
  state: State,
  stack: Stack,
  depth: Int,
  answer: Word,
) {
  spec (top, frame, ways) = (state.stack.top, stack.frame(depth), stack.ways_at(source, depth))

  require is_rewriting_of(source, target), is_resuming_at(source, target, state, stack, depth)
  require top.position != ending_of(source, frame), top.position == back_of(source, frame)

  claim top.instruction(target) is :restore(_) | :restore_by_way(_)
    and goes_on_resuming(source, target, state, stack, answer)

  saves_as_listed(source, stack, depth)
  code_at(source, target, frame)
  live = to_save(source, frame.function, frame.position, ways)
  is_by_way = paths.is_catching_call(source, frame.function, frame.position)
  ready = if is_by_way { state.with_ways_read() } else { state }
  prove ready == State {
    ..state,
    ways: if is_by_way { ways } else { state.ways },
    unread: items_of(frame, live) + stack.items_from(source, depth + 1),
  }

  values_are_restored(top, frame, live, ready.unread)
  prove state.can_read(target)
  prove is_resuming_at(source, target, ready.restoring(live), stack, depth)
}

proof fn resume_step(
  source: Script,
  target: Script,
  state: State,
  stack: Stack,
  depth: Int,
  signal: Signal,
  answer: Word,
) {
  spec (top, frame, ways) = (state.stack.top, stack.frame(depth), stack.ways_at(source, depth))
  spec woken = stack.woken(source, signal)

  require is_rewriting_of(source, target), is_resuming_at(source, target, state, stack, depth)
  require top.position == ending_of(source, frame),
    depth < stack.outer.size,
    state.stack.signal == signal

  claim goes_on_resuming(source, target, state, stack, answer)
    and state.stack.outer.size + 2 <= woken.depth()

  saves_as_listed(source, stack, depth)
  code_at(source, target, frame)
  prove frame.calls(source, stack.frame(depth + 1))
  prove woken.outer[depth] == Frame { ..frame, is_left_out: false }
  prove is_same_call(source, top, woken.outer[depth], ways)
  outer = state.stack.outer + [top]
  enters_next_kept(source, target, outer, stack, signal, depth + 1, state.ways)
  prove top.instruction(target) is :resume(_, callee, _, handler)
    and callee == stack.frame(depth + 1).function
    and (handler is none or state.ways.has_return) == ways.has_return
  prove state.step(target, answer) == State {
    stack: Stack { outer, top: entry_for(source, target, stack, depth + 1), signal },
    unread: unread_for(source, stack, depth + 1),
    written: [],
    ways: state.ways,
  }
}

proof fn receive_step(
  source: Script,
  target: Script,
  state: State,
  stack: Stack,
  signal: Signal,
  answer: Word,
) {
  spec (top, frame, woken) = (state.stack.top, stack.top, stack.woken(source, signal))

  require is_rewriting_of(source, target),
    is_resuming_at(source, target, state, stack, stack.outer.size)
  require top.position == ending_of(source, frame), state.stack.signal == signal

  claim top.instruction(target) is :receive(_, _)
    and steps_alike(source, target, state, woken, answer)

  (next_state, next) = (state.step(target, answer), woken.step(source, answer))
  code_at(source, target, frame)
  stubs_are_free(source, target, frame)
  prove woken.is_reached(source)
  prove top.instruction(target) is :receive(to, handler)
    and frame.instruction(source) == :wait(to, handler)
  prove state.written_position(target) == frame.position
  match signal {
    :key(_) => {
      with_fewer_ways(
        source,
        state.stack.outer,
        woken.outer,
        frame.ways_out(source, :both),
        frame.ways_out(source, :by_return),
      )
      goes_to(source, top, frame, next_state.stack.top, next.top)
      prove next.is_reached(source)
    }
    :interrupt(code) => {
      with_fewer_ways(
        source,
        state.stack.outer,
        woken.outer,
        frame.ways_out(source, :both),
        frame.ways_out(source, :by_raise),
      )
      raises_match(source, target, state.stack, woken, code)
    }
  }
}

// ## One step in any phase

// The next instruction is one of the blocking script's own, and isn't a wait.
pub spec fn takes_own_step(source: Script, target: Script, state: State, stack: Stack) -> Bool {
  is_in_step(source, target, state, stack) and stack.top.instruction(source) is not :wait(_, _)
}

pub proof fn step_with_no_signal(
  source: Script,
  target: Script,
  state: State,
  stack: Stack,
  answer: Word,
) {
  spec next_state = state.step(target, answer)

  require is_rewriting_of(source, target)
  require is_running(source, target, state, stack) or is_pausing(source, state, stack)

  claim if takes_own_step(source, target, state, stack) {
    steps_alike(source, target, state, stack, answer)
  } else {
    is_quiet(target, state, answer)
      and paths.callee_of(state.stack.top.instruction(target)) is none
      and if state.is_done_pausing(target) {
        has_paused(source, stack, next_state.written)
      } else {
        next_state.stack.signal is none
          and if is_running(source, target, state, stack)
              and not is_in_step(source, target, state, stack) {
                is_running(source, target, next_state, stack)
              } else {
                is_pausing(source, next_state, stack)
              }
      }
  }

  if is_in_step(source, target, state, stack) {
    match stack.top.instruction(source) {
      :call(_, _, _, _) => call_step(source, target, state, stack, answer)
      :finish(_) => return_step(source, target, state, stack, answer)
      :wait(_, _) => wait_step(source, target, state, stack, answer)
      else => if stack.raising(source) is none {
        plain_step(source, target, state, stack, answer)
      } else {
        raise_step(source, target, state, stack, answer)
      }
    }
  } else if is_running(source, target, state, stack) {
    // It's an instruction that the pass added, so the blocking script stays where it is.
    prove is_running(source, target, next_state, stack)
  } else {
    prove every depth in 0..stack.outer.size + 1 {
      if is_pausing_at(source, state, stack, depth) {
        is_quiet(target, state, answer)
          and paths.callee_of(state.stack.top.instruction(target)) is none
          and if state.is_done_pausing(target) {
            has_paused(source, stack, next_state.written)
          } else {
            is_pausing(source, next_state, stack) and next_state.stack.signal is none
          }
      }
    } by {
      pausing_step(source, target, state, stack, depth, answer)
    }
  }
}

// A `receive` does what the wait does, and any call before it is one of the record's.
pub spec fn resumes_alike(
  source: Script,
  target: Script,
  state: State,
  stack: Stack,
  signal: Signal,
  answer: Word,
) -> Bool {
  (instruction, woken) = (state.stack.top.instruction(target), stack.woken(source, signal))
  if instruction is :receive(_, _) { return steps_alike(source, target, state, woken, answer) }
  goes_on_resuming(source, target, state, stack, answer)
    and (paths.callee_of(instruction) is none or state.stack.outer.size + 2 <= woken.depth())
}

pub proof fn step_with_signal(
  source: Script,
  target: Script,
  state: State,
  stack: Stack,
  signal: Signal,
  answer: Word,
) {
  require is_rewriting_of(source, target),
    is_resuming(source, target, state, stack),
    state.stack.signal == signal
  claim resumes_alike(source, target, state, stack, signal, answer)

  prove every depth in 0..stack.outer.size + 1 {
    if is_resuming_at(source, target, state, stack, depth) {
      resumes_alike(source, target, state, stack, signal, answer)
    }
  } by {
    if state.stack.top.position == ending_of(source, stack.frame(depth)) {
      if depth < stack.outer.size {
        resume_step(source, target, state, stack, depth, signal, answer)
      } else {
        receive_step(source, target, state, stack, signal, answer)
      }
    } else if state.stack.top.position == back_of(source, stack.frame(depth)) {
      restore_step(source, target, state, stack, depth, answer)
    } else {
      dispatch_step(source, target, state, stack, depth, answer)
    }
  }
}

// ## What a step costs

pub proof fn running_costs(source: Script, target: Script, state: State, stack: Stack) {
  require is_rewriting_of(source, target), is_running(source, target, state, stack)
  claim state.cost(target) == if is_in_step(source, target, state, stack) { 1 } else { 0 }
  claim not state.stack.top.instruction(target).adds_to_record()

  own_instruction_counts(source, target, stack.top)
}

pub proof fn pausing_is_free(source: Script, target: Script, state: State, stack: Stack) {
  require is_rewriting_of(source, target), is_pausing(source, state, stack)
  claim state.cost(target) == 0 and state.stack.top.instruction(target).adds_to_record()

  prove every depth in 0..stack.outer.size + 1 {
    if is_pausing_at(source, state, stack, depth) {
      state.stack.top.instruction(target).adds_to_record()
    }
  } by {
    if state.stack.top.position != back_of(source, stack.frame(depth)) - 1 {
      save_step(source, target, state, stack, depth, 0)
    } else {
      pause_is_right(source, target, state, stack, depth, 0)
    }
  }
}

pub proof fn resuming_is_free(source: Script, target: Script, state: State, stack: Stack) {
  require is_rewriting_of(source, target), is_resuming(source, target, state, stack)
  claim state.cost(target) == 0

  prove every depth in 0..stack.outer.size + 1 {
    if is_resuming_at(source, target, state, stack, depth) { state.cost(target) == 0 }
  } by {
    dropping.call_at_wait(source, stack, depth)
    stubs_are_free(source, target, stack.frame(depth))
  }
}
