// Which ways back to a call stay open, and why the calls that have none can be left out. It's all
// about the blocking script.

import ../blocking { Frame, Stack }
import ../pass { has_catch }
import ../paths { code_of }
import ../script { Script, Ways, raised, returned }

pub spec fn is_within(some_ways: Ways, all_ways: Ways) -> Bool {
  (all_ways.has_return or not some_ways.has_return)
    and (all_ways.has_raise or not some_ways.has_raise)
}

pub spec fn ways_from(source: Script, frame: Frame) -> Ways {
  paths.ways_from(source, frame.function, frame.position)
}

// A raise is only among the ways if the frame's instruction may raise.
pub spec fn is_possible(source: Script, frame: Frame, ways: Ways) -> Bool {
  not ways.has_raise or paths.may_raise(source, frame.instruction(source))
}

// No way out opens as a function runs.
pub proof fn step_opens_no_way(source: Script, frame: Frame, next: Int) {
  require frame.is_reached(source), 0 <= next < code_of(source, frame.function).size
  require paths.leads_to(source, frame.instruction(source), frame.position, next)
  claim is_within(paths.ways_from(source, frame.function, next), ways_from(source, frame))

  paths.leaves_now_or_later(source, frame.function, frame.position, returned)

  // The same goes for the other way out.
  paths.leaves_now_or_later(source, frame.function, frame.position, raised)
}

pub proof fn ending_opens_no_way(source: Script, frame: Frame, ways: Ways) {
  require frame.is_reached(source), is_possible(source, frame, ways)
  claim is_within(frame.ways_out(source, ways), ways_from(source, frame))

  paths.leaves_now_or_later(source, frame.function, frame.position, returned)

  // The same goes for the other way out.
  paths.leaves_now_or_later(source, frame.function, frame.position, raised)
}

pub proof fn raise_is_possible(source: Script, frame: Frame) {
  require frame.is_reached(source), ways_from(source, frame).has_raise
  claim paths.can_raise(source, frame.function)

  paths.way_out_is_reached(source, frame.function, frame.position, raised)
}

// What's so of each call at a wait. In a script with no `catch`, a raise is always open.
pub proof fn call_at_wait(source: Script, stack: Stack, depth: Int) {
  spec ways = stack.ways_at(source, depth)

  require stack.is_waiting(source), 0 <= depth <= stack.outer.size
  decreases stack.outer.size - depth

  claim stack.frame(depth).can_pause(source) and is_possible(source, stack.frame(depth), ways)
  claim has_catch(source) or ways.has_raise

  if depth < stack.outer.size {
    (callee, inner) = (stack.frame(depth + 1), stack.ways_at(source, depth + 1))
    call_at_wait(source, stack, depth + 1)
    paths.holding_up_waits(source, callee.function, callee.position)
    ending_opens_no_way(source, callee, inner)
    if ways.has_raise { raise_is_possible(source, callee) }
  }
}

// A call that there's no way back to passes the ways on as they are.
pub proof fn ways_pass_through(source: Script, frame: Frame, ways: Ways) {
  require frame.is_reached(source), not frame.has_way_back(source, ways)
  claim frame.ways_out(source, ways) == ways
}

// The calls from `first` up to `end` add nothing to the record.
pub proof fn calls_are_passed_over(source: Script, stack: Stack, first: Int, end: Int) {
  spec ways = stack.ways_at(source, end - 1)

  require stack.is_reached(source), 0 <= first <= end <= stack.outer.size
  require every i in first..end { not stack.frame(i).has_way_back(source, ways) }
  decreases end - first

  claim stack.ways_at(source, first - 1) == ways
    and stack.items_from(source, first) == stack.items_from(source, end)

  if first < end { calls_are_passed_over(source, stack, first + 1, end) }
}

// The first call that's kept, going inward from the one at `depth`.
pub spec fn next_kept(source: Script, stack: Stack, depth: Int) -> Int {
  decreases stack.outer.size - depth
  claim if depth <= stack.outer.size { depth <= result <= stack.outer.size }
  claim stack.keeps(source, result)

  if depth >= stack.outer.size or stack.keeps(source, depth) {
    depth
  } else {
    next_kept(source, stack, depth + 1)
  }
}
