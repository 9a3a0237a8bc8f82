// A blocking script does the same without the callers of a function that will never return. So a
// record can leave them out, and the rewritten script need only keep pace with what's left.

import ../blocking { Stack, Word }
import ../paths
import ../script { Script }

// `inner` is the whole stack, or else lacks only calls that it can't return to.
pub spec fn stands_for(source: Script, inner: Stack, whole: Stack) -> Bool {
  dropped = whole.outer.size - inner.outer.size
  first = inner.frame(0)
  dropped >= 0
    and inner == whole.inward_from(dropped)
    and (dropped == 0 or not (first.can_return(source) or first.instruction(source) is :finish(_)))
}

pub proof fn steps_alike(source: Script, inner: Stack, whole: Stack, input: Word) {
  require stands_for(source, inner, whole), inner.is_reached(source)
  claim stands_for(source, inner.step(source, input), whole.step(source, input))

  dropped = whole.outer.size - inner.outer.size
  if dropped > 0 { stays_inside(source, inner, input) }
}

// If the outermost function has no path to a `return`, it has none after a step either.
proof fn stays_inside(source: Script, stack: Stack, input: Word) {
  spec first = stack.frame(0)
  spec next = stack.step(source, input).frame(0)

  require stack.is_reached(source),
    not first.can_return(source),
    first.instruction(source) is not :finish(_)

  claim not next.can_return(source) and next.instruction(source) is not :finish(_)

  if 0 <= next.position < paths.code_of(source, next.function).size {
    paths.leaves_now_or_later(source, next.function, next.position, script.returned)
  }
}

pub proof fn needed_stands_for_all(source: Script, whole: Stack) {
  require whole.needed(source).is_waiting(source)
  claim stands_for(source, whole.needed(source), whole)
}

pub proof fn items_are_alike(source: Script, whole: Stack, dropped: Int, depth: Int) {
  require 0 <= dropped <= whole.outer.size, depth >= 0
  decreases whole.outer.size + 1 - depth
  claim whole.inward_from(dropped).items_from(source, depth)
    == whole.items_from(source, dropped + depth)

  if dropped + depth <= whole.outer.size { items_are_alike(source, whole, dropped, depth + 1) }
}

pub proof fn inner_calls_wait(source: Script, whole: Stack, dropped: Int) {
  spec inner = whole.inward_from(dropped)

  require 0 <= dropped <= whole.outer.size,
    whole.is_reached(source),
    whole.top.instruction(source) is :wait(_, _)
  require every i in dropped..whole.outer.size + 1 { whole.frame(i).can_pause(source) }

  claim inner.is_waiting(source)
}
