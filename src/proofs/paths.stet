// The one-step rules that follow from the definitions by paths.

part of paths

pub proof fn entry_is_reached(source: Script, id: Int, position: Int) {
  require is_entry(code_of(source, id), position)
  claim is_reached(source, id, position)

  prove is_reached_within(source, id, position, Steps { count: 1 }.count)
}

proof fn more_steps_reach(source: Script, id: Int, position: Int, steps: Int, more: Int) {
  require is_reached_within(source, id, position, steps), steps <= more
  decreases steps
  claim is_reached_within(source, id, position, more)

  prove every other: Size {
    every from in 0..code_of(source, other).size {
      if is_reached_within(source, other, from, steps - 1) {
        is_reached_within(source, other, from, more - 1)
      }
    }
  } by {
    more_steps_reach(source, other, from, steps - 1, more - 1)
  }
}

pub proof fn successor_is_reached(source: Script, id: Int, from: Int, to: Int) {
  require 0 <= from < code_of(source, id).size, 0 <= to < code_of(source, id).size
  require is_reached(source, id, from), leads_to(source, code_of(source, id)[from], from, to)
  claim is_reached(source, id, to)

  instruction = code_of(source, id)[from]
  prove every steps: Steps {
    if is_reached_within(source, id, from, steps.count) { is_reached(source, id, to) }
  } by {
    if not jumps_to(instruction, to) and callee_of(instruction) is some(callee) {
      prove every end, last in code_of(source, callee) {
        every inner: Steps {
          if last is :finish(_) and is_reached_within(source, callee, end, inner.count) {
            is_reached(source, id, to)
          }
        }
      } by {
        both = max(steps.count, inner.count)
        more_steps_reach(source, id, from, steps.count, both)
        more_steps_reach(source, callee, end, inner.count, both)
        prove is_reached_within(source, id, to, Steps { count: both + 1 }.count)
      }
    } else {
      prove is_reached_within(source, id, to, Steps { count: steps.count + 1 }.count)
    }
  }
}

pub proof fn holding_up_waits(source: Script, id: Int, position: Int) {
  require 0 <= position < code_of(source, id).size
  require is_reached(source, id, position), holds_up(source, code_of(source, id)[position])
  claim might_wait(source, id)

  if callee_of(code_of(source, id)[position]) is some(callee) {
    prove every calls: Steps {
      if waits_within(source, callee, calls.count) { might_wait(source, id) }
    } by {
      prove waits_within(source, id, Steps { count: calls.count + 1 }.count)
    }
  }
}

pub proof fn live_is_read_or_outlasts(source: Script, id: Int, position: Int, register: Register) {
  require 0 <= position < code_of(source, id).size
  claim is_live(source, id, position, register)
    == (reads(code_of(source, id)[position], register)
      or outlasts(source, id, position, register, :both))

  code = code_of(source, id)
  if reads(code[position], register) {
    prove is_read_within(source, id, position, register, Steps { count: 1 }.count)
  } else {
    prove every next in 0..code.size {
      every steps: Steps {
        if not overwrites(code[position], register)
            and leads_to(source, code[position], position, next)
            and is_read_within(source, id, next, register, steps.count) {
          is_live(source, id, position, register)
        }
      }
    } by {
      prove is_read_within(source, id, position, register, Steps { count: steps.count + 1 }.count)
    }
  }
}

pub proof fn leaves_now_or_later(source: Script, id: Int, position: Int, way_out: Int) {
  spec code = code_of(source, id)

  require 0 <= position < code.size

  claim leads_out(source, id, position, way_out)
    == (leads_to(source, code[position], position, way_out) or any next in 0..code.size {
      leads_to(source, code[position], position, next) and leads_out(source, id, next, way_out)
    })

  if leads_to(source, code[position], position, way_out) {
    prove leaves_within(source, id, position, way_out, Steps { count: 1 }.count)
  } else {
    prove every next in 0..code.size {
      every steps: Steps {
        if leads_to(source, code[position], position, next)
            and leaves_within(source, id, next, way_out, steps.count) {
          leads_out(source, id, position, way_out)
        }
      }
    } by {
      prove leaves_within(source, id, position, way_out, Steps { count: steps.count + 1 }.count)
    }
  }
}
