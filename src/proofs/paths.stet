// The one-step rules that follow from the definitions by paths.

part of paths

pub proof fn entry_is_reached(source: Script, id: Int, position: Int) {
  require is_entry(code_of(source, id), position)
  claim is_reached(source, id, position)

  prove is_reached_within(source, id, position, Steps { count: 1 }.count)
}

proof fn more_steps_reach(source: Script, id: Int, position: Int, steps: Int, more: Int) {
  require is_reached_within(source, id, position, steps), steps <= more
  decreases steps
  claim is_reached_within(source, id, position, more)

  prove every other in 0..source.functions.size {
    every from in raised..code_of(source, other).size {
      if is_reached_within(source, other, from, steps - 1) {
        is_reached_within(source, other, from, more - 1)
      }
    }
  } by {
    more_steps_reach(source, other, from, steps - 1, more - 1)
  }
}

pub proof fn successor_is_reached(source: Script, id: Int, from: Int, to: Int) {
  require 0 <= from < code_of(source, id).size, raised <= to < code_of(source, id).size
  require is_reached(source, id, from), leads_to(source, code_of(source, id)[from], from, to)
  claim is_reached(source, id, to)

  instruction = code_of(source, id)[from]
  prove every steps: Steps {
    if is_reached_within(source, id, from, steps.count) { is_reached(source, id, to) }
  } by {
    if passes_to(instruction, from, to, false) or raises_to(instruction, to, false) {
      prove is_reached_within(source, id, to, Steps { count: steps.count + 1 }.count)
    } else {
      callee = callee_of(instruction) else -1
      way_out = if continues_to(source, instruction, from, to) { returned } else { raised }
      prove is_reached(source, callee, way_out)
      prove every inner: Steps {
        if is_reached_within(source, callee, way_out, inner.count) { is_reached(source, id, to) }
      } by {
        both = max(steps.count, inner.count)

        // The paths to the call and through the callee both fit in that many steps.
        more_steps_reach(source, id, from, steps.count, both)
        more_steps_reach(source, callee, way_out, inner.count, both)
        prove is_reached_within(source, id, to, Steps { count: both + 1 }.count)
      }
    }
  }
}

pub proof fn holding_up_waits(source: Script, id: Int, position: Int) {
  require 0 <= position < code_of(source, id).size
  require is_reached(source, id, position), holds_up(source, code_of(source, id)[position])
  claim might_wait(source, id)

  if callee_of(code_of(source, id)[position]) is some(callee) {
    prove every calls: Steps {
      if waits_within(source, callee, calls.count) { might_wait(source, id) }
    } by {
      prove waits_within(source, id, Steps { count: calls.count + 1 }.count)
    }
  }
}

pub proof fn live_is_read_or_outlasts(source: Script, id: Int, position: Int, register: Register) {
  require 0 <= position < code_of(source, id).size
  claim is_live(source, id, position, register)
    == (reads(code_of(source, id)[position], register)
      or outlasts(source, id, position, register, :both))

  code = code_of(source, id)
  if reads(code[position], register) {
    prove is_read_within(source, id, position, register, Steps { count: 1 }.count)
  } else {
    prove every next in 0..code.size {
      every steps: Steps {
        if not overwrites(code[position], register)
            and continues_to(source, code[position], position, next)
            and is_read_within(source, id, next, register, steps.count) {
          is_live(source, id, position, register)
        }
      }
    } by {
      prove is_read_within(source, id, position, register, Steps { count: steps.count + 1 }.count)
    }

    if handler_at(source, code[position]) is some(handler) and handler.register != register {
      prove every steps: Steps {
        if is_read_within(source, id, handler.target, register, steps.count) {
          is_live(source, id, position, register)
        }
      } by {
        prove is_read_within(source, id, position, register, Steps { count: steps.count + 1 }.count)
      }
    }
  }
}

pub proof fn leaves_now_or_later(source: Script, id: Int, position: Int, way_out: Int) {
  spec code = code_of(source, id)

  require 0 <= position < code.size

  claim leads_out(source, id, position, way_out)
    == (leads_to(source, code[position], position, way_out) or any next in 0..code.size {
      leads_to(source, code[position], position, next) and leads_out(source, id, next, way_out)
    })

  if leads_to(source, code[position], position, way_out) {
    prove leaves_within(source, id, position, way_out, Steps { count: 1 }.count)
  } else {
    prove every next in 0..code.size {
      every steps: Steps {
        if leads_to(source, code[position], position, next)
            and leaves_within(source, id, next, way_out, steps.count) {
          leads_out(source, id, position, way_out)
        }
      }
    } by {
      prove leaves_within(source, id, position, way_out, Steps { count: steps.count + 1 }.count)
    }
  }
}

// A function has each way out that's open from a position that's reached.
pub proof fn way_out_is_reached(source: Script, id: Int, position: Int, way_out: Int) {
  require is_reached(source, id, position),
    leads_out(source, id, position, way_out),
    raised <= way_out < 0
  claim is_reached(source, id, way_out)

  prove every steps: Steps {
    if leaves_within(source, id, position, way_out, steps.count) { is_reached(source, id, way_out) }
  } by {
    near_way_out_is_reached(source, id, position, way_out, steps.count)
  }
}

proof fn near_way_out_is_reached(source: Script, id: Int, position: Int, way_out: Int, steps: Int) {
  spec code = code_of(source, id)

  require is_reached(source, id, position),
    leaves_within(source, id, position, way_out, steps),
    raised <= way_out < 0
  decreases steps

  claim is_reached(source, id, way_out)

  if leads_to(source, code[position], position, way_out) {
    successor_is_reached(source, id, position, way_out)
  }

  prove every next in 0..code.size {
    if leads_to(source, code[position], position, next)
        and leaves_within(source, id, next, way_out, steps - 1) {
      is_reached(source, id, way_out)
    }
  } by {
    near_way_out_is_reached(source, id, next, way_out, steps - 1)
  }
}

pub proof fn ascending_lists_agree(left: [Register], right: [Register]) {
  require is_ascending(left), is_ascending(right)
  require every register: Register { left.has(register) == right.has(register) }
  claim left == right

  prove every register in left { right.has(register) }
  prove every register in right { left.has(register) }
}
