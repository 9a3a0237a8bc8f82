// Says when a call of `start`, `resume` or `interrupt` has done what the blocking script would.

part of machine

// The program is what the pass makes of this blocking script.
spec fn Program.runs(self, source: Script) -> Bool { is_rewriting_of(source, @script) }

// Whatever the pass emits is loaded, as a program that the claims about runs apply to.
pub proof fn rewritten_bytes_load(blocking_bytes: [u8]) {
  claim if bytecode.decode(blocking_bytes) returns before
      and pass.rewrite(blocking_bytes) returns bytes
      and bytecode.decode(bytes) returns _ {
    (Program.load(bytes) never fails)
      and if Program.load(bytes) returns program { program.runs(before.script) }
  }

  prove every source: Script {
    every target: Script {
      if is_rewriting_of(source, target) { is_runnable(target) }
    }
  } by {
    rewritten_is_runnable(source, target)
  }
}

// The record has the checksum that this program would give it.
spec fn Program.recognizes(self, given: Record) -> Bool {
  checksum.is_intact(given.bytes, @fingerprint)
}

// The record takes at most 2.2 KB for each call that the program allows.
spec fn Program.bounds(self, given: Record) -> Bool { given.bytes.size <= 2200 * @max_depth }

// All but its checksum.
spec fn Record.fields(self) -> [u8] { @bytes[..max(@bytes.size - checksum.size, 0)] }

// Any load of the same bytecode recognizes a record, and none does if one byte of it has changed.
pub proof fn records_keep_to_their_bytecode(bytes: [u8], other_bytes: [u8], given: Record) {
  claim if Program.load(bytes) returns maker
      and maker.recognizes(given)
      and Program.load(other_bytes) returns other {
    (if bytes == other_bytes { other.recognizes(given) })
      and if differ_in_one_byte(bytes, other_bytes) { not other.recognizes(given) }
  }

  if differ_in_one_byte(bytes, other_bytes) { checksum.changed_byte_shows(0, bytes, other_bytes) }
  prove every one: Checksum {
    every other: Checksum {
      if checksum.is_intact(given.bytes, one) and other != one {
        not checksum.is_intact(given.bytes, other)
      }
    }
  } by {
    checksum.other_fingerprint_shows(given.bytes, one, other)
  }
}

// The actions that the host has done during the call, in order.
spec fn actions_done() -> [Action] {
  ask.calls.filter_map(call => if call.result is some(:done(_, action)) { action } else { none })
}

spec fn Program.at_start(self, source: Script, id: Int, arguments: [Word]) -> Origin {
  Origin { source, start: Stack.starting(id, arguments), max_depth: @max_depth }
}

spec fn Program.after_wait(self, source: Script, waiting: Stack, signal: Signal) -> Origin {
  Origin { source, start: waiting.woken(source, signal), max_depth: @max_depth }
}

// The blocking script has this outcome, and needs no more steps for it than the limit allows.
pub spec fn ends_with(
  origin: Origin,
  max_steps: Size?,
  actions: [Action],
  outcome: Outcome,
) -> Bool {
  opaque

  any steps: paths.Steps {
    is_within(steps.count, max_steps) and ends_after(origin, steps.count, actions, outcome)
  }
}

// The same for a fault, unless it's that the blocking script needs more.
pub spec fn faults_with(origin: Origin, max_steps: Size?, actions: [Action], fault: Fault) -> Bool {
  opaque

  if fault.cause == :out_of_steps {
    return max_steps is some(limit) and runs_out(origin, limit, actions, fault)
  }

  any steps: paths.Steps {
    is_within(steps.count, max_steps) and faults_after(origin, steps.count, actions, fault)
  }
}

spec fn is_within(steps: Int, max_steps: Size?) -> Bool {
  if max_steps is some(limit) { steps <= limit } else { true }
}

// The blocking script does the same actions, and then returns the same value, or comes to a wait
// that the record is exactly right for. If the host was busy, it comes to its first action.
spec fn ends_after(origin: Origin, steps: Int, actions: [Action], outcome: Outcome) -> Bool {
  match outcome {
    :finished(value) => returns_value(origin, steps, actions, value)
    :waiting(waiting) => any end: Stack {
      ends_at(origin, steps, actions, end) and end.is_saved_in(origin.source, waiting.fields())
    }
    :busy(_) => actions.size == 0 and any end: Stack {
      ends_at(origin, steps, actions, end) and end.is_at_action(origin.source)
    }
  }
}

spec fn returns_value(origin: Origin, steps: Int, actions: [Action], value: Int) -> Bool {
  any end: Stack {
    ends_at(origin, steps, actions, end)
      and end.ending(origin.source) is some(:returns(expected))
      and value == expected
  }
}

// It does the same actions, and then has the same fault in the same place. A record that's too deep
// does nothing.
spec fn faults_after(origin: Origin, steps: Int, actions: [Action], fault: Fault) -> Bool {
  opaque

  if origin.is_too_deep() { return fault.cause == :too_deep and actions.size == 0 }
  any end: Stack {
    ends_at(origin, steps, actions, end)
      and is_fault_of(origin.source, origin.max_depth, end, fault)
  }
}

// It does the same actions in these steps, and the instruction at the fault would be one more.
spec fn runs_out(origin: Origin, steps: Int, actions: [Action], fault: Fault) -> Bool {
  opaque

  any end: Stack {
    runs_to(origin, steps, actions, end)
      and end.cost() > 0
      and is_place_of(origin.source, end, fault)
  }
}

spec fn is_place_of(source: Script, stack: Stack, fault: Fault) -> Bool {
  0 <= stack.top.function < source.functions.size
    and fault.function == source.functions[stack.top.function].name
    and fault.position == stack.top.position
}

spec fn is_fault_of(source: Script, limit: Int, stack: Stack, fault: Fault) -> Bool {
  is_place_of(source, stack, fault)
    and if fault.cause is :too_deep {
      stack.calls_past(source, limit)
    } else if fault.cause is :busy {
      stack.is_at_action(source)
    } else {
      is_cause_of(stack.ending(source), fault.cause)
    }
}

spec fn is_cause_of(ending: blocking.Ending?, cause: Cause) -> Bool {
  match cause {
    :overflow => ending is some(:overflows)
    :division_by_zero => ending is some(:divides_by_zero)
    :raised(code) => ending is some(:raises(expected)) and code == expected
    :too_deep | :out_of_steps | :busy => false
  }
}
