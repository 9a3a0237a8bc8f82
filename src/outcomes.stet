// Says when a call of `start` or `resume` has done what the blocking script would.

part of machine

// The program is what the pass makes of this blocking script.
spec fn Program.runs(self, source: Script) -> Bool { is_rewriting_of(source, @script) }

// Whatever the pass emits is loaded, as a program that `start` and `resume`'s claims apply to.
pub proof fn rewritten_bytes_load(blocking_bytes: [u8]) {
  claim if bytecode.decode(blocking_bytes) returns before
      and pass.rewrite(blocking_bytes) returns bytes
      and bytecode.decode(bytes) returns _ {
    (Program.load(bytes) never fails)
      and if Program.load(bytes) returns program { program.runs(before.script) }
  }

  prove every source: Script {
    every target: Script {
      if is_rewriting_of(source, target) { is_runnable(target) }
    }
  } by {
    rewritten_is_runnable(source, target)
  }
}

// The record has the checksum that this program would give it.
spec fn Program.recognizes(self, given: Record) -> Bool {
  checksum.is_intact(given.bytes, @fingerprint)
}

// All but its checksum.
spec fn Record.fields(self) -> [u8] { @bytes[..max(@bytes.size - checksum.size, 0)] }

// Any load of the same bytecode recognizes a record, and none does if one byte of it has changed.
pub proof fn records_keep_to_their_bytecode(bytes: [u8], other_bytes: [u8], given: Record) {
  claim if Program.load(bytes) returns maker
      and maker.recognizes(given)
      and Program.load(other_bytes) returns other {
    (if bytes == other_bytes { other.recognizes(given) })
      and if differ_in_one_byte(bytes, other_bytes) { not other.recognizes(given) }
  }

  if differ_in_one_byte(bytes, other_bytes) { checksum.changed_byte_shows(0, bytes, other_bytes) }
  prove every one: Checksum {
    every other: Checksum {
      if checksum.is_intact(given.bytes, one) and other != one {
        not checksum.is_intact(given.bytes, other)
      }
    }
  } by {
    checksum.other_fingerprint_shows(given.bytes, one, other)
  }
}

// The actions that the host has done during the call, in order.
spec fn actions_done() -> [Action] {
  ask.calls.filter_map(call => call.result).map(reply => reply.action)
}

// From `start`, the blocking script does the same actions, and then returns the same value, or
// comes to a wait that the record is exactly right for.
pub spec fn ends_with(source: Script, start: Stack, actions: [Action], outcome: Outcome) -> Bool {
  match outcome {
    :finished(value) => returns_value(source, start, actions, value)
    :waiting(waiting) => any end: Stack {
      runs_to(source, start, actions, end) and end.is_saved_in(source, waiting.fields())
    }
  }
}

spec fn returns_value(source: Script, start: Stack, actions: [Action], value: Int) -> Bool {
  any end: Stack {
    runs_to(source, start, actions, end)
      and end.ending(source) is some(:returns(expected))
      and value == expected
  }
}

// It does the same actions, and then has the same fault in the same place. If the call ran out of
// steps, the blocking script may go on to do more.
pub spec fn faults_with(source: Script, start: Stack, actions: [Action], fault: Fault) -> Bool {
  if fault.cause == :out_of_steps { return gets_as_far(source, start, actions) }
  any end: Stack {
    runs_to(source, start, actions, end) and is_fault_of(source, end, fault)
  }
}

spec fn gets_as_far(source: Script, start: Stack, actions: [Action]) -> Bool {
  any end: Stack { runs_to(source, start, actions, end) }
}

spec fn is_fault_of(source: Script, stack: Stack, fault: Fault) -> Bool {
  0 <= stack.top.function < source.functions.size
    and fault.function == source.functions[stack.top.function].name
    and fault.position == stack.top.position
    and match stack.ending(source) {
      some(:overflows) => fault.cause == :overflow
      some(:divides_by_zero) => fault.cause == :division_by_zero
      else => false
    }
}
