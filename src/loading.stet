// Checks bytecode, and works out what its runs will need to know of it.

part of machine

// Refuses bytecode that could block, or could read its record after an action, so that no caller
// finds that out halfway through a payment. It also refuses any that could save a register more
// than once in a call, and so take all the memory.
//
// A script may have `max_depth` calls in progress. The outermost counts, but is always entered.
pub fn Program.load(bytes: [u8], max_depth: Size = 10_000) -> Program
    fails bytecode.Malformed | script.Invalid {
  claim never panics
  claim terminates
  claim succeeds == (bytecode.decode(bytes) returns decoded and is_runnable(decoded.script))
  claim if succeeds { result.script == bytecode.decode(bytes).script }
  claim if succeeds { result.fingerprint == checksum.checksum_of(0, bytes) }
  claim if succeeds { result.max_depth == max(max_depth, 1) }

  source = bytecode.decode(bytes).script
  flow = analyze(source)
  var ids = Map<Text, FunctionId>(), resumable = List<FunctionId>()
  for id, function in source.functions {
    invariant has_names(ids, source, id) and has_resumable(resumable, source, id)
    invariant every earlier in 0..id {
      every position in 0..source.functions[earlier].code.size {
        is_runnable_at(source, earlier, position)
      }
    }

    ids[function.name] = id
    if function.resume_entry() is not none { resumable.push(id) }
    for position, instruction in function.code {
      invariant every earlier in 0..position { is_runnable_at(source, id, earlier) }

      if flow.functions[id].is_reached[position] and blocks(source, instruction) {
        fail function.invalid(position, :not_rewritten)
      }

      if resuming_flaw(function.code, position) is some(flaw) {
        fail function.invalid(position, flaw)
      }

      if flow.functions[id].is_reached[position]
          and pausing_flaw(function.code, position) is some(flaw) {
        fail function.invalid(position, flaw)
      }
    }
  }

  Program {
    register_counts: source.functions.map(register_count),
    is_step: source.functions.map(steps_in),
    script: source,
    ids,
    resumable,
    fingerprint: checksum.fingerprint_of(bytes),
    max_depth: max(max_depth, 1),
  }
}

// A plain call has nowhere to go if its callee pauses.
inline fn blocks(source: Script, instruction: Instruction) -> Bool {
  instruction is :wait(_, _)
    or (instruction is :call(_, callee, _, _)
      and source.functions[callee].resume_entry() is not none)
}

// The instructions for resuming have to be kept apart from the rest. The only way in is by a resume
// entry, and the only way out is by a `receive`, so a record is used up before the first action.
fn resuming_flaw(code: [Instruction], position: Position) -> Flaw? {
  proved require position < code.size
    and (position + 1 < code.size or not code[position].falls_through())
  proved require every at: Position {
    if paths.jumps_to(code[position], at) or paths.raises_to(code[position], at, true) {
      at < code.size
    }
  }

  claim never panics
  claim (result is none) == keeps_resuming_apart(code, position)

  instruction = code[position]
  if position == 0 and instruction.is_for_resuming() { return :resumes_unasked }

  // What follows a `resume` runs only once its callee has received the keypress.
  stays_resuming = instruction is :dispatch(_) | :restore(_) | :restore_by_way(_)
  var strays =
    instruction.falls_through() and code[position + 1].is_for_resuming() != stays_resuming
  spec var visits = 0
  instruction.each_target(target => {
    invariant if instruction is :dispatch(targets) {
      visits <= targets.size
        and strays == any i in 0..visits { not code[targets[i]].is_for_resuming() }
    }

    spec visits += 1
    if code[target].is_for_resuming() != stays_resuming { strays = true }
  })

  if instruction.handler() is some(handler) and code[handler.target].is_for_resuming() {
    strays = true
  }

  if not strays { none } else if stays_resuming { :resumes_halfway } else { :resumes_unasked }
}

// A call that's pausing may save each register once, and then has to go straight out to a caller.
// So `max_depth` limits the size of a record.
fn pausing_flaw(code: [Instruction], position: Position) -> Flaw? {
  proved require position < code.size
    and (position + 1 < code.size or not code[position].falls_through())
  proved require if code[position].on_pause() is some(out) { out < code.size }
  claim never panics
  claim (result is none) == goes_on_pausing(code, position)

  instruction = code[position]
  if instruction.on_pause() is some(out) and not code[out].adds_to_record() {
    return :pauses_halfway
  }

  if not instruction.is_save() { return none }
  if not code[position + 1].adds_to_record() { return :pauses_halfway }
  if code[position + 1].is_save() { return :saves_again }
  if saves_a_register_twice(instruction) { :repeated_register } else { none }
}

inline fn saves_a_register_twice(instruction: Instruction) -> Bool {
  match instruction {
    :save(live) => has_repeat(live)
    :save_by_way(lists) =>
      has_repeat(lists.by_return) or has_repeat(lists.by_raise) or has_repeat(lists.both)
    else => false
  }
}

fn has_repeat(registers: [Register]) -> Bool {
  claim result == not are_distinct(registers)

  var is_seen = [false; 256]
  for register in registers {
    if is_seen[register] { return true }
    is_seen[register] = true
  }

  false
}

fn steps_in(function: Function) -> List<Bool> {
  List.filled_by(function.code.size, position => counting.is_step(function.code, position))
}
