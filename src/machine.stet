// Runs rewritten bytecode. It knows nothing about liveness: it saves and restores only what the
// code tells it to, and keeps nothing between one run and the next.

part stepping, outcomes, proofs/loading, proofs/machine, proofs/runs

import ./blocking { Action, Answers, Frame, Origin, Stack, Word, ends_at, runs_to }
import ./bytecode
import ./checksum { Checksum, differ_in_one_byte }
import ./counting
import ./flow { analyze }
import ./pass { is_rewriting_of }
import ./paths
import ./proofs/pausing { State }
import ./proofs/simulation
import ./record { BadRecord }
import ./script {
  Flaw, Function, FunctionId, Handler, Instruction, Operator, Position, Register, Script, Signal,
  Ways,
}

// All that's kept of a waiting caller. It can't be copied, so it can't be resumed twice by
// accident.
pub unique type Record { pub readonly bytes: List<u8> }

// For a record that was stored. Its bytes are checked when it's resumed.
pub fn Record.from_bytes(take bytes: List<u8>) -> Record { Record { bytes } }

// After `busy`, no action has been done, and the caller is still at the wait where they were.
pub unique type Outcome = finished(Int) | waiting(Record) | busy(Record)

// A host fails an action with this to say that it did nothing, and may be asked again.
pub data Busy {}

pub type BadStart = unknown_function | wrong_argument_count

BadStart is Shown {
  fn text(self) -> Text {
    match self {
      :unknown_function => "the program has no function of that name"
      :wrong_argument_count => "the function takes a different number of arguments"
    }
  }
}

pub table Cause    | message: Str {
  overflow         | "the result doesn't fit in 64 bits"
  division_by_zero | "division by zero"
  out_of_steps     | "it ran for more than max_steps"
  too_deep         | "it would have more than max_depth calls in progress"
  raised(Int)      | "nothing caught the code"
  busy             | "the host was busy, and the caller couldn't be kept waiting"
}

// Ends a script. The actions that it has done stay done.
pub data Fault { function: Text, position: Position, cause: Cause }

Fault is Shown {
  fn text(self) -> Text {
    code = if @cause is :raised(number) { " {number}" } else { "" }
    "{@function}, instruction {@position}: {@cause.message}{code}"
  }
}

pub type Program {
  script: Script,
  register_counts: List<Size>,  // By FunctionId.
  is_step: List<List<Bool>>,    // By FunctionId, and then by Position.
  ids: Map<Text, FunctionId>,
  resumable: List<FunctionId>,  // In ascending order. A record begins with a choice of these.
  fingerprint: Checksum,        // Of the bytecode. Each record's checksum carries on from it.
  max_depth: Size,
}
  claim @max_depth >= 1
  claim @script.is_valid() and @script.has_distinct_names() and is_runnable(@script)
  claim @register_counts.size == @script.functions.size
  claim every id, function in @script.functions { has_room(function, @register_counts[id]) }
  claim @is_step.size == @script.functions.size
  claim every id, marks in @is_step { marks_steps(marks, @script, id) }
  claim has_names(@ids, @script, @script.functions.size)
  claim has_resumable(@resumable, @script, @script.functions.size)

// Nothing that's reached could block, a record is used up before any other code runs, and nothing
// else runs once the next one has been begun.
pub spec fn is_runnable(source: Script) -> Bool {
  every id, function in source.functions {
    every position in 0..function.code.size { is_runnable_at(source, id, position) }
  }
}

pub spec fn is_runnable_at(source: Script, id: Int, position: Int) -> Bool {
  code = paths.code_of(source, id)
  0 <= position < code.size
    and keeps_resuming_apart(code, position)
    and if paths.is_reached(source, id, position) {
      not could_block(source, code[position]) and goes_on_pausing(code, position)
    }
}

pub spec fn could_block(source: Script, instruction: Instruction) -> Bool {
  instruction is :wait(_, _)
    or (instruction is :call(_, id, _, _)
      and id < source.functions.size
      and source.functions[id].is_resumable())
}

pub spec fn keeps_resuming_apart(code: [Instruction], position: Int) -> Bool {
  instruction = code.get(position) else return false
  (position > 0 or not instruction.is_for_resuming()) and every at, next in code {
    if paths.passes_to(instruction, position, at, true) or paths.raises_to(instruction, at, true) {
      next.is_for_resuming() == (instruction is :dispatch(_) | :restore(_) | :restore_by_way(_))
    }
  }
}

// What follows a callee's pause is a `save` or a pause. A `save` names no register twice, and what
// follows it is a pause.
pub spec fn goes_on_pausing(code: [Instruction], position: Int) -> Bool {
  here = code.get(position) else return false
  match here {
    :start(_, _, _, out, _) | :resume(_, _, out, _) =>
      code.get(out) is some(next) and next.adds_to_record()
    :save(_) | :save_by_way(_) => saves_each_once(here)
      and code.get(position + 1) is some(:pause(_) | :pause_alone(_) | :pause_by_way(_, _, _))
    else => true
  }
}

spec fn saves_each_once(instruction: Instruction) -> Bool {
  match instruction {
    :save(live) => are_distinct(live)
    :save_by_way(lists) =>
      are_distinct(lists.by_return) and are_distinct(lists.by_raise) and are_distinct(lists.both)
    else => true
  }
}

spec fn are_distinct(registers: [Register]) -> Bool {
  opaque

  claim if result { registers.size <= 256 } by {
    pigeonhole_in_range(registers, register => Int(register), 0, 256)
  }

  registers.all_distinct(register => Int(register))
}

// Refuses bytecode that could block, or could read its record after an action, so that no caller
// finds that out halfway through a payment. It also refuses any that could save a register more
// than once in a call, and so take all the memory.
//
// A script may have `max_depth` calls in progress. The outermost counts, but is always entered.
pub fn Program.load(bytes: [u8], max_depth: Size = 10_000) -> Program
    fails bytecode.Malformed | script.Invalid {
  claim never panics
  claim terminates
  claim succeeds == (bytecode.decode(bytes) returns decoded and is_runnable(decoded.script))
  claim if succeeds { result.script == bytecode.decode(bytes).script }
  claim if succeeds { result.fingerprint == checksum.checksum_of(0, bytes) }
  claim if succeeds { result.max_depth == max(max_depth, 1) }

  source = bytecode.decode(bytes).script
  flow = analyze(source)
  var ids = Map<Text, FunctionId>(), resumable = List<FunctionId>()
  for id, function in source.functions {
    invariant has_names(ids, source, id) and has_resumable(resumable, source, id)
    invariant every earlier in 0..id {
      every position in 0..source.functions[earlier].code.size {
        is_runnable_at(source, earlier, position)
      }
    }

    ids[function.name] = id
    if function.resume_entry() is not none { resumable.push(id) }
    for position, instruction in function.code {
      invariant every earlier in 0..position { is_runnable_at(source, id, earlier) }

      if flow.functions[id].is_reached[position] and blocks(source, instruction) {
        fail function.invalid(position, :not_rewritten)
      }

      if resuming_flaw(function.code, position) is some(flaw) {
        fail function.invalid(position, flaw)
      }

      if flow.functions[id].is_reached[position]
          and pausing_flaw(function.code, position) is some(flaw) {
        fail function.invalid(position, flaw)
      }
    }
  }

  Program {
    register_counts: source.functions.map(register_count),
    is_step: source.functions.map(steps_in),
    script: source,
    ids,
    resumable,
    fingerprint: checksum.fingerprint_of(bytes),
    max_depth: max(max_depth, 1),
  }
}

// A plain call has nowhere to go if its callee pauses.
inline fn blocks(source: Script, instruction: Instruction) -> Bool {
  instruction is :wait(_, _)
    or (instruction is :call(_, callee, _, _)
      and source.functions[callee].resume_entry() is not none)
}

// The instructions for resuming have to be kept apart from the rest. The only way in is by a resume
// entry, and the only way out is by a `receive`, so a record is used up before the first action.
fn resuming_flaw(code: [Instruction], position: Position) -> Flaw? {
  proved require position < code.size
    and (position + 1 < code.size or not code[position].falls_through())
  proved require every at: Position {
    if paths.jumps_to(code[position], at) or paths.raises_to(code[position], at, true) {
      at < code.size
    }
  }

  claim never panics
  claim (result is none) == keeps_resuming_apart(code, position)

  instruction = code[position]
  if position == 0 and instruction.is_for_resuming() { return :resumes_unasked }

  // What follows a `resume` runs only once its callee has received the keypress.
  stays_resuming = instruction is :dispatch(_) | :restore(_) | :restore_by_way(_)
  var strays =
    instruction.falls_through() and code[position + 1].is_for_resuming() != stays_resuming
  spec var visits = 0
  instruction.each_target(target => {
    invariant if instruction is :dispatch(targets) {
      visits <= targets.size
        and strays == any i in 0..visits { not code[targets[i]].is_for_resuming() }
    }

    spec visits += 1
    if code[target].is_for_resuming() != stays_resuming { strays = true }
  })

  if instruction.handler() is some(handler) and code[handler.target].is_for_resuming() {
    strays = true
  }

  if not strays { none } else if stays_resuming { :resumes_halfway } else { :resumes_unasked }
}

// A call that's pausing may save each register once, and then has to go straight out to a caller.
// So `max_depth` limits the size of a record.
fn pausing_flaw(code: [Instruction], position: Position) -> Flaw? {
  proved require position < code.size
    and (position + 1 < code.size or not code[position].falls_through())
  proved require if code[position].on_pause() is some(out) { out < code.size }
  claim never panics
  claim (result is none) == goes_on_pausing(code, position)

  instruction = code[position]
  if instruction.on_pause() is some(out) and not code[out].adds_to_record() {
    return :pauses_halfway
  }

  if not instruction.is_save() { return none }
  if not code[position + 1].adds_to_record() { return :pauses_halfway }
  if code[position + 1].is_save() { return :saves_again }
  if saves_a_register_twice(instruction) { :repeated_register } else { none }
}

inline fn saves_a_register_twice(instruction: Instruction) -> Bool {
  match instruction {
    :save(live) => has_repeat(live)
    :save_by_way(lists) =>
      has_repeat(lists.by_return) or has_repeat(lists.by_raise) or has_repeat(lists.both)
    else => false
  }
}

fn has_repeat(registers: [Register]) -> Bool {
  claim result == not are_distinct(registers)

  var is_seen = [false; 256]
  for register in registers {
    if is_seen[register] { return true }
    is_seen[register] = true
  }

  false
}

fn steps_in(function: Function) -> List<Bool> {
  List.filled_by(function.code.size, position => counting.is_step(function.code, position))
}

fn register_count(function: Function) -> Size {
  claim has_room(function, result)

  var count: Size = function.parameter_count
  for instruction in function.code { count = max(count, registers_in(instruction)) }
  count
}

inline fn registers_in(instruction: Instruction) -> Size {
  claim result <= 256 and stays_below(instruction, result)

  var count: Size = 0
  spec var visits: List<Register> = []
  instruction.each_read(register => {
    invariant count <= 256 and every seen in visits { seen < count }

    spec visits = visits + [register]
    count = max(count, Int(register) + 1)
  })

  instruction.each_written(register => {
    spec visits = visits + [register]
    count = max(count, Int(register) + 1)
  })

  if instruction.handler() is some(handler) { max(count, Int(handler.register) + 1) } else { count }
}

// Stops a script that loops without waiting from holding up the other callers.
const default_max_steps = 1_000_000

// Runs a function until it returns or waits. `perform` is given each action's name and arguments,
// and returns its answer. If it fails, the script ends with that failure. If it's `Busy`, there's
// no wait to go back to, so the script ends with a fault. For no limit, pass `max_steps: none`.
pub fn Program.start<E>(
  self,
  name: Str,
  arguments: [Int],
  perform: fn(Str, [Int]) -> Int fails Busy | E,
  max_steps: Size? = default_max_steps,
) -> Outcome fails BadStart | BadRecord | Fault | E {
  claim never fails BadRecord
  claim if fails Fault(fault) { fault.cause != :out_of_steps or max_steps is not none }
  claim (fails BadStart(_)) == not any function in @script.functions {
    function.name == name and function.parameter_count == arguments.size
  }

  claim if succeeds and result is :waiting(given) { @recognizes(given) and @bounds(given) }

  // It does what the blocking script would, up to its first wait.
  claim every source: Script {
    every id, function in source.functions {
      if @runs(source) and function.name == name {
        (if succeeds {
          ends_with(@at_start(source, id, arguments), max_steps, actions_done(), result)
        })
          and if fails Fault(fault) {
            faults_with(@at_start(source, id, arguments), max_steps, actions_done(), fault)
          }
      }
    }
  } except [perform]

  // Busy is always a fault, and no action follows it.
  claim not (succeeds and result is :busy(_))
  claim (fails Fault { cause: :busy, .. }) == (ask returned :busy) except [perform]
  claim before ask(_, _, _) { ask never returned :busy } except [perform]

  id = @ids.get(name) else fail BadStart.unknown_function
  if arguments.size != @script.functions[id].parameter_count { fail BadStart.wrong_argument_count }
  machine = Machine.starting(self, id, arguments)
  prove every source: Script {
    if @runs(source) {
      machine.tracks(self, @at_start(source, id, arguments), 0, [])
    }
  } by {
    start_is_tracked(self, machine, source, arguments)
  }

  prove every source: Script {
    every other, function in source.functions {
      if @runs(source) and function.name == name { other == id }
    }
  }

  @run(machine, none, perform, max_steps)
}

// Gives a waiting caller's keypress to their script, and runs it until it returns or waits again.
// If the host is `Busy` at the first action, it gets the record back. At a later one, the script
// ends with a fault.
pub fn Program.resume<E>(
  self,
  take waiting: Record,
  key: Int,
  perform: fn(Str, [Int]) -> Int fails Busy | E,
  max_steps: Size? = default_max_steps,
) -> Outcome fails BadRecord | Fault | E {
  claim if fails Fault(fault) { fault.cause != :out_of_steps or max_steps is not none }

  // A record is refused before any action is done, or not at all.
  claim if fails BadRecord(_) { ask never called } except [perform]

  // A record with the wrong checksum is refused, and the next one gets the right checksum.
  claim if not @recognizes(waiting) { fails BadRecord(_) }
  claim if succeeds and result is :waiting(given) { @recognizes(given) and @bounds(given) }

  // A record in which one byte has changed is always refused.
  claim every given: Record {
    if @recognizes(given) and differ_in_one_byte(given.bytes, waiting.bytes) { fails BadRecord(_) }
  } by {
    checksum.changed_record_shows(given.bytes, waiting.bytes, @fingerprint)
  }

  // A record that was given for a wait is accepted, and carries on just after that wait, with no
  // action repeated or skipped.
  claim every source: Script {
    every stack: Stack {
      if @runs(source) and @recognizes(waiting) and stack.is_saved_in(source, waiting.fields()) {
        (not fails BadRecord(_))
          and (if succeeds {
            ends_with(@after_wait(source, stack, :key(key)), max_steps, actions_done(), result)
          })
          and if fails Fault(fault) {
            faults_with(@after_wait(source, stack, :key(key)), max_steps, actions_done(), fault)
          }
      }
    }
  } except [perform]

  // A record that's deeper than the limit gives a fault before any action.
  claim every source: Script {
    every stack: Stack {
      if @runs(source)
          and @recognizes(waiting)
          and stack.is_saved_in(source, waiting.fields())
          and @after_wait(source, stack, :key(key)).is_too_deep() {
        fails Fault(_) and ask never called
      }
    }
  } except [perform]

  // Busy keeps the caller at the first action, and is a fault at any other. No action follows it.
  claim (succeeds and result is :busy(_)) == (ask returned :busy and ask.calls.size == 1) except [
    perform,
  ]
  claim (fails Fault { cause: :busy, .. }) == (ask returned :busy and ask.calls.size > 1) except [
    perform,
  ]
  claim before ask(_, _, _) { ask never returned :busy } except [perform]

  // A caller who's kept has lost nothing, and has had nothing done that another key could repeat.
  claim if succeeds and result is :busy(kept) {
    kept.bytes == waiting.bytes and actions_done().size == 0
  } except [perform]

  fields = checksum.strip(waiting.bytes, @fingerprint) else fail BadRecord {}
  @run(Machine.resuming(self, fields, :key(key)), waiting.bytes, perform, max_steps)
}

// Raises the code at a waiting caller's wait. Otherwise it's just like `resume`, and so are its
// claims.
pub fn Program.interrupt<E>(
  self,
  take waiting: Record,
  code: Int,
  perform: fn(Str, [Int]) -> Int fails Busy | E,
  max_steps: Size? = default_max_steps,
) -> Outcome fails BadRecord | Fault | E {
  claim if fails Fault(fault) { fault.cause != :out_of_steps or max_steps is not none }

  claim if fails BadRecord(_) { ask never called } except [perform]

  claim if not @recognizes(waiting) { fails BadRecord(_) }
  claim if succeeds and result is :waiting(given) { @recognizes(given) and @bounds(given) }

  claim every given: Record {
    if @recognizes(given) and differ_in_one_byte(given.bytes, waiting.bytes) { fails BadRecord(_) }
  } by {
    checksum.changed_record_shows(given.bytes, waiting.bytes, @fingerprint)
  }

  claim every source: Script {
    every stack: Stack {
      if @runs(source) and @recognizes(waiting) and stack.is_saved_in(source, waiting.fields()) {
        (not fails BadRecord(_))
          and (if succeeds {
            ends_with(
              @after_wait(source, stack, :interrupt(code)),
              max_steps,
              actions_done(),
              result,
            )
          })
          and if fails Fault(fault) {
            faults_with(
              @after_wait(source, stack, :interrupt(code)),
              max_steps,
              actions_done(),
              fault,
            )
          }
      }
    }
  } except [perform]

  claim every source: Script {
    every stack: Stack {
      if @runs(source)
          and @recognizes(waiting)
          and stack.is_saved_in(source, waiting.fields())
          and @after_wait(source, stack, :interrupt(code)).is_too_deep() {
        fails Fault(_) and ask never called
      }
    }
  } except [perform]

  claim (succeeds and result is :busy(_)) == (ask returned :busy and ask.calls.size == 1) except [
    perform,
  ]
  claim (fails Fault { cause: :busy, .. }) == (ask returned :busy and ask.calls.size > 1) except [
    perform,
  ]
  claim before ask(_, _, _) { ask never returned :busy } except [perform]

  claim if succeeds and result is :busy(kept) {
    kept.bytes == waiting.bytes and actions_done().size == 0
  } except [perform]

  fields = checksum.strip(waiting.bytes, @fingerprint) else fail BadRecord {}
  @run(Machine.resuming(self, fields, :interrupt(code)), waiting.bytes, perform, max_steps)
}

fn Program.resume_entry(self, id: FunctionId) -> Position {
  proved require id < @script.functions.size and @script.functions[id].is_resumable()
  claim never panics

  @script.functions[id].resume_entry() else panic("only a resumable function is resumed")
}

// `resumed` is the record that the machine begins at, if there is one.
fn Program.run<E>(
  self,
  take machine: Machine,
  resumed: [u8]?,
  perform: fn(Str, [Int]) -> Int fails Busy | E,
  max_steps: Size?,
) -> Outcome fails BadRecord | Fault | E {
  proved require machine.is_sound(self) and machine.saving.items().size == 0
  claim if fails Fault(fault) { fault.cause != :out_of_steps or max_steps is not none }
  claim if fails BadRecord(_) { machine.signal is not none }
  claim if fails BadRecord(_) { ask never called } except [perform]
  claim if succeeds and result is :waiting(given) { @recognizes(given) and @bounds(given) }
  claim every origin: Origin {
    if machine.tracks(self, origin, 0, []) {
      (not fails BadRecord(_))
        and (if succeeds { ends_with(origin, max_steps, actions_done(), result) })
        and if fails Fault(fault) { faults_with(origin, max_steps, actions_done(), fault) }
    }
  } except [perform]

  claim every origin: Origin {
    if machine.tracks(self, origin, 0, []) and origin.is_too_deep() {
      fails Fault(_) and ask never called
    }
  } except [perform]

  // An action that failed may still have taken effect, so it isn't tried again, and none follows.
  claim before ask(_, _, _) { ask never failed } except [perform]

  claim before ask(_, _, _) { ask never returned :busy } except [perform]
  claim (succeeds and result is :busy(_))
    == (ask returned :busy and ask.calls.size == 1 and resumed is not none) except [perform]
  claim (fails Fault { cause: :busy, .. })
    == (ask returned :busy and (ask.calls.size > 1 or resumed is none)) except [perform]
  claim if succeeds and result is :busy(kept) {
    resumed is some(bytes) and kept.bytes == bytes and actions_done().size == 0
  } except [perform]

  var values = List<Int>(), steps_left = max_steps, has_acted = false
  spec var steps = paths.Steps { count: 0 }
  loop {
    decreases (steps_left else 0, machine.most_for_free(self))

    // Under a limit, the measure counts down to an end.
    invariant (steps_left is none) == (max_steps is none) and machine.most_for_free(self) >= 0

    invariant if steps_left is some(left) and max_steps is some(limit) {
      left == limit - steps.count
    }

    // No script or record gets more calls in progress than the limit allows.
    invariant machine.depth() <= @max_depth

    invariant machine.is_sound(self) and machine.has_room_to_pause(self)
    invariant has_acted == (ask called) and ask never returned :busy
    invariant machine.signal is none or ((old machine).signal is not none and ask never called)
    invariant every origin: Origin {
      if (old machine).tracks(self, origin, 0, []) {
        machine.tracks(self, origin, steps.count, actions_done())
      }
    }

    spec (before, left_before, taken, done) = (machine, steps_left, steps.count, actions_done())
    spec steps = paths.Steps { count: taken + machine.cost(self) }
    proof step_can_run(self, machine)
    proof failures_are_tracked(self, machine, taken, done)
    if steps_left is some(left) and @is_step[machine.function][machine.position] {
      if left == 0 {
        proof limit_is_reached(max_steps, taken, done, machine.fault(self, :out_of_steps))
        fail machine.fault(self, :out_of_steps)
      }

      steps_left = left - 1
    }

    proof faults_fit(max_steps, steps, done)
    var answer = 0
    if machine.instruction(self) is :act(_, action, arguments) {
      proof busy_is_tracked(self, machine, taken, done)
      machine.get_all(arguments, edit values)
      :done(given, _) = ask(@script.actions[action], values, perform) else {
        // Going back to the wait after an action would have that action done twice.
        if not has_acted and resumed is some(bytes) { return :busy(Record { bytes }) }
        fail machine.fault(self, :busy)
      }

      answer = given
      has_acted = true
    }

    prove actions_done() == done + machine.actions(self, answer)
    status = machine.step(self, answer)
    proof steps_keep_track(self, before, machine, taken, done, answer, status)
    proof endings_fit(machine, max_steps, steps, actions_done())

    // The loop's measure falls only under a limit, so it's proved from here, for proved.stet.
    prove if status is :running and max_steps is not none {
      (steps_left else 0) < (left_before else 0)
        or (steps_left == left_before and machine.most_for_free(self) < before.most_for_free(self))
    }

    match status {
      :running => {}
      :finished(result) => return :finished(result)
      :paused => return :waiting(machine.seal(self))
    }
  }
}

type Reply = done(Int, ProofOnly<Action>) | busy

// Every action goes through here, so that claims can speak of it.
fn ask<E>(action: Str, values: [Int], perform: fn(Str, [Int]) -> Int fails Busy | E) -> Reply
    fails E {
  claim if succeeds and result is :done(answer, done) {
    done == Action { name: action.bytes, values, answer }
  }

  answer = perform(action, values) catch Busy(_) { return :busy }
  :done(answer, proof_only(Action { name: action.bytes, values, answer }))
}
