// Runs rewritten bytecode. It knows nothing about liveness: it saves and restores only what the
// code tells it to, and keeps nothing between one run and the next.

part stepping

import ./bytecode
import ./flow { analyze }
import ./record { BadRecord }
import ./script { Flaw, Function, FunctionId, Instruction, Operator, Position, Register, Script }

// All that's kept of a waiting caller. It can't be copied, so it can't be resumed twice by
// accident.
pub unique type Record { pub readonly bytes: List<u8> }

// For a record that was stored. Its bytes are checked when it's resumed.
pub fn Record.from_bytes(take bytes: List<u8>) -> Record { Record { bytes } }

pub unique type Outcome = finished(Int) | waiting(Record)

pub type BadStart = unknown_function | wrong_argument_count

BadStart is Shown {
  fn text(self) -> Text {
    match self {
      :unknown_function => "the program has no function of that name"
      :wrong_argument_count => "the function takes a different number of arguments"
    }
  }
}

pub table Cause    | message: Str {
  overflow         | "the result doesn't fit in 64 bits"
  division_by_zero | "division by zero"
  out_of_steps     | "it ran for more than max_steps"
}

// Ends a script. The actions that it has done stay done.
pub data Fault { function: Text, position: Position, cause: Cause }

Fault is Shown {
  fn text(self) -> Text { "{@function}, instruction {@position}: {@cause.message}" }
}

pub type Program {
  script: Script,
  register_counts: List<Size>,  // By FunctionId.
  ids: Map<Text, FunctionId>,
  resumable: List<FunctionId>,  // In ascending order. A record begins with a choice of these.
}

// Refuses bytecode that could block, or could read its record after an action, so that no caller
// finds that out halfway through a payment.
pub fn Program.load(bytes: [u8]) -> Program fails bytecode.Malformed | script.Invalid {
  source = bytecode.decode(bytes).script
  flow = analyze(source)
  var ids = Map<Text, FunctionId>(), resumable = List<FunctionId>()
  for id, function in source.functions {
    ids[function.name] = id
    if function.resume_entry() is not none { resumable.push(id) }
    for position, instruction in function.code {
      if flow.functions[id].is_reached[position] and blocks(source, instruction) {
        fail function.invalid(position, :not_rewritten)
      }

      if resuming_flaw(function.code, position) is some(flaw) {
        fail function.invalid(position, flaw)
      }
    }
  }

  Program { register_counts: source.functions.map(register_count), script: source, ids, resumable }
}

// A plain call has nowhere to go if its callee pauses.
fn blocks(source: Script, instruction: Instruction) -> Bool {
  instruction is :wait(_)
    or (instruction is :call(_, callee, _) and source.functions[callee].resume_entry() is not none)
}

// The instructions for resuming have to be kept apart from the rest. The only way in is by a resume
// entry, and the only way out is by a `receive`, so a record is used up before the first action.
fn resuming_flaw(code: [Instruction], position: Position) -> Flaw? {
  instruction = code[position]
  if position == 0 and instruction.is_for_resuming() { return :resumes_unasked }

  // What follows a `resume` runs only once its callee has received the keypress.
  stays_resuming = instruction is :dispatch(_) | :restore(_)
  var strays =
    instruction.falls_through() and code[position + 1].is_for_resuming() != stays_resuming
  instruction.each_target(target => if code[target].is_for_resuming() != stays_resuming {
    strays = true
  })

  if not strays { none } else if stays_resuming { :resumes_halfway } else { :resumes_unasked }
}

fn register_count(function: Function) -> Size {
  var count: Size = function.parameter_count
  for instruction in function.code {
    instruction.each_read(register => { count = max(count, Int(register) + 1) })
    instruction.each_written(register => { count = max(count, Int(register) + 1) })
  }

  count
}

// Runs a function until it returns or waits. `perform` is given each action's name and arguments,
// and returns its answer. If it fails, the script ends with that failure.
pub fn Program.start<E>(
  self,
  name: Str,
  arguments: [Int],
  perform: fn(Str, [Int]) -> Int fails E,
  max_steps: Size? = none,
) -> Outcome fails BadStart | BadRecord | Fault | E {
  id = @ids.get(name) else fail BadStart.unknown_function
  if arguments.size != @script.functions[id].parameter_count { fail BadStart.wrong_argument_count }
  @run(Machine.starting(self, id, arguments), perform, max_steps)
}

// Gives a waiting caller's keypress to their script, and runs it until it returns or waits again.
pub fn Program.resume<E>(
  self,
  take waiting: Record,
  key: Int,
  perform: fn(Str, [Int]) -> Int fails E,
  max_steps: Size? = none,
) -> Outcome fails BadRecord | Fault | E {
  @run(Machine.resuming(self, waiting.bytes, key), perform, max_steps)
}

fn Program.resume_entry(self, id: FunctionId) -> Position {
  @script.functions[id].resume_entry() else panic("only a resumable function is resumed")
}

fn Program.run<E>(
  self,
  take machine: Machine,
  perform: fn(Str, [Int]) -> Int fails E,
  max_steps: Size?,
) -> Outcome fails BadRecord | Fault | E {
  var values = List<Int>(), steps_left = max_steps
  loop {
    if steps_left is some(left) {
      if left == 0 { fail machine.fault(self, :out_of_steps) }
      steps_left = left - 1
    }

    var answer = 0
    if machine.instruction(self) is :act(_, action, arguments) {
      values.clear()
      for from in arguments { values.push(machine.get(from)) }
      answer = perform(@script.actions[action], values)
    }

    match machine.step(self, answer) {
      :running => {}
      :finished(result) => return :finished(result)
      :paused => return :waiting(machine.seal(self))
    }
  }
}
