// Runs rewritten bytecode. It knows nothing about liveness: it saves and restores only what the
// code tells it to, and keeps nothing between one run and the next.

import ./bytecode
import ./flow { analyze }
import ./record { BadRecord }
import ./script { Flaw, Function, FunctionId, Instruction, Operator, Position, Register, Script }

// All that's kept of a waiting caller. It can't be copied, so it can't be resumed twice by
// accident.
pub unique type Record { pub readonly bytes: List<u8> }

// For a record that was stored. Its bytes are checked when it's resumed.
pub fn Record.from_bytes(take bytes: List<u8>) -> Record { Record { bytes } }

pub unique type Outcome = finished(Int) | waiting(Record)

pub type BadStart = unknown_function | wrong_argument_count

BadStart is Shown {
  fn text(self) -> Text {
    match self {
      :unknown_function => "the program has no function of that name"
      :wrong_argument_count => "the function takes a different number of arguments"
    }
  }
}

pub table Cause    | message: Str {
  overflow         | "the result doesn't fit in 64 bits"
  division_by_zero | "division by zero"
  out_of_steps     | "it ran for more than max_steps"
}

// Ends a script. The actions that it has done stay done.
pub data Fault { function: Text, position: Position, cause: Cause }

Fault is Shown {
  fn text(self) -> Text { "{@function}, instruction {@position}: {@cause.message}" }
}

pub type Program {
  script: Script,
  register_counts: List<Size>,  // By FunctionId.
  ids: Map<Text, FunctionId>,
  resumable: List<FunctionId>,  // In ascending order. A record begins with a choice of these.
}

// Refuses bytecode that could block, or could read its record after an action, so that no caller
// finds that out halfway through a payment.
pub fn Program.load(bytes: [u8]) -> Program fails bytecode.Malformed | script.Invalid {
  source = bytecode.decode(bytes).script
  flow = analyze(source)
  var ids = Map<Text, FunctionId>(), resumable = List<FunctionId>()
  for id, function in source.functions {
    ids[function.name] = id
    if function.resume_entry() is not none { resumable.push(id) }
    for position, instruction in function.code {
      if flow.functions[id].is_reached[position] and blocks(source, instruction) {
        fail function.invalid(position, :not_rewritten)
      }

      if resuming_flaw(function.code, position) is some(flaw) {
        fail function.invalid(position, flaw)
      }
    }
  }

  Program { register_counts: source.functions.map(register_count), script: source, ids, resumable }
}

// A plain call has nowhere to go if its callee pauses.
fn blocks(source: Script, instruction: Instruction) -> Bool {
  instruction is :wait(_)
    or (instruction is :call(_, callee, _) and source.functions[callee].resume_entry() is not none)
}

// The instructions for resuming have to be kept apart from the rest. The only way in is by a resume
// entry, and the only way out is by a `receive`, so a record is used up before the first action.
fn resuming_flaw(code: [Instruction], position: Position) -> Flaw? {
  instruction = code[position]
  if position == 0 and instruction.is_for_resuming() { return :resumes_unasked }

  // What follows a `resume` runs only once its callee has received the keypress.
  stays_resuming = instruction is :dispatch(_) | :restore(_)
  var strays =
    instruction.falls_through() and code[position + 1].is_for_resuming() != stays_resuming
  instruction.each_target(target => if code[target].is_for_resuming() != stays_resuming {
    strays = true
  })

  if not strays { none } else if stays_resuming { :resumes_halfway } else { :resumes_unasked }
}

fn register_count(function: Function) -> Size {
  var count: Size = function.parameter_count
  for instruction in function.code {
    instruction.each_read(register => { count = max(count, Int(register) + 1) })
    instruction.each_written(register => { count = max(count, Int(register) + 1) })
  }

  count
}

// Runs a function until it returns or waits. `perform` is given each action's name and arguments,
// and returns its answer. If it fails, the script ends with that failure.
pub fn Program.start<E>(
  self,
  name: Str,
  arguments: [Int],
  perform: fn(Str, [Int]) -> Int fails E,
  max_steps: Size? = none,
) -> Outcome fails BadStart | BadRecord | Fault | E {
  id = @ids.get(name) else fail BadStart.unknown_function
  if arguments.size != @script.functions[id].parameter_count { fail BadStart.wrong_argument_count }
  @run(
    Entry { function: id, position: 0, arguments, saved: record.Reader.new([]), key: none },
    perform,
    max_steps,
  )
}

// Gives a waiting caller's keypress to their script, and runs it until it returns or waits again.
pub fn Program.resume<E>(
  self,
  take waiting: Record,
  key: Int,
  perform: fn(Str, [Int]) -> Int fails E,
  max_steps: Size? = none,
) -> Outcome fails BadRecord | Fault | E {
  var saved = record.Reader.new(waiting.bytes)
  id = @resumable[saved.choice(@resumable.size)]
  @run(
    Entry { function: id, position: @resume_entry(id), arguments: [], saved, key },
    perform,
    max_steps,
  )
}

fn Program.resume_entry(self, id: FunctionId) -> Position {
  @script.functions[id].resume_entry() else panic("only a resumable function is resumed")
}

type Entry {
  function: FunctionId,
  position: Position,
  arguments: [Int],
  saved: record.Reader,
  key: Int?,
}

// A function that's in the middle of a call. Its registers begin at `base`.
type Caller { function: FunctionId, base: Size, to: Register, next: Position, on_pause: Position? }

// Calls are kept in lists and not on the native stack, so a script may recurse as deeply as it
// likes.
fn Program.run<E>(
  self,
  take entry: Entry,
  perform: fn(Str, [Int]) -> Int fails E,
  max_steps: Size?,
) -> Outcome fails BadRecord | Fault | E {
  var function = entry.function, position = entry.position, base: Size = 0
  var registers = copy entry.arguments, callers = List<Caller>()
  var values = List<Int>(), saving = record.Writer.new(), steps_left = max_steps
  registers.grow_to(@register_counts[function], 0)

  loop {
    if steps_left is some(left) {
      if left == 0 { fail @fault(function, position, :out_of_steps) }
      steps_left = left - 1
    }

    instruction = @script.functions[function].code[position]
    position += 1
    match instruction {
      :constant(to, value) => registers[base + to] = value
      :move(to, from) => registers[base + to] = registers[base + from]
      :compute(operator, to, left, right) => {
        registers[base + to] = compute(
          operator,
          registers[base + left],
          registers[base + right],
        ) catch cause {
          fail @fault(function, position - 1, cause)
        }
      }
      :jump(target) => position = target
      :jump_if(condition, target) => if registers[base + condition] != 0 { position = target }
      :act(to, action, arguments) => {
        values.clear()
        for from in arguments { values.push(registers[base + from]) }
        registers[base + to] = perform(@script.actions[action], values)
      }
      :call(to, callee, arguments) => {
        callers.push(Caller { function, base, to, next: position, on_pause: none })
        base = add_frame(edit registers, base, arguments, @register_counts[callee])
        (function, position) = (callee, 0)
      }
      :start(to, callee, arguments, on_pause) => {
        callers.push(Caller { function, base, to, next: position, on_pause })
        base = add_frame(edit registers, base, arguments, @register_counts[callee])
        (function, position) = (callee, 0)
      }
      :resume(to, callee, on_pause) => {
        callers.push(Caller { function, base, to, next: position, on_pause })
        base = add_frame(edit registers, base, [], @register_counts[callee])
        (function, position) = (callee, @resume_entry(callee))
      }
      :finish(from) => {
        result = registers[base + from]
        caller = callers.pop() else return :finished(result)
        registers.truncate(base)
        (function, position, base) = (caller.function, caller.next, caller.base)
        registers[base + caller.to] = result
      }
      :save(live) => for from in reverse live { saving.prepend_value(registers[base + from]) }
      :pause(point) => {
        saving.prepend_choice(point, @script.functions[function].pause_point_count())
        caller = callers.pop() else return :waiting(@seal(saving, function))
        registers.truncate(base)
        (function, base) = (caller.function, caller.base)
        position =
          caller.on_pause else panic("load refuses a plain call of a function that can pause")
      }
      :dispatch(targets) => position = targets[entry.saved.choice(targets.size)]
      :restore(live) => for to in live { registers[base + to] = entry.saved.value() }
      :receive(to) => {
        entry.saved.finish()
        registers[base + to] = entry.key.take() else panic("load refuses a second `receive`")
      }
      :wait(_) => panic("load refuses a wait that can be reached")
    }
  }
}

// Adds a callee's registers after those of its caller, which begin at `base`. Returns where they
// begin.
inline fn add_frame(
  edit registers: List<Int>,
  base: Size,
  arguments: [Register],
  count: Size,
) -> Size {
  start = registers.size
  registers.grow_by(count, 0)
  for index, from in arguments { registers[start + index] = registers[base + from] }
  start
}

fn Program.seal(self, take saving: record.Writer, outermost: FunctionId) -> Record {
  saving.prepend_choice(@resumable.partition_point(id => id < outermost), @resumable.size)
  Record { bytes: saving.finish() }
}

fn Program.fault(self, id: FunctionId, position: Position, cause: Cause) -> Fault {
  Fault { function: @script.functions[id].name, position, cause }
}

// Money mustn't wrap around, so an overflow is a fault. Division rounds toward zero.
fn compute(operator: Operator, left: Int, right: Int) -> Int fails Cause {
  match operator {
    :add => left.checked_add(right) else fail :overflow
    :subtract => left.checked_sub(right) else fail :overflow
    :multiply => left.checked_mul(right) else fail :overflow
    :divide | :remainder if right == 0 => fail :division_by_zero
    :divide => left.checked_div(right) else fail :overflow
    :remainder => if right == -1 { 0 } else { left % right }
    :equal => Int(left == right)
    :less => Int(left < right)
  }
}
