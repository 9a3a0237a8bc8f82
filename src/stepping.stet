// Runs one instruction at a time.

part of machine

// Calls are kept in lists and not on the native stack, so a script may recurse as deeply as
// `max_depth` allows. The running function's registers begin at `base`, above those of its callers.
type Machine {
  function: FunctionId,
  position: Position,
  base: Size = 0,
  registers: List<Int>,
  callers: List<Caller> = [],
  saved: record.Reader,
  saving: record.Writer,
  signal: Signal?,     // It's none once it has been received.
  ways: Ways = :both,  // While it pauses or resumes, the ways back to the running function.
}

// A function that's in the middle of a call. Its registers begin at `base`.
type Caller { function: FunctionId, position: Position, base: Size }

// What a `catch` gets for an overflow, and for a division or a remainder by zero.
const overflow_code = -1
const division_code = -2

// Whether an instruction ended the run, and how.
type Status = running | finished(Int) | paused

inline fn Machine.starting(program: Program, function: FunctionId, arguments: [Int]) -> Machine {
  proved require function < program.script.functions.size
    and arguments.size == program.script.functions[function].parameter_count
  claim result.is_sound(program) and result.signal is none
  claim result.function == function and result.shows(State {
    stack: Stack.starting(function, arguments),
    unread: [],
    written: [],
    ways: :both,
  })

  proof entries_are_reached(program, function)
  var registers = copy arguments
  registers.grow_to(program.register_counts[function], 0)
  Machine {
    function,
    position: 0,
    registers,
    saved: record.Reader.new([]),
    saving: record.Writer.new(),
    signal: none,
  }
}

inline fn Machine.resuming(program: Program, fields: [u8], signal: Signal) -> Machine {
  claim if succeeds { result.is_sound(program) and result.saving.items().size == 0 }
  claim every source: Script {
    every waiting: Stack {
      if program.runs(source) and waiting.is_saved_in(source, fields) {
        succeeds and result.tracks(program, program.after_wait(source, waiting, signal), 0, [])
      }
    }
  }

  var saved = record.Reader.new(fields)
  prove every source: Script {
    every waiting: Stack {
      if program.runs(source) and waiting.is_saved_in(source, fields) {
        first = simulation.first_state(source, program.script, waiting, signal)
        items = record.Items { list: waiting.items_from(source, 0) }.list
        saved.holds(items)
          and simulation.names_next(program.script, first.stack.top.function, items, first.unread)
      }
    }
  } by {
    simulation.begins_resuming(source, program.script, waiting, signal)
  }

  function = program.read_function(edit saved)
  proof entries_are_reached(program, function)
  machine = Machine {
    function,
    position: program.resume_entry(function),
    registers: List.filled(program.register_counts[function], 0),
    saved,
    saving: record.Writer.new(),
    signal,
  }

  prove every source: Script {
    every waiting: Stack {
      if program.runs(source) and waiting.is_saved_in(source, fields) {
        machine.tracks(program, program.after_wait(source, waiting, signal), 0, [])
      }
    }
  } by {
    resume_is_tracked(program, machine, source, waiting, signal)
  }

  machine
}

fn Program.resume_entry(self, id: FunctionId) -> Position {
  proved require id < @script.functions.size and @script.functions[id].is_resumable()
  claim never panics

  @script.functions[id].resume_entry() else panic("only a resumable function is resumed")
}

// A record names a function by its place among those that are resumable.
fn Program.index_of(self, id: FunctionId) -> Size {
  proved require id < @script.functions.size and @script.functions[id].is_resumable()
  claim never panics
  claim result < @resumable.size
  claim blocking.choice_of(id, pausing.resumable_in(@script)) == :choice(result, @resumable.size)

  proof resumable_are_listed(self)
  @resumable.partition_point(each => each < id)
}

inline fn Program.read_function(self, edit saved: record.Reader) -> FunctionId fails BadRecord {
  spec ids = pausing.resumable_in(@script)

  claim if succeeds {
    result < @script.functions.size and @script.functions[result].is_resumable()
  }

  claim every items: record.Items {
    if (old saved).holds(items.list)
        and items.list.first() is some(:choice(index, count))
        and count == ids.size {
      succeeds and ids.get(index) == Int(result) and saved.holds(items.list[1..])
    }
  }

  proof resumable_are_listed(self)
  @resumable[saved.choice(@resumable.size)]
}

// How many calls are in progress.
inline fn Machine.depth(self) -> Int { @callers.size + 1 }

inline fn Machine.instruction(self, program: Program) -> read Instruction {
  from program

  program.script.functions[@function].code[@position]
}

// If the instruction is an action, the host has done it already, and `answer` is what it returned.
inline fn Machine.step(edit self, program: Program, answer: Int) -> Status fails BadRecord | Fault {
  proved require @is_sound(program)
  claim never panics
  claim if succeeds and result is :running { @is_sound(program) }
  claim if old @signal is none { @signal is none and not fails BadRecord(_) }
  claim if succeeds { @follows(program.script, old self, answer, result) }
  claim if (old self).can_read(program) { never fails BadRecord(_) }
  claim if fails Fault(fault) {
    (old self).is_at_fault(program, fault) and (old self).actions(program, answer).size == 0
  }

  // Only a pause adds to the record, and once it has begun, each step takes it nearer to its end.
  claim if succeeds and result is :running {
    if (old self).next(program).adds_to_record() {
      @has_paused_more(program, old self)
    } else {
      @saving.items() == (old @saving).items()
    }
  }

  // No call adds more to it than all of its registers.
  claim if succeeds and (old self).has_room_to_pause(program) {
    @saving.items().size <= items_by_call * program.max_depth
      and if result is :running { @has_room_to_pause(program) }
  }

  // Instructions that cost nothing can't follow each other without end.
  claim if succeeds and result is :running and (old self).cost(program) == 0 {
    @most_for_free(program) < (old self).most_for_free(program)
  }

  proof step_can_run(program, self)
  match @instruction(program) {
    :constant(to, value) => @complete(to, value)
    :move(to, from) => @complete(to, @get(from))
    :compute(operator, to, left, right) => {
      value = compute(operator, @get(left), @get(right)) catch cause {
        @raise(
          program,
          if cause == :overflow { overflow_code } else { division_code },
          cause,
          @position,
        )
        return :running
      }

      @complete(to, value)
    }
    :jump(target) => @position = target
    :jump_if(condition, target) => @position = if @get(condition) != 0 {
      target
    } else {
      @position + 1
    }
    :act(to, _, _) => @complete(to, answer)
    :call(_, callee, arguments, _) | :start(_, callee, arguments, _, _) => {
      proof entries_are_reached(program, callee)
      @enter(program, callee, arguments)
    }
    :resume(_, named, _, handler) => {
      // If only the `catch` is open, calls may have been left out, so the record says who's next.
      callee = if handler is none or @ways.has_return {
        named
      } else {
        program.read_function(edit @saved)
      }

      proof entries_are_reached(program, callee)
      @enter(program, callee, [])
      @position = program.resume_entry(callee)
    }
    :finish(from) => return @finish(program, @get(from))
    :raise(from) => @raise(program, @get(from), :raised(@get(from)), @position)
    :save(live) => @save(live)
    :save_by_way(lists) => {
      @save(lists.registers(@ways))
      @saving.prepend_choice(Int(@ways), Ways.all.size)
    }
    :pause(point) => return @pause(program, point, :both)
    :pause_alone(point) => return @pause(program, point, :by_raise)
    :pause_by_way(point, after_return, after_raise) =>
      return @pause(program, point, @ways.lead_to(after_return, after_raise))
    :restore_by_way(lists) => {
      @ways = Ways.all[@saved.choice(Ways.all.size)]
      @restore(lists.registers(@ways))
    }
    :dispatch(targets) => @position = targets[@saved.choice(targets.size)]
    :restore(live) => @restore(live)
    :receive(to, _) => {
      @saved.finish()
      @ways = :both
      match @signal.take() else panic("load refuses a second `receive`") {
        :key(key) => @complete(to, key)
        :interrupt(code) => @raise(program, code, :raised(code), @wait_position(program))
      }
    }
    :wait(_, _) => panic("load refuses a wait that can be reached")
  }

  :running
}

// Where the wait that this `receive` ends was written. The pass follows each one with a jump to the
// instruction after its wait (pass.stet), and stored bytecode has nothing else to go by.
inline fn Machine.wait_position(self, program: Program) -> Position {
  following = program.script.functions[@function].code[@position + 1]
  if following is :jump(next) and next > 0 { next - 1 } else { @position }
}

fn Machine.get(self, register: Register) -> Int {
  proved require @has(register)
  claim never panics

  @registers[@base + register]
}

fn Machine.get_all(self, registers: [Register], edit values: List<Int>) {
  proved require @has_all(registers)
  claim never panics
  claim values == registers.map(from => @registers.get(@base + from) else 0)

  values.clear()
  for from in registers { values.push(@get(from)) }
}

// Keeps an instruction's result, and goes on to the next.
fn Machine.complete(edit self, to: Register, value: Int) {
  proved require @has(to) and @position < Size.largest()
  claim never panics
  claim every stack: Stack {
    if (old self).holds(stack) { @holds(stack.completed(to, value)) }
  }

  @registers[@base + to] = value
  @position += 1
}

// Adds a callee's registers after those of its caller, and goes to its first instruction. Every
// call comes through here, and so does each one that's restored from a record.
fn Machine.enter(edit self, program: Program, callee: FunctionId, arguments: [Register])
    fails Fault {
  proved require @has_all(arguments) and @position < Size.largest()
  proved require @function < program.script.functions.size
  proved require callee < program.register_counts.size
    and arguments.size <= program.register_counts[callee]
  claim never panics
  claim succeeds == ((old self).depth() < program.max_depth)
  claim if fails Fault(fault) { fault == (old self).fault(program, :too_deep) }
  claim if succeeds {
    @function == callee and @position == 0 and @base == old @registers.size
  }

  claim if succeeds {
    @callers == old (@callers + [Caller { function: @function, base: @base, position: @position }])
  }

  claim if succeeds { @registers.size == @base + program.register_counts[callee] }
  claim every stack: Stack {
    if succeeds and (old self).holds(stack) { @holds(stack.calling(callee, arguments)) }
  }

  if @depth() >= program.max_depth { fail @fault(program, :too_deep) }
  @callers.push(Caller { function: @function, base: @base, position: @position })
  start = @registers.size
  @registers.grow_by(program.register_counts[callee], 0)
  for index, from in arguments {
    invariant @registers.size == start + program.register_counts[callee]
      and @registers[..start] == old @registers
    invariant every i in 0..program.register_counts[callee] {
      @registers[start + i] == if i < index { (old @registers)[@base + arguments[i]] } else { 0 }
    }

    @registers[start + index] = @get(from)
  }

  (@function, @position, @base) = (callee, 0, start)
}

// Goes back to the caller's call, or returns false if this is the outermost function.
inline fn Machine.leave(edit self) -> Bool {
  claim every stack: Stack {
    if (old self).holds(stack) { @holds(stack.left()) and result == (stack.outer.size > 0) }
  }

  caller = @callers.pop() else return false
  @registers.truncate(@base)
  (@function, @position, @base) = (caller.function, caller.position, caller.base)
  true
}

// Gives the value to the caller. What the pass emits never returns to a call that was left out of
// its record, but other code may, and then there's nothing to go on with.
inline fn Machine.finish(edit self, program: Program, value: Int) -> Status {
  function = @function
  if @leave()
      and @instruction(program) is :call(to, callee, _, _)
        | :start(to, callee, _, _, _)
        | :resume(to, callee, _, _)
      and callee == function {
    @complete(to, value)
    return :running
  }

  :finished(value)
}

// Leaves calls until it comes to an instruction that has a `catch`, which may be the present one.
// If there's none, it ends up in the outermost.
fn Machine.unwind(edit self, program: Program) -> Handler? {
  spec was = (old self).next(program)

  proved require @is_placed(program)
  claim never panics
  claim @is_placed(program)
    and @depth() <= (old self).depth()
    and result == paths.catch_of(@next(program))
  claim if paths.may_raise(program.script, was) { paths.may_raise(program.script, @next(program)) }
  claim if was.on_pause() is not none { @next(program).on_pause() is not none }
  claim every stack: Stack {
    if (old self).holds(stack) {
      @holds(stack.down_to(@callers.size))
        and stack.catcher(program.script, stack.outer.size)
          == if result is none { none } else { Int(@callers.size) }
    }
  }

  loop {
    decreases @callers.size
    invariant @is_placed(program) and @depth() <= (old self).depth()
    invariant if paths.may_raise(program.script, was) {
      paths.may_raise(program.script, @next(program))
    }

    invariant if was.on_pause() is not none { @next(program).on_pause() is not none }
    invariant every stack: Stack {
      if (old self).holds(stack) {
        @holds(stack.down_to(@callers.size))
          and stack.catcher(program.script, stack.outer.size)
            == stack.catcher(program.script, @callers.size)
      }
    }

    proof step_can_run(program, self)
    if @instruction(program).handler() is some(handler) { return handler }
    if not @leave() { return none }
  }
}

// Gives the code to the nearest `catch`. If there's none, the script ends with a fault at this
// position of the running function.
fn Machine.raise(edit self, program: Program, code: Int, cause: Cause, position: Position)
    fails Fault {
  proved require @is_placed(program)
    and paths.may_raise(program.script, @next(program))
    and @signal is none
  claim never panics
  claim if succeeds { @is_sound(program) }
  claim if fails Fault(fault) {
    fault == Fault { function: program.script.functions[old @function].name, position, cause }
  }

  claim every stack: Stack {
    if (old self).holds(stack) {
      succeeds == (stack.catcher(program.script, stack.outer.size) is not none)
        and if succeeds { @holds(stack.caught(program.script, code)) }
    }
  }

  function = @function
  handler = @unwind(program)
    else fail Fault { function: program.script.functions[function].name, position, cause }
  proof step_can_run(program, self)
  @complete(handler.register, code)
  @position = handler.target
}

// Ends the running function's part of the record, and goes on to the nearest caller that one of its
// ways out leads back to. Those in between are left out.
fn Machine.pause(edit self, program: Program, point: Size, ways: Ways) -> Status {
  proved require @is_placed(program) and @signal is none
  proved require point < program.script.functions[@function].pause_point_count()
  claim never panics
  claim result is :paused | :running
  claim @saving.items().size <= (old @saving).items().size + items_by_pause
  claim if result is :running {
    @is_sound(program) and @next(program).adds_to_record() and @depth() < (old self).depth()
  }

  claim every state: State {
    if (old self).shows(state) {
      (result is :paused) == (pausing.next_to_pause(program.script, state.stack, ways) is none)
        and @saving.items() == state.pausing(program.script, point, ways).written
        and if result is :running { @shows(state.pausing(program.script, point, ways)) }
    }
  }

  proof step_can_run(program, self)
  @saving.prepend_choice(point, program.script.functions[@function].pause_point_count())

  // A function that may return comes straight after its caller. Any other has to be named.
  if not ways.has_return or @callers.is_empty() {
    @saving.prepend_choice(program.index_of(@function), program.resumable.size)
  }

  if ways == :neither or not @leave() { return :paused }
  if ways == :by_raise and @unwind(program) is none { return :paused }
  proof step_can_run(program, self)

  // It's now in the next call to pause. An importer's proof doesn't find that by itself.
  prove every stack: Stack {
    if (old self).holds(stack) {
      pausing.next_to_pause(program.script, stack, ways) == Int(@callers.size)
        and @holds(stack.down_to(@callers.size))
    }
  } by {
    prove stack.left().down_to(@callers.size) == stack.down_to(@callers.size)
  }

  @ways = ways
  @position = @instruction(program).on_pause()
    else panic("load refuses a plain call of a function that can pause")
  :running
}

fn Machine.save(edit self, live: [Register]) {
  proved require @has_all(live) and @position < Size.largest()
  claim never panics
  claim @position == old @position + 1
  claim @saving.items().size == (old @saving).items().size + live.size
  claim every stack: Stack {
    if (old self).holds(stack) {
      @saving.items() == pausing.items_of(stack.top, live) + (old @saving).items()
    }
  }

  for from in reverse live { @saving.prepend_value(@registers[@base + from]) }
  @position += 1
}

fn Machine.restore(edit self, live: [Register]) fails BadRecord {
  proved require @has_all(live) and @position < Size.largest()
  claim never panics
  claim @registers.size == old @registers.size and if succeeds { @position == old @position + 1 }
  claim every state: State {
    if (old self).is_restoring(state, live, 0) {
      succeeds and Machine { ..self, position: old @position }.is_restoring(state, live, live.size)
    }
  }

  for at, to in live {
    invariant every state: State {
      if (old self).is_restoring(state, live, 0) { @is_restoring(state, live, at) }
    }

    @registers[@base + to] = @saved.value()
  }

  @position += 1
}

fn Machine.seal(self, program: Program) -> Record {
  claim never panics
  claim program.recognizes(result) and record.holds(result.fields(), 0, @saving.items())
  claim 8 * result.fields().size < 67 * @saving.items().size + 8

  var bytes = @saving.finish()
  proof record.size_is_bounded(bytes, 0, @saving.items())
  checksum.append(edit bytes, program.fingerprint)
  Record { bytes }
}

fn Machine.fault(self, program: Program, cause: Cause) -> Fault {
  Fault { function: program.script.functions[@function].name, position: @position, cause }
}

// Money mustn't wrap around, so an overflow is raised. Division rounds toward zero.
fn compute(operator: Operator, left: Int, right: Int) -> Int fails Cause {
  match operator {
    :add => left.checked_add(right) else fail :overflow
    :subtract => left.checked_sub(right) else fail :overflow
    :multiply => left.checked_mul(right) else fail :overflow
    :divide | :remainder if right == 0 => fail :division_by_zero
    :divide => left.checked_div(right) else fail :overflow
    :remainder => if right == -1 { 0 } else { left % right }
    :equal => Int(left == right)
    :less => Int(left < right)
  }
}
