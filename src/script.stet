// The instruction set, and the rules that make a script well formed.
//
// A function has up to 256 registers of its own, which hold 64-bit integers. Its arguments arrive
// in the first ones, and the rest start at 0.

pub type Register = u8

// An instruction's place in its function, counted in instructions from 0.
pub type Position = Size

// A position, or one of two more spots that stand for having left the function.
pub type Spot = Int where raised <= it <= Size.largest()

pub const returned = -1
pub const raised = -2

// A function's place in Script.functions, and an action's in Script.actions.
pub type FunctionId = Size
pub type ActionId = Size

// The order is part of the binary format. `equal` and `less` give 1 or 0.
pub type Operator = add | subtract | multiply | divide | remainder | equal | less

// Which of the two ways out of a call are open. The order is part of the binary format.
pub table Ways | has_return: Bool | has_raise: Bool {
  neither      | false            | false
  by_return    | true             | false
  by_raise     | false            | true
  both         | true             | true
}

pub table Ways.of(has_return: Bool, has_raise: Bool) -> Ways {
  false | false => :neither
  true  | false => :by_return
  false | true  => :by_raise
  true  | true  => :both
}

// Returns the ways that these lead to, given where a return leads and where a raise does.
pub fn Ways.lead_to(self, after_return: Ways, after_raise: Ways) -> Ways {
  Ways.of(
    (@has_return and after_return.has_return) or (@has_raise and after_raise.has_return),
    (@has_return and after_return.has_raise) or (@has_raise and after_raise.has_raise),
  )
}

// The registers that a call keeps, for each of the ways back to it that may be open.
pub data ByWay { by_return: List<Register>, by_raise: List<Register>, both: List<Register> }

pub inline fn ByWay.registers(self, ways: Ways) -> [Register] {
  match ways {
    :neither => []
    :by_return => @by_return
    :by_raise => @by_raise
    :both => @both
  }
}

inline fn ByWay.each(self, visit: fn(Register)) {
  for register in @by_return { visit(register) }
  for register in @by_raise { visit(register) }
  for register in @both { visit(register) }
}

// What ends a wait. An interrupt raises its code there.
pub type Signal = key(Int) | interrupt(Int)

// An instruction's `catch`. If a raise comes to it, the register gets the code, and the function
// goes on at the target.
pub data Handler { register: Register, target: Position }

// Where an instruction has a result, it goes in the first register that's named.
pub type Instruction =
  | constant(Register, Int)
  | move(Register, Register)
  | compute(Operator, Register, Register, Register)
  | jump(Position)
  | jump_if(Register, Position)  // Jumps unless the register is 0.
  | call(Register, FunctionId, List<Register>, Handler?)
  | act(Register, ActionId, List<Register>)  // Has the host do something, and keeps its answer.
  | wait(Register, Handler?)  // Blocks until there's a keypress or an interrupt.
  | finish(Register)  // Returns the register's value.
  | raise(Register)  // Raises the register's value.
  // The pass emits the rest. A function that ends with `dispatch` is resumable, and that
  // instruction is its second entry.
  | save(List<Register>)  // Adds their values to the front of the record.
  | pause(Size)  // Adds this pause point's number to the front of the record, and leaves.
  | pause_alone(Size)  // The same, but it can't return, so it drops callers up to a `catch`.
  | dispatch(List<Position>)  // Takes a pause point's number off the record, and jumps by it.
  | restore(List<Register>)  // Takes their values off the record.
  | receive(Register, Handler?)  // Ends a wait, once the record has been used up.
  // Calls, and jumps if the callee pauses.
  | start(Register, FunctionId, List<Register>, Position, Handler?)
  // The same, through the callee's second entry.
  | resume(Register, FunctionId, Position, Handler?)
  // The last three are for scripts that catch. They go by which ways back to this call are open.
  | save_by_way(ByWay)     // Saves the values for those ways, and then which they are.
  | restore_by_way(ByWay)  // Takes both off the record.
  // Pauses, and passes on the ways out that follow from a return here, and from a raise.
  | pause_by_way(Size, Ways, Ways)

pub data Function { name: Text, parameter_count: u8, code: List<Instruction> }
pub data Script { actions: List<Text>, functions: List<Function> }

// Returns none unless the function is resumable.
pub fn Function.resume_entry(self) -> Position? {
  if @code.last() is some(:dispatch(_)) { @code.size - 1 } else { none }
}

// Returns how many pause points its resume entry chooses among.
pub fn Function.pause_point_count(self) -> Size {
  if @code.last() is some(:dispatch(targets)) { targets.size } else { 0 }
}

// Visits the registers that it overwrites, which it does after it has read its operands, unless it
// raises.
pub inline fn Instruction.each_written(self, visit: fn(Register)) {
  match self {
    :constant(to, _) | :move(to, _) | :compute(_, to, _, _) => visit(to)
    :call(to, _, _, _) | :act(to, _, _) | :wait(to, _) => visit(to)
    :receive(to, _) | :start(to, _, _, _, _) | :resume(to, _, _, _) => visit(to)
    :restore(registers) => for register in registers { visit(register) }
    :restore_by_way(lists) => lists.each(visit)
    :save_by_way(_) | :pause_by_way(_, _, _) => {}
    :jump(_)
      | :jump_if(_, _)
      | :finish(_)
      | :raise(_)
      | :save(_)
      | :pause(_)
      | :pause_alone(_)
      | :dispatch(_) => {}
  }
}

pub inline fn Instruction.each_read(self, visit: fn(Register)) {
  match self {
    :move(_, from) | :jump_if(from, _) | :finish(from) | :raise(from) => visit(from)
    :compute(_, _, left, right) => {
      visit(left)
      visit(right)
    }
    :call(_, _, registers, _)
      | :act(_, _, registers)
      | :save(registers)
      | :start(_, _, registers, _, _) => for register in registers { visit(register) }
    :save_by_way(lists) => lists.each(visit)
    :constant(_, _) | :jump(_) | :wait(_, _) | :restore_by_way(_) | :pause_by_way(_, _, _) => {}
    :pause(_)
      | :pause_alone(_)
      | :dispatch(_)
      | :restore(_)
      | :receive(_, _)
      | :resume(_, _, _, _) => {}
  }
}

// Leaves out the target of a `catch`.
pub inline fn Instruction.each_target(self, visit: fn(Position)) {
  match self {
    :jump(target) | :jump_if(_, target) => visit(target)
    :start(_, _, _, target, _) | :resume(_, _, target, _) => visit(target)
    :dispatch(targets) => for target in targets { visit(target) }
    :constant(_, _) | :move(_, _) | :compute(_, _, _, _) => {}
    :call(_, _, _, _) | :act(_, _, _) | :wait(_, _) | :finish(_) | :raise(_) => {}
    :save(_) | :pause(_) | :pause_alone(_) | :restore(_) | :receive(_, _) => {}
    :save_by_way(_) | :restore_by_way(_) | :pause_by_way(_, _, _) => {}
  }
}

pub fn Instruction.callee(self) -> FunctionId? {
  if self is :call(_, id, _, _) | :start(_, id, _, _, _) | :resume(_, id, _, _) { id } else { none }
}

pub fn Instruction.handler(self) -> Handler? {
  match self {
    :wait(_, handler) | :receive(_, handler) | :call(_, _, _, handler) => handler
    :start(_, _, _, _, handler) | :resume(_, _, _, handler) => handler
    else => none
  }
}

// Where a raise that comes to this instruction goes.
pub fn Instruction.raise_target(self) -> Spot { @handler()?.target else raised }

// Whether the next instruction can run straight after this one.
pub fn Instruction.falls_through(self) -> Bool {
  self is not :jump(_)
    | :finish(_)
    | :raise(_)
    | :pause(_)
    | :pause_alone(_)
    | :pause_by_way(_, _, _)
    | :dispatch(_)
}

// Where a call goes on if its callee pauses.
pub fn Instruction.on_pause(self) -> Position? {
  if self is :start(_, _, _, out, _) | :resume(_, _, out, _) { out } else { none }
}

// Whether it's one of the instructions that the pass adds. Each is of just one of these three
// kinds.
fn Instruction.needs_resume_entry(self) -> Bool {
  @adds_to_record() or @is_for_resuming() or self is :start(_, _, _, _, _)
}

// Whether it's part of the way out from a wait, on which the record is written.
pub fn Instruction.adds_to_record(self) -> Bool {
  self is :save(_) | :save_by_way(_) | :pause(_) | :pause_alone(_) | :pause_by_way(_, _, _)
}

pub fn Instruction.is_save(self) -> Bool { self is :save(_) | :save_by_way(_) }

// Whether it's part of the way from a resume entry back to a wait, on which the record is read.
pub fn Instruction.is_for_resuming(self) -> Bool {
  self is :dispatch(_) | :restore(_) | :restore_by_way(_) | :receive(_, _) | :resume(_, _, _, _)
}

// Whether this position has one of the two instructions that end a function's part of that way.
pub fn ends_resuming(code: [Instruction], position: Int) -> Bool {
  code.get(position) is some(:receive(_, _) | :resume(_, _, _, _))
}

// Names are limited to what a listing can spell.
pub spec fn spells_name(word: [u8]) -> Bool {
  word.size > 0
    and word[0] is not '0'..='9'
    and every byte in word { byte is 'a'..='z' | 'A'..='Z' | '0'..='9' | '_' }
}

pub fn is_name(word: [u8]) -> Bool {
  claim result == spells_name(word)

  word.first() is some(first)
    and not first.is_digit()
    and word.all(byte => byte.is_letter() or byte.is_digit() or byte == '_')
}

pub table Flaw         | message: Str {
  runs_off_end         | "it can run past the end of its code"
  bad_target           | "it jumps outside the function"
  unknown_function     | "it calls a function that doesn't exist"
  unknown_action       | "it uses an action that isn't declared"
  wrong_argument_count | "it passes the wrong number of arguments"
  duplicate_function   | "an earlier function has the same name"
  not_resumable        | "it's only for a function that ends with a dispatch"
  callee_not_resumable | "it starts or resumes a function that doesn't end with a dispatch"
  unknown_pause_point  | "the function's dispatch has no such pause point"
  already_rewritten    | "the function has been rewritten already"
  not_rewritten        | "it could block, so the script has to be rewritten first"
  resumes_unasked      | "it leads into code that's only for resuming"
  resumes_halfway      | "it carries on before the keypress has been received"
  pauses_halfway       | "it carries on before it has finished pausing"
  saves_again          | "it leads to another save, and not straight to a pause"
  repeated_register    | "it saves the same register twice"
}

// Says why a script was refused, and where.
pub data Invalid { function: Text, position: Position, flaw: Flaw }

Invalid is Shown {
  fn text(self) -> Text { "{@function}, instruction {@position}: {@flaw.message}" }
}

// Everything that analyzes or runs a script relies on this, so it covers unreachable code too.
pub spec fn Script.is_valid(self) -> Bool {
  every function in @functions { @accepts(function) }
}

pub spec fn Script.accepts(self, function: Function) -> Bool {
  function.code.size > 0
    and not function.code[function.code.size - 1].falls_through()
    and every instruction in function.code { @allows(function, instruction) }
}

pub spec fn Script.allows(self, function: Function, instruction: Instruction) -> Bool {
  size = function.code.size
  if instruction.handler() is some(handler) and handler.target >= size { return false }
  match instruction {
    :constant(_, _) | :move(_, _) | :compute(_, _, _, _) | :wait(_, _) | :finish(_) | :raise(_) =>
      true
    :jump(target) | :jump_if(_, target) => target < size
    :act(_, action, _) => action < @actions.size
    :call(_, callee, arguments, _) => @takes(callee, arguments)
    :save(_) | :restore(_) | :receive(_, _) => function.is_resumable()
    :save_by_way(_) | :restore_by_way(_) => function.is_resumable()
    :pause(point) | :pause_alone(point) | :pause_by_way(point, _, _) =>
      point < function.pause_point_count()
    :dispatch(targets) => function.is_resumable() and every target in targets { target < size }
    :start(_, callee, arguments, target, _) => function.is_resumable()
      and target < size
      and @takes(callee, arguments)
      and @functions[callee].is_resumable()
    :resume(_, callee, target, _) => function.is_resumable()
      and target < size
      and callee < @functions.size
      and @functions[callee].is_resumable()
  }
}

pub spec fn Script.takes(self, callee: FunctionId, arguments: [Register]) -> Bool {
  callee < @functions.size and arguments.size == @functions[callee].parameter_count
}

pub spec fn Function.is_resumable(self) -> Bool {
  @code.size > 0 and @code[@code.size - 1] is :dispatch(_)
}

pub spec fn Script.has_distinct_names(self) -> Bool {
  every later in 0..@functions.size {
    every earlier in 0..later { @functions[earlier].name != @functions[later].name }
  }
}

pub fn Script.validate(self) fails Invalid {
  claim succeeds == (@is_valid() and @has_distinct_names())

  var names = Set<Str>()
  for id, function in @functions {
    invariant every earlier in 0..id {
      @accepts(@functions[earlier]) and names.has(@functions[earlier].name)
    }

    invariant every name in names {
      any earlier in 0..id { @functions[earlier].name == name }
    }

    if names.has(function.name) { fail function.invalid(0, :duplicate_function) }
    names.add(function.name)

    last = function.code.last() else fail function.invalid(0, :runs_off_end)
    if last.falls_through() { fail function.invalid(function.code.size - 1, :runs_off_end) }

    for position, instruction in function.code {
      if @flaw_in(function, instruction) is some(flaw) { fail function.invalid(position, flaw) }
    }
  }
}

pub fn Function.invalid(self, position: Position, flaw: Flaw) -> Invalid {
  Invalid { function: @name, position, flaw }
}

fn Script.flaw_in(self, function: Function, instruction: Instruction) -> Flaw? {
  claim (result is none) == @allows(function, instruction)

  var leaves_function = false
  instruction.each_target(target => if target >= function.code.size { leaves_function = true })
  if leaves_function { return :bad_target }
  if instruction.handler() is some(handler) and handler.target >= function.code.size {
    return :bad_target
  }

  if instruction.needs_resume_entry() and function.resume_entry() is none { return :not_resumable }

  if instruction.callee() is some(id) {
    callee = @functions.get(id) else return :unknown_function
    if instruction.needs_resume_entry() and callee.resume_entry() is none {
      return :callee_not_resumable
    }

    if instruction is :call(_, _, arguments, _) | :start(_, _, arguments, _, _)
        and arguments.size != callee.parameter_count {
      return :wrong_argument_count
    }
  }

  match instruction {
    :pause(point) | :pause_alone(point) | :pause_by_way(point, _, _)
      if point >= function.pause_point_count() => :unknown_pause_point
    :act(_, id, _) if id >= @actions.size => :unknown_action
    else => none
  }
}
