// Says what a script does as it was written, when it blocks at each wait. The machine's claims are
// stated in these words. None of this is built.

import ./paths { code_of }
import ./record { Item }
import ./script { Instruction, Operator, Register, Script, Signal }

// What a register holds.
pub type Word = Int where Int.min_value() <= it <= Int.max_value()

// A call that's in progress. While it's calling another function, its position is that call's.
pub spec data Frame { function: Int, position: Int, values: List<Word> }

// It has a signal only at a wait, once the host has sent one.
pub spec data Stack { outer: List<Frame>, top: Frame, signal: Signal? = none }

// Something that the host was asked to do, with its answer.
pub spec data Action { name: List<u8>, values: List<Word>, answer: Word }

// Why a script can go no further for now.
pub spec type Ending = returns(Word) | waits | overflows | divides_by_zero | raises(Word)

// Where a script has got to, and all that it has had the host do on the way.
pub spec data Run { stack: Stack, actions: List<Action> }

// One for each instruction that has run. Only those of the actions matter.
pub spec data Answers { list: List<Word> }

// The blocking script that a call is compared with, where that begins, and how deep it may go. The
// outermost `left_out` calls don't count toward `max_depth`, because a record has left them out.
pub spec data Origin { source: Script, start: Stack, max_depth: Int, left_out: Int }

// The most calls that the whole stack may have.
pub spec fn Origin.limit(self) -> Int { @left_out + @max_depth }

pub spec fn Origin.is_too_deep(self) -> Bool { @start.depth() > @limit() }

// The script does exactly these actions in this order, given their answers, and comes to `end`
// without passing a wait or ever being deeper than its limit.
pub spec fn runs_to(origin: Origin, actions: [Action], end: Stack) -> Bool {
  opaque

  claim if result { not origin.is_too_deep() }

  not origin.is_too_deep() and any answers: Answers {
    run = run_with(origin, answers.list)
    run.stack == end and run.actions == actions
  }
}

pub spec fn run_with(origin: Origin, answers: [Word]) -> Run {
  source = origin.source
  answer = answers.last() else return Run { stack: origin.start, actions: [] }
  run = run_with(origin, answers[..answers.size - 1])
  if run.stack.ending(source) is not none or run.stack.calls_past(source, origin.limit()) {
    return run
  }

  Run {
    stack: run.stack.step(source, answer),
    actions: run.actions + run.stack.actions(source, answer),
  }
}

pub spec fn Stack.depth(self) -> Int { @outer.size + 1 }

// The next instruction is a call that would put more than `limit` calls in progress.
pub spec fn Stack.calls_past(self, source: Script, limit: Int) -> Bool {
  paths.callee_of(@top.instruction(source)) is not none and @depth() + 1 > limit
}

pub spec fn Stack.starting(function: Int, arguments: [Word]) -> Stack {
  Stack { outer: [], top: Frame { function, position: 0, values: arguments } }
}

// Runs one instruction. `input` is the host's answer to an action, or the key that ends a wait.
pub spec fn Stack.step(self, source: Script, input: Word) -> Stack {
  match @top.instruction(source) {
    :constant(to, value) => @completed(to, value)
    :move(to, from) => @completed(to, @top.get(from))
    :compute(operator, to, left, right) => if arithmetic(operator, @top.get(left), @top.get(right))
        is some(value) {
      @completed(to, value)
    } else {
      self
    }
    :jump(target) => @at(target)
    :jump_if(condition, target) =>
      @at(if @top.get(condition) != 0 { target } else { @top.position + 1 })
    :act(to, _, _) | :wait(to, _) => @completed(to, input)
    :call(_, callee, arguments, _) => @calling(callee, arguments)
    :finish(from) => if @outer.size == 0 {
      self
    } else {
      @left().completed(@left().top.destination(source), @top.get(from))
    }
    else => self
  }
}

pub spec fn Stack.ending(self, source: Script) -> Ending? {
  match @top.instruction(source) {
    :wait(_, _) => :waits
    :raise(from) => :raises(@top.get(from))
    :finish(from) if @outer.size == 0 => :returns(@top.get(from))
    :compute(:divide | :remainder, _, _, right) if @top.get(right) == 0 => :divides_by_zero
    :compute(operator, _, left, right)
      if arithmetic(operator, @top.get(left), @top.get(right)) is none => :overflows
    else => none
  }
}

// The action that the next instruction does, if it is one.
pub spec fn Stack.actions(self, source: Script, answer: Word) -> [Action] {
  :act(_, id, arguments) = @top.instruction(source) else return []
  name = source.actions.get(id) else return []
  [Action { name: name.bytes, values: @top.get_all(arguments), answer }]
}

pub spec fn arithmetic(operator: Operator, left: Int, right: Int) -> Word? {
  if operator is :divide | :remainder and right == 0 { return none }
  exact = match operator {
    :add => left + right
    :subtract => left - right
    :multiply => left * right
    :divide => left / right
    :remainder => left % right
    :equal => if left == right { 1 } else { 0 }
    :less => if left < right { 1 } else { 0 }
  }

  if Int.min_value() <= exact <= Int.max_value() { exact } else { none }
}

pub spec fn Stack.at(self, position: Int) -> Stack {
  Stack { ..self, top: Frame { ..@top, position } }
}

pub spec fn Stack.completed(self, to: Register, value: Word) -> Stack {
  Stack { ..self, top: @top.setting(to, value) }.at(@top.position + 1)
}

pub spec fn Stack.calling(self, callee: Int, arguments: [Register]) -> Stack {
  Stack {
    outer: @outer + [@top],
    top: Frame { function: callee, position: 0, values: @top.get_all(arguments) },
  }
}

// Without the innermost call.
pub spec fn Stack.left(self) -> Stack {
  top = @outer.last() else return self
  Stack { outer: @outer[..@outer.size - 1], top }
}

// A register that hasn't been set holds 0.
pub spec fn Frame.get(self, register: Register) -> Word { @values.get(register) else 0 }

pub spec fn Frame.get_all(self, registers: [Register]) -> [Word] {
  registers.map(register => @get(register))
}

pub spec fn Frame.setting(self, to: Register, value: Word) -> Frame {
  opaque

  claim result.function == @function and result.position == @position
  claim every register: Register {
    result.get(register) == if register == to { value } else { @get(register) }
  }

  Frame {
    ..self,
    values: range_list(0, 256).map(i => if i == to { value } else { @values.get(i) else 0 }),
  }
}

// A valid script never leaves its code, so it doesn't matter what's there.
pub spec fn Frame.instruction(self, source: Script) -> Instruction {
  code_of(source, @function).get(@position) else :jump(0)
}

// The register that's to get the result of the call that this frame is in the middle of.
pub spec fn Frame.destination(self, source: Script) -> Register {
  if @instruction(source) is :call(to, _, _, _) | :start(to, _, _, _, _) | :resume(to, _, _, _) {
    to
  } else {
    0
  }
}

// ## The record of a waiting caller, without its checksum

// The bytes have the calls that may run again, and nothing of the others.
pub spec fn Stack.is_saved_in(self, source: Script, bytes: [u8]) -> Bool {
  @needed(source).is_written_in(source, bytes)
}

pub spec fn Stack.needed(self, source: Script) -> Stack {
  @inward_from(@first_needed(source, @outer.size))
}

// The depth of the outermost call that the script can get back to from the one at `depth`.
pub spec fn Stack.first_needed(self, source: Script, depth: Int) -> Int {
  decreases depth
  claim 0 <= result <= max(depth, 0)
  claim every i in result + 1..depth + 1 { @frame(i).can_return(source) }
  claim result == 0 or not @frame(result).can_return(source)

  if depth <= 0 { return 0 }
  if @frame(depth).can_return(source) { @first_needed(source, depth - 1) } else { depth }
}

// Without the outermost `depth` calls.
pub spec fn Stack.inward_from(self, depth: Int) -> Stack {
  if 0 <= depth <= @outer.size { Stack { ..self, outer: @outer[depth..] } } else { self }
}

// The script is at a wait, and the bytes have exactly this: which of the functions that might wait
// is the outermost, and then for each call, its pause point and the values that may be read later.
pub spec fn Stack.is_written_in(self, source: Script, bytes: [u8]) -> Bool {
  @is_waiting(source) and record.holds(bytes, 0, [@outermost(source)] + @items_from(source, 0))
}

pub spec fn Stack.is_waiting(self, source: Script) -> Bool {
  @is_reached(source)
    and @top.instruction(source) is :wait(_, _)
    and every i in 0..@outer.size + 1 { @frame(i).can_pause(source) }
}

// Each frame is at a position that's reached, and is calling the next one's function.
pub spec fn Stack.is_reached(self, source: Script) -> Bool {
  @top.is_reached(source) and every i, caller in @outer {
    caller.is_reached(source) and caller.calls(source, @frame(i + 1))
  }
}

// They're counted from the outermost.
pub spec fn Stack.frame(self, depth: Int) -> Frame { @outer.get(depth) else @top }

pub spec fn Stack.outermost(self, source: Script) -> Item {
  ids = paths.waiting_functions(source)
  :choice(ids.find(@frame(0).function) else 0, ids.size)
}

pub spec fn Stack.items_from(self, source: Script, depth: Int) -> [Item] {
  decreases @outer.size + 1 - depth

  if depth > @outer.size { return [] }
  frame = @frame(depth)
  [Item.choice(frame.point(source), frame.point_count(source))]
    + frame.live_items(source)
    + @items_from(source, depth + 1)
}

pub spec fn Frame.is_reached(self, source: Script) -> Bool {
  0 <= @position < code_of(source, @function).size
    and paths.is_reached(source, @function, @position)
}

pub spec fn Frame.calls(self, source: Script, callee: Frame) -> Bool {
  @instruction(source) is :call(_, id, _, _) and id == callee.function
}

pub spec fn Frame.can_pause(self, source: Script) -> Bool {
  paths.is_pause_point(source, @function, @position)
}

pub spec fn Frame.can_return(self, source: Script) -> Bool {
  paths.returns_after(source, @function, @position)
}

// The number of the pause point that it's at.
pub spec fn Frame.point(self, source: Script) -> Size {
  paths.pause_positions(source, @function).find(@position) else 0
}

pub spec fn Frame.point_count(self, source: Script) -> Size {
  paths.pause_positions(source, @function).size
}

pub spec fn Frame.live_items(self, source: Script) -> [Item] {
  paths.to_save(source, @function, @position, :both).map(register => Item.value(@get(register)))
}
