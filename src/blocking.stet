// Says what a script does as it was written, when it blocks at each wait. The machine's claims are
// stated in these words. None of this is built.

import ./paths { code_of }
import ./record { Item }
import ./script { Handler, Instruction, Operator, Register, Script, Signal, Ways }

// What a register holds.
pub type Word = Int where Int.min_value() <= it <= Int.max_value()

// A call that's in progress. While it's calling another function, its position is that call's.
// If the last record left it out, it doesn't count toward the depth limit. It's still here, though,
// and a return or a raise that came to it would go on in it.
pub spec data Frame { function: Int, position: Int, values: List<Word>, is_left_out: Bool = false }

// It has a signal only at a wait, once the host has sent one.
pub spec data Stack { outer: List<Frame>, top: Frame, signal: Signal? = none }

// Something that the host was asked to do, with its answer.
pub spec data Action { name: List<u8>, values: List<Word>, answer: Word }

// Why a script can go no further for now. The last three are raises that nothing catches.
pub spec type Ending = returns(Word) | waits | overflows | divides_by_zero | raises(Word)

// Where a script has got to, in how many steps, and all that it has had the host do on the way.
pub spec data Run { stack: Stack, steps: Int, actions: List<Action> }

// One for each instruction that has run. Only those of the actions matter.
pub spec data Answers { list: List<Word> }

// The blocking script that a call is compared with, where that begins, and how deep it may go.
pub spec data Origin { source: Script, start: Stack, max_depth: Int }

pub spec fn Origin.is_too_deep(self) -> Bool { @start.depth() > @max_depth }

// The script does exactly these actions in this order, given their answers, and comes to `end` in
// exactly this many steps, without passing a wait or ever being deeper than its limit.
pub spec fn runs_to(origin: Origin, steps: Int, actions: [Action], end: Stack) -> Bool {
  opaque

  claim if result { not origin.is_too_deep() }

  not origin.is_too_deep() and any answers: Answers {
    run = run_with(origin, answers.list)
    run.stack == end and run.steps == steps and run.actions == actions
  }
}

// The same, but the steps include the instruction at `end`.
pub spec fn ends_at(origin: Origin, steps: Int, actions: [Action], end: Stack) -> Bool {
  runs_to(origin, steps - end.cost(), actions, end)
}

// Every instruction is one step. A wait counts when the script comes to it, and not again when it
// gets its key or its interrupt.
pub spec fn Stack.cost(self) -> Int {
  if @signal is none { 1 } else { 0 }
}

pub spec fn run_with(origin: Origin, answers: [Word]) -> Run {
  source = origin.source
  answer = answers.last() else return Run { stack: origin.start, steps: 0, actions: [] }
  run = run_with(origin, answers[..answers.size - 1])
  if run.stack.ending(source) is not none or run.stack.calls_past(source, origin.max_depth) {
    return run
  }

  Run {
    stack: run.stack.step(source, answer),
    steps: run.steps + run.stack.cost(),
    actions: run.actions + run.stack.actions(source, answer),
  }
}

pub spec fn Stack.depth(self) -> Int { @outer.count(caller => not caller.is_left_out) + 1 }

// The next instruction is a call that would put more than `limit` calls in progress.
pub spec fn Stack.calls_past(self, source: Script, limit: Int) -> Bool {
  paths.callee_of(@top.instruction(source)) is not none and @depth() + 1 > limit
}

pub spec fn Stack.is_at_action(self, source: Script) -> Bool {
  @top.instruction(source) is :act(_, _, _)
}

pub spec fn Stack.starting(function: Int, arguments: [Word]) -> Stack {
  Stack { outer: [], top: Frame { function, position: 0, values: arguments } }
}

// Runs one instruction. If it's an action, `answer` is the host's answer.
pub spec fn Stack.step(self, source: Script, answer: Word) -> Stack {
  if @raising(source) is some(raise) { return @caught(source, code_for(raise)) }
  match @top.instruction(source) {
    :constant(to, value) => @completed(to, value)
    :move(to, from) => @completed(to, @top.get(from))
    :compute(operator, to, left, right) => if arithmetic(operator, @top.get(left), @top.get(right))
        is some(value) {
      @completed(to, value)
    } else {
      self
    }
    :jump(target) => @at(target)
    :jump_if(condition, target) =>
      @at(if @top.get(condition) != 0 { target } else { @top.position + 1 })
    :act(to, _, _) => @completed(to, answer)
    :wait(to, _) | :receive(to, _) if @signal is some(:key(key)) => Stack {
      ..@completed(to, key),
      signal: none,
    }
    :call(_, callee, arguments, _) => @calling(callee, arguments)
    :finish(from) => if @outer.size == 0 {
      self
    } else {
      @left().completed(@left().top.destination(source), @top.get(from))
    }
    else => self
  }
}

pub spec fn Stack.ending(self, source: Script) -> Ending? {
  if @raising(source) is some(raise) {
    return if @catcher(source, @outer.size) is none { raise } else { none }
  }

  match @top.instruction(source) {
    :wait(_, _) if @signal is none => :waits
    :finish(from) if @outer.size == 0 => :returns(@top.get(from))
    else => none
  }
}

// What the next instruction raises, as it would end the script if nothing caught it.
pub spec fn Stack.raising(self, source: Script) -> Ending? {
  match @top.instruction(source) {
    :raise(from) => :raises(@top.get(from))
    :wait(_, _) | :receive(_, _) if @signal is some(:interrupt(code)) => :raises(code)
    :compute(:divide | :remainder, _, _, right) if @top.get(right) == 0 => :divides_by_zero
    :compute(operator, _, left, right)
      if arithmetic(operator, @top.get(left), @top.get(right)) is none => :overflows
    else => none
  }
}

pub spec fn code_for(raise: Ending) -> Word {
  if raise is :raises(code) { code } else if raise is :overflows { -1 } else { -2 }
}

// The nearest call that's at an instruction with a `catch`, going outward from the one at `depth`.
pub spec fn Stack.catcher(self, source: Script, depth: Int) -> Int? {
  decreases depth + 1
  claim if result is some(found) {
    0 <= found <= depth and @frame(found).handler(source) is not none
  }

  claim every i in (result else -1) + 1..depth + 1 { @frame(i).handler(source) is none }

  if depth < 0 { return none }
  if @frame(depth).handler(source) is none { @catcher(source, depth - 1) } else { depth }
}

// Ends the calls inside the nearest `catch`. Its register gets the code, and no other changes.
pub spec fn Stack.caught(self, source: Script, code: Word) -> Stack {
  depth = @catcher(source, @outer.size) else return self
  handler = @frame(depth).handler(source) else return self
  Stack { outer: @down_to(depth).outer, top: @frame(depth).setting(handler.register, code) }.at(
    handler.target
  )
}

// The action that the next instruction does, if it is one.
pub spec fn Stack.actions(self, source: Script, answer: Word) -> [Action] {
  :act(_, id, arguments) = @top.instruction(source) else return []
  name = source.actions.get(id) else return []
  [Action { name: name.bytes, values: @top.get_all(arguments), answer }]
}

pub spec fn arithmetic(operator: Operator, left: Int, right: Int) -> Word? {
  if operator is :divide | :remainder and right == 0 { return none }
  exact = match operator {
    :add => left + right
    :subtract => left - right
    :multiply => left * right
    :divide => left / right
    :remainder => left % right
    :equal => if left == right { 1 } else { 0 }
    :less => if left < right { 1 } else { 0 }
  }

  if Int.min_value() <= exact <= Int.max_value() { exact } else { none }
}

pub spec fn Stack.at(self, position: Int) -> Stack {
  Stack { ..self, top: Frame { ..@top, position } }
}

pub spec fn Stack.completed(self, to: Register, value: Word) -> Stack {
  Stack { ..self, top: @top.setting(to, value) }.at(@top.position + 1)
}

pub spec fn Stack.calling(self, callee: Int, arguments: [Register]) -> Stack {
  Stack {
    ..self,
    outer: @outer + [@top],
    top: Frame { function: callee, position: 0, values: @top.get_all(arguments) },
  }
}

// Without the innermost call.
pub spec fn Stack.left(self) -> Stack {
  top = @outer.last() else return self
  Stack { ..self, outer: @outer[..@outer.size - 1], top }
}

// Without the calls that are further in than this one.
pub spec fn Stack.down_to(self, depth: Int) -> Stack {
  if 0 <= depth < @outer.size {
    Stack { ..self, outer: @outer[..depth], top: @outer[depth] }
  } else {
    self
  }
}

// They're counted from the outermost, whether or not they've been left out.
pub spec fn Stack.frame(self, depth: Int) -> Frame { @outer.get(depth) else @top }

// A register that hasn't been set holds 0.
pub spec fn Frame.get(self, register: Register) -> Word { @values.get(register) else 0 }

pub spec fn Frame.get_all(self, registers: [Register]) -> [Word] {
  registers.map(register => @get(register))
}

pub spec fn Frame.setting(self, to: Register, value: Word) -> Frame {
  opaque

  claim result.function == @function
    and result.position == @position
    and result.is_left_out == @is_left_out
  claim every register: Register {
    result.get(register) == if register == to { value } else { @get(register) }
  }

  Frame {
    ..self,
    values: range_list(0, 256).map(i => if i == to { value } else { @values.get(i) else 0 }),
  }
}

// A valid script never leaves its code, so it doesn't matter what's there.
pub spec fn Frame.instruction(self, source: Script) -> Instruction {
  code_of(source, @function).get(@position) else :jump(0)
}

pub spec fn Frame.handler(self, source: Script) -> Handler? { paths.catch_of(@instruction(source)) }

// The register that's to get the result of the call that this frame is in the middle of.
pub spec fn Frame.destination(self, source: Script) -> Register {
  if @instruction(source) is :call(to, _, _, _) | :start(to, _, _, _, _) | :resume(to, _, _, _) {
    to
  } else {
    0
  }
}

// ## The record of a waiting caller, without its checksum

// The script is at a wait, and the bytes have exactly the items of the calls that there's a way
// back to, and nothing of the others.
pub spec fn Stack.is_saved_in(self, source: Script, bytes: [u8]) -> Bool {
  @is_waiting(source) and record.holds(bytes, 0, @items_from(source, 0))
}

pub spec fn Stack.is_waiting(self, source: Script) -> Bool {
  @is_reached(source) and @top.instruction(source) is :wait(_, _) and @signal is none
}

// Each frame is at a position that's reached, and is calling the next one's function.
pub spec fn Stack.is_reached(self, source: Script) -> Bool {
  @top.is_reached(source) and not @top.is_left_out and every i, caller in @outer {
    caller.is_reached(source) and caller.calls(source, @frame(i + 1))
  }
}

// The ways in which the call at this depth may end, by some path from the wait. The wait itself
// may get a key or an interrupt.
pub spec fn Stack.ways_at(self, source: Script, depth: Int) -> Ways {
  decreases @outer.size - depth

  if depth >= @outer.size { return :both }
  @frame(depth + 1).ways_out(source, @ways_at(source, depth + 1))
}

pub spec fn Stack.keeps(self, source: Script, depth: Int) -> Bool {
  @frame(depth).has_way_back(source, @ways_at(source, depth))
}

// The host has ended the wait, and the calls that the record left out no longer count.
pub spec fn Stack.woken(self, source: Script, signal: Signal) -> Stack {
  opaque

  claim result.top == @top and result.signal == signal and result.outer.size == @outer.size
  claim every i, caller in result.outer {
    caller == Frame { ..@outer[i], is_left_out: not @keeps(source, i) }
  }

  outer =
    range_list(0, @outer.size).map(i => Frame { ..@frame(i), is_left_out: not @keeps(source, i) })
  Stack { outer, top: @top, signal }
}

// For each call that's kept: its function if need be, its pause point, and the values that may be
// read later.
pub spec fn Stack.items_from(self, source: Script, depth: Int) -> [Item] {
  decreases @outer.size + 1 - depth

  if depth > @outer.size { return [] }
  if not @keeps(source, depth) { return @items_from(source, depth + 1) }
  @name_items(source, depth)
    + [@frame(depth).point_item(source)]
    + @frame(depth).live_items(source, @ways_at(source, depth))
    + @items_from(source, depth + 1)
}

pub spec fn Stack.items_after_point(self, source: Script, depth: Int) -> [Item] {
  @frame(depth).live_items(source, @ways_at(source, depth)) + @items_from(source, depth + 1)
}

// A call that may return to its caller is of the function that the caller names. For any other, the
// record says which it is of the functions that might wait.
pub spec fn Stack.name_items(self, source: Script, depth: Int) -> [Item] {
  if depth > 0 and @ways_at(source, depth - 1).has_return { return [] }
  [choice_of(@frame(depth).function, paths.waiting_functions(source))]
}

// No script has more functions than a Size can count, but a proof's list may be any length.
pub spec fn choice_of(id: Int, ids: [Int]) -> Item {
  :choice(ids.find(id) else 0, min(ids.size, Size.largest()))
}

pub spec fn Frame.is_reached(self, source: Script) -> Bool {
  0 <= @position < code_of(source, @function).size
    and paths.is_reached(source, @function, @position)
}

pub spec fn Frame.calls(self, source: Script, callee: Frame) -> Bool {
  @instruction(source) is :call(_, id, _, _) and id == callee.function
}

pub spec fn Frame.can_pause(self, source: Script) -> Bool {
  paths.is_pause_point(source, @function, @position)
}

// Whether it goes on, if its wait or call can end in these ways.
pub spec fn Frame.has_way_back(self, source: Script, ways: Ways) -> Bool {
  ways.has_return or (ways.has_raise and @handler(source) is not none)
}

pub spec fn Frame.ways_out(self, source: Script, ways: Ways) -> Ways {
  paths.ways_out(source, @function, @position, ways)
}

// The number of the pause point that it's at.
pub spec fn Frame.point(self, source: Script) -> Size {
  paths.pause_positions(source, @function).find(@position) else 0
}

pub spec fn Frame.point_count(self, source: Script) -> Size {
  paths.pause_positions(source, @function).size
}

pub spec fn Frame.point_item(self, source: Script) -> Item {
  :choice(@point(source), @point_count(source))
}

// If there may be more than one way back to the call, the record first says which are open.
pub spec fn Frame.live_items(self, source: Script, ways: Ways) -> [Item] {
  values =
    paths.to_save(source, @function, @position, ways).map(register => Item.value(@get(register)))
  if paths.is_catching_call(source, @function, @position) {
    [ways_item(ways)] + values
  } else {
    values
  }
}

pub spec fn ways_item(ways: Ways) -> Item { :choice(Int(ways), 4) }
