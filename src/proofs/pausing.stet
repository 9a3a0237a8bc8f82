// Says what the instructions for pausing do, with a record as a list of items. The machine is
// proved to follow this, so the proof that the pass is right needn't look at the machine's layout.

import ../blocking { Ending, Frame, Stack, Word, choice_of, ways_item }
import ../counting
import ../paths { code_of }
import ../record { Item }
import ../script { Register, Script, Ways }

pub spec data State { stack: Stack, unread: List<Item>, written: List<Item>, ways: Ways }

pub spec fn State.step(self, script: Script, answer: Word) -> State {
  top = @stack.top
  match top.instruction(script) {
    :start(_, callee, arguments, _, _) => State { ..self, stack: @stack.calling(callee, arguments) }
    :resume(_, callee, _, handler) => {
      if handler is none or @ways.has_return { return @resuming(script, callee) }
      some(:choice(index, _)) = @unread.first() else return self
      State { ..@resuming(script, resumable_in(script).get(index) else 0), unread: @unread[1..] }
    }
    :save(live) => @saving(live)
    :save_by_way(lists) => {
      next = @saving(lists.registers(@ways))
      State { ..next, written: [ways_item(@ways)] + next.written }
    }
    :pause(point) | :pause_alone(point) | :pause_by_way(point, _, _) =>
      @pausing(script, point, @ways_out(script))
    :dispatch(targets) => {
      some(:choice(point, _)) = @unread.first() else return self
      State { ..self, stack: @stack.at(targets.get(point) else 0), unread: @unread[1..] }
    }
    :restore(live) => @restoring(live)
    :restore_by_way(lists) => @with_ways_read().restoring(lists.registers(@with_ways_read().ways))
    :receive(_, _) => State { ..self, stack: @stack.step(script, answer), ways: :both }
    else => State { ..self, stack: @stack.step(script, answer) }
  }
}

// How much of `max_steps` the next instruction uses.
pub spec fn State.cost(self, script: Script) -> Int {
  cost_at(script, @stack.top.function, @stack.top.position)
}

pub spec fn cost_at(script: Script, id: Int, position: Int) -> Int {
  opaque

  claim 0 <= result <= 1

  code = code_of(script, id)
  if 0 <= position < code.size and counting.is_step(code, position) { 1 } else { 0 }
}

pub spec fn State.resuming(self, script: Script, callee: Int) -> State {
  State { ..self, stack: @stack.calling(callee, []).at(code_of(script, callee).size - 1) }
}

pub spec fn State.saving(self, live: [Register]) -> State {
  State {
    ..self,
    stack: @stack.at(@stack.top.position + 1),
    written: items_of(@stack.top, live) + @written,
  }
}

pub spec fn State.restoring(self, live: [Register]) -> State {
  top = @stack.top
  State {
    ..self,
    stack: Stack { ..@stack, top: restored(top, live, @unread) }.at(top.position + 1),
    unread: @unread[min(live.size, @unread.size)..],
  }
}

pub spec fn State.with_ways_read(self) -> State {
  some(:choice(number, _)) = @unread.first() else return self
  State { ..self, ways: Ways.all.get(number) else :neither, unread: @unread[1..] }
}

// The ways out that the next instruction passes on, if it's a pause.
pub spec fn State.ways_out(self, script: Script) -> Ways {
  match @stack.top.instruction(script) {
    :pause_by_way(_, after_return, after_raise) => @ways.lead_to(after_return, after_raise)
    :pause_alone(_) => :by_raise
    else => :both
  }
}

pub spec fn State.pausing(self, script: Script, point: Size, ways: Ways) -> State {
  id = @stack.top.function
  name: [Item] = if ways.has_return and @stack.outer.size > 0 {
    []
  } else {
    [choice_of(id, resumable_in(script))]
  }

  written = name + [Item.choice(point, point_count(script, id))] + @written
  depth = next_to_pause(script, @stack, ways) else return State { ..self, written }
  State {
    ..self,
    stack: @stack.down_to(depth).at(on_pause(script, @stack.frame(depth))),
    written,
    ways,
  }
}

// The nearest caller that one of these ways leads back to.
pub spec fn next_to_pause(script: Script, stack: Stack, ways: Ways) -> Int? {
  if ways is :neither or stack.outer.size == 0 { return none }
  if ways.has_return { stack.outer.size - 1 } else { stack.catcher(script, stack.outer.size - 1) }
}

pub spec fn resumable_in(script: Script) -> [Int] {
  opaque

  claim result.size <= script.functions.size
  claim every id in result {
    0 <= id < script.functions.size and script.functions[id].is_resumable()
  }

  claim every id, function in script.functions {
    if function.is_resumable() { result.has(id) }
  }

  claim every later in 0..result.size {
    every earlier in 0..later { result[earlier] < result[later] }
  }

  range_list(0, script.functions.size)
    .filter(id => script.functions.get(id) is some(function) and function.is_resumable())
}

// A return to a call that was left out ends the script.
pub spec fn State.ending(self, script: Script) -> Ending? {
  if @stack.top.instruction(script) is :finish(from)
      and paths.callee_of(@stack.left().top.instruction(script)) != @stack.top.function {
    return :returns(@stack.top.get(from))
  }

  @stack.ending(script)
}

// The next instruction is a call that would put more than `limit` calls in progress.
pub spec fn State.calls_past(self, script: Script, limit: Int) -> Bool {
  paths.callee_of(@stack.top.instruction(script)) is not none and @stack.outer.size + 2 > limit
}

// The position that a fault gives. For a `receive`, it's the one before where it goes on.
pub spec fn State.written_position(self, script: Script) -> Int {
  top = @stack.top
  if top.instruction(script) is :receive(_, _)
      and code_of(script, top.function).get(top.position + 1) is some(:jump(next))
      and next > 0 {
    return next - 1
  }

  top.position
}

// The record has what the next instruction expects.
pub spec fn State.can_read(self, script: Script) -> Bool {
  match @stack.top.instruction(script) {
    :dispatch(targets) => has_choice(@unread, targets.size)
    :restore(live) => has_values(@unread, live.size)
    :restore_by_way(lists) => has_choice(@unread, 4)
      and has_values(@unread[1..], lists.registers(@with_ways_read().ways).size)
    :resume(_, _, _, some(_)) => @ways.has_return or has_choice(@unread, resumable_in(script).size)
    :receive(_, _) => @unread.size == 0
    else => true
  }
}

// The next instruction pauses the outermost function that's to be saved.
pub spec fn State.is_done_pausing(self, script: Script) -> Bool {
  @stack.top.instruction(script) is :pause(_) | :pause_alone(_) | :pause_by_way(_, _, _)
    and next_to_pause(script, @stack, @ways_out(script)) is none
}

pub spec fn has_choice(items: [Item], count: Int) -> Bool {
  items.first() is some(:choice(_, of)) and of == count
}

pub spec fn has_values(items: [Item], count: Int) -> Bool {
  count <= items.size and every i in 0..count { items[i] is :value(_) }
}

pub spec fn items_of(frame: Frame, live: [Register]) -> [Item] {
  live.map(register => Item.value(frame.get(register)))
}

pub spec fn restored(frame: Frame, live: [Register], items: [Item]) -> Frame {
  claim result.function == frame.function and result.position == frame.position

  last = live.last() else return frame
  some(:value(value)) = items.get(live.size - 1) else return frame
  restored(frame, live[..live.size - 1], items).setting(last, value)
}

pub spec fn on_pause(script: Script, caller: Frame) -> Int {
  if caller.instruction(script) is :start(_, _, _, out, _) | :resume(_, _, out, _) {
    out
  } else {
    0
  }
}

pub spec fn point_count(script: Script, id: Int) -> Size {
  if 0 <= id < script.functions.size { script.functions[id].pause_point_count() } else { 0 }
}
