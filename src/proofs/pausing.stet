// Says what the instructions for pausing do, with a record as a list of items. The machine is
// proved to follow this, so the proof that the pass is right needn't look at the machine's layout.

import ../blocking { Frame, Stack, Word }
import ../paths { code_of }
import ../record { Item }
import ../script { Register, Script }

pub spec data State { stack: Stack, unread: List<Item>, written: List<Item>, key: Word? }

pub spec fn State.step(self, script: Script, answer: Word) -> State {
  top = @stack.top
  match top.instruction(script) {
    :start(_, callee, arguments, _, _) => State { ..self, stack: @stack.calling(callee, arguments) }
    :resume(_, callee, _, _) => State {
      ..self,
      stack: @stack.calling(callee, []).at(code_of(script, callee).size - 1),
    }
    :save(live) => State {
      ..self,
      stack: @stack.at(top.position + 1),
      written: items_of(top, live) + @written,
    }
    :pause(point) | :pause_alone(point) => State {
      ..self,
      stack: @stack.left().at(on_pause(script, @stack.left().top)),
      written: [Item.choice(point, point_count(script, top.function))] + @written,
    }
    :dispatch(targets) => {
      some(:choice(point, _)) = @unread.first() else return self
      State { ..self, stack: @stack.at(targets.get(point) else 0), unread: @unread[1..] }
    }
    :restore(live) => State {
      ..self,
      stack: Stack { ..@stack, top: restored(top, live, @unread) }.at(top.position + 1),
      unread: @unread[min(live.size, @unread.size)..],
    }
    :receive(to, _) => State { ..self, stack: @stack.completed(to, @key else 0), key: none }
    else => State { ..self, stack: @stack.step(script, answer) }
  }
}

// The record has what the next instruction expects.
pub spec fn State.can_read(self, script: Script) -> Bool {
  match @stack.top.instruction(script) {
    :dispatch(targets) => @unread.first() is some(:choice(_, count)) and count == targets.size
    :restore(live) => has_values(@unread, live.size)
    :receive(_, _) => @unread.size == 0
    else => true
  }
}

// The next instruction pauses the outermost function that's to be saved.
pub spec fn State.is_done_pausing(self, script: Script) -> Bool {
  instruction = @stack.top.instruction(script)
  instruction is :pause_alone(_) or (@stack.outer.size == 0 and instruction is :pause(_))
}

pub spec fn has_values(items: [Item], count: Int) -> Bool {
  count <= items.size and every i in 0..count { items[i] is :value(_) }
}

pub spec fn items_of(frame: Frame, live: [Register]) -> [Item] {
  live.map(register => Item.value(frame.get(register)))
}

pub spec fn restored(frame: Frame, live: [Register], items: [Item]) -> Frame {
  claim result.function == frame.function and result.position == frame.position

  last = live.last() else return frame
  some(:value(value)) = items.get(live.size - 1) else return frame
  restored(frame, live[..live.size - 1], items).setting(last, value)
}

pub spec fn on_pause(script: Script, caller: Frame) -> Int {
  if caller.instruction(script) is :start(_, _, _, out, _) | :resume(_, _, out, _) {
    out
  } else {
    0
  }
}

pub spec fn point_count(script: Script, id: Int) -> Size {
  if 0 <= id < script.functions.size { script.functions[id].pause_point_count() } else { 0 }
}
