// Works out how many registers a call of a function needs.

import ./paths
import ./script { Function, Instruction, Register }

pub fn register_count(function: Function) -> Size {
  claim has_room(function, result)

  var count: Size = function.parameter_count
  for instruction in function.code { count = max(count, registers_in(instruction)) }
  count
}

inline fn registers_in(instruction: Instruction) -> Size {
  claim result <= 256 and stays_below(instruction, result)

  var count: Size = 0
  spec var visits: List<Register> = []
  instruction.each_read(register => {
    invariant count <= 256 and every seen in visits { seen < count }

    spec visits = visits + [register]
    count = max(count, Int(register) + 1)
  })

  instruction.each_written(register => {
    spec visits = visits + [register]
    count = max(count, Int(register) + 1)
  })

  if instruction.handler() is some(handler) { max(count, Int(handler.register) + 1) } else { count }
}

// Each register that the instruction names is one of the first `count`.
pub spec fn stays_below(instruction: Instruction, count: Int) -> Bool {
  if paths.catch_of(instruction) is some(handler) and handler.register >= count { return false }
  match instruction {
    :constant(one, _)
      | :jump_if(one, _)
      | :wait(one, _)
      | :finish(one)
      | :raise(one)
      | :receive(one, _)
      | :resume(one, _, _, _) => one < count
    :move(to, from) => to < count and from < count
    :compute(_, to, left, right) => to < count and left < count and right < count
    :call(to, _, list, _) | :act(to, _, list) | :start(to, _, list, _, _) => to < count
      and every register in list { register < count }
    :save(list) | :restore(list) => every register in list { register < count }
    :save_by_way(lists) | :restore_by_way(lists) => (every register in lists.by_return {
      register < count
    })
      and (every register in lists.by_raise { register < count })
      and every register in lists.both { register < count }
    :jump(_) | :pause(_) | :pause_alone(_) | :pause_by_way(_, _, _) | :dispatch(_) => true
  }
}

pub spec fn has_room(function: Function, count: Int) -> Bool {
  function.parameter_count <= count <= 256
    and every instruction in function.code { stays_below(instruction, count) }
}
