// Prints a script in the syntax that the assembler reads.

import ./script { ByWay, Function, Handler, Instruction, Position, Register, Script }

pub fn listing(source: Script) -> Text {
  source.functions.map(function => function_listing(source, function)).join("\n")
}

fn function_listing(source: Script, function: Function) -> Text {
  var is_target = List.filled(function.code.size, false)
  for instruction in function.code {
    instruction.each_target(target => { is_target[target] = true })
    if instruction.handler() is some(handler) { is_target[handler.target] = true }
  }

  var text = "function {function.name} {function.parameter_count}\n"
  for position, instruction in function.code {
    if is_target[position] { text.add("{label(position)}:\n") }
    text.add("  {spell(source, instruction)}{spell_catch(instruction.handler())}\n")
  }

  text
}

fn spell(source: Script, instruction: Instruction) -> Text {
  match instruction {
    :constant(to, value) => "r{to} = constant {value}"
    :move(to, from) => "r{to} = move r{from}"
    :compute(operator, to, left, right) => "r{to} = {operator.name} r{left} r{right}"
    :jump(target) => "jump {label(target)}"
    :jump_if(condition, target) => "jump_if r{condition} {label(target)}"
    :call(to, callee, arguments, _) =>
      "r{to} = call {source.functions[callee].name}{spaced(arguments)}"
    :act(to, action, arguments) => "r{to} = act {source.actions[action]}{spaced(arguments)}"
    :wait(to, _) => "r{to} = wait"
    :finish(from) => "return r{from}"
    :raise(from) => "raise r{from}"
    :save(registers) => "save{spaced(registers)}"
    :pause(point) => "pause {point}"
    :pause_alone(point) => "pause_alone {point}"
    :dispatch(targets) => "dispatch{targets.map(target => " {label(target)}").join("")}"
    :restore(registers) => "restore{spaced(registers)}"
    :receive(to, _) => "r{to} = receive"
    :start(to, callee, arguments, on_pause, _) =>
      "r{to} = start {source.functions[callee].name}{spaced(arguments)} on_pause {label(on_pause)}"
    :resume(to, callee, on_pause, _) =>
      "r{to} = resume {source.functions[callee].name} on_pause {label(on_pause)}"
    :save_by_way(lists) => "save_by_way{spell_by_way(lists)}"
    :restore_by_way(lists) => "restore_by_way{spell_by_way(lists)}"
    :pause_by_way(point, after_return, after_raise) =>
      "pause_by_way {point} {after_return.name} {after_raise.name}"
  }
}

fn spell_by_way(lists: ByWay) -> Text {
  "{spaced(lists.by_return)} or{spaced(lists.by_raise)} or{spaced(lists.both)}"
}

fn spell_catch(handler: Handler?) -> Text {
  some(Handler { register, target }) = handler else return ""
  " catch r{register} {label(target)}"
}

fn label(position: Position) -> Text { "at{position}" }

fn spaced(registers: [Register]) -> Text { registers.map(register => " r{register}").join("") }
