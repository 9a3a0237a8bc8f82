// Says which bytes stand for which script, as bytecode.stet describes. There can be several
// spellings of one, since a varint may be padded.
//
// Each `after_` function returns what follows, if the bytes begin with a spelling of its value.

part of bytecode

spec fn after_bytes(bytes: [u8], start: [u8]) -> [u8]? {
  if start.is_prefix_of(bytes) { bytes[start.size..] } else { none }
}

spec fn after_byte(bytes: [u8], byte: Int) -> [u8]? {
  if bytes.size > 0 and bytes[0] == byte { bytes[1..] } else { none }
}

spec fn after_number(bytes: [u8], number: Int) -> [u8]? {
  size = leb128.end(bytes, 0)
  if size > 0 and leb128.first(bytes) == number { bytes[size..] } else { none }
}

// A field has its length in front.
spec fn after_field(bytes: [u8], contents: [u8]) -> [u8]? {
  after_bytes(try after_number(bytes, contents.size), contents)
}

spec fn after_positions(bytes: [u8], positions: [Position]) -> [u8]? {
  claim if result is some(rest) { rest.size <= bytes.size }

  last = positions.last() else return bytes
  after_number(try after_positions(bytes, positions[..positions.size - 1]), last)
}

spec fn after_instruction(bytes: [u8], instruction: Instruction) -> [u8]? {
  opaque

  claim if result is some(rest) { rest.size < bytes.size }

  after_operation(try after_handler(bytes, instruction.handler()), instruction)
}

spec fn after_handler(bytes: [u8], handler: Handler?) -> [u8]? {
  some(Handler { register, target }) = handler else return bytes
  after_number(try after_byte(try after_byte(bytes, op_catch), register), target)
}

spec fn after_operation(bytes: [u8], instruction: Instruction) -> [u8]? {
  opaque

  claim if result is some(rest) { rest.size < bytes.size and bytes[0] != op_catch }

  rest = try after_byte(bytes, opcode_of(instruction))
  match instruction {
    :constant(to, value) => after_number(try after_byte(rest, to), leb128.zigzag(value))
    :move(to, from) => after_byte(try after_byte(rest, to), from)
    :compute(_, to, left, right) =>
      after_byte(try after_byte(try after_byte(rest, to), left), right)
    :jump(number) | :pause(number) | :pause_alone(number) => after_number(rest, number)
    :jump_if(condition, target) => after_number(try after_byte(rest, condition), target)
    :call(to, id, arguments, _) | :act(to, id, arguments) => after_call(rest, to, id, arguments)
    :wait(register, _) | :finish(register) | :raise(register) | :receive(register, _) =>
      after_byte(rest, register)
    :save(registers) | :restore(registers) => after_field(rest, registers)
    :save_by_way(lists) | :restore_by_way(lists) => after_by_way(rest, lists)
    :pause_by_way(point, one, other) =>
      after_byte(try after_byte(try after_number(rest, point), Int(one)), Int(other))
    :dispatch(targets) => after_positions(try after_number(rest, targets.size), targets)
    :start(to, id, arguments, target, _) =>
      after_number(try after_call(rest, to, id, arguments), target)
    :resume(to, id, target, _) =>
      after_number(try after_number(try after_byte(rest, to), id), target)
  }
}

spec fn after_call(bytes: [u8], to: u8, id: Int, arguments: [u8]) -> [u8]? {
  after_field(try after_number(try after_byte(bytes, to), id), arguments)
}

spec fn after_by_way(bytes: [u8], lists: ByWay) -> [u8]? {
  after_field(try after_field(try after_field(bytes, lists.by_return), lists.by_raise), lists.both)
}

spec fn opcode_of(instruction: Instruction) -> Int {
  match instruction {
    :constant(_, _) => op_constant
    :move(_, _) => op_move
    :compute(operator, _, _, _) => op_compute + Int(operator)
    :jump(_) => op_jump
    :jump_if(_, _) => op_jump_if
    :call(_, _, _, _) => op_call
    :act(_, _, _) => op_act
    :wait(_, _) => op_wait
    :finish(_) => op_return
    :raise(_) => op_raise
    :save(_) => op_save
    :pause(_) => op_pause
    :pause_alone(_) => op_pause_alone
    :dispatch(_) => op_dispatch
    :restore(_) => op_restore
    :receive(_, _) => op_receive
    :start(_, _, _, _, _) => op_start
    :resume(_, _, _, _) => op_resume
    :save_by_way(_) => op_save_by_way
    :restore_by_way(_) => op_restore_by_way
    :pause_by_way(_, _, _) => op_pause_by_way
  }
}

spec fn after_code(bytes: [u8], code: [Instruction]) -> [u8]? {
  last = code.last() else return bytes
  after_instruction(try after_code(bytes, code[..code.size - 1]), last)
}

spec fn after_name(bytes: [u8], name: Text) -> [u8]? {
  if spells_name(name.bytes) { after_field(bytes, name.bytes) } else { none }
}

spec fn after_names(bytes: [u8], names: [Text]) -> [u8]? {
  last = names.last() else return bytes
  after_name(try after_names(bytes, names[..names.size - 1]), last)
}

spec fn after_header(bytes: [u8], actions: [Text], function_count: Int) -> [u8]? {
  names = try after_number(try after_bytes(bytes, magic.bytes), actions.size)
  after_number(try after_names(names, actions), function_count)
}

// The body is all of a function but its length.
spec fn spells_body(body: [u8], function: Function) -> Bool {
  after_name(body, function.name) is some(rest)
    and after_byte(rest, function.parameter_count) is some(code)
    and after_code(code, function.code) is some(end)
    and end.size == 0
}

pub spec fn spells_function(bytes: [u8], function: Function) -> Bool {
  opaque

  claim if result { spells_name(function.name) }

  size = leb128.end(bytes, 0)
  size > 0 and bytes.size == size + leb128.first(bytes) and spells_body(bytes[size..], function)
}

pub spec fn spells_header(bytes: [u8], actions: [Text], function_count: Int) -> Bool {
  opaque

  after_header(bytes, actions, function_count) is some(rest) and rest.size == 0
}

// A script, with the bytes of its header and of each function.
pub spec data Parts { script: Script, header: List<u8>, functions: List<List<u8>> }

pub spec fn joined(pieces: [[u8]]) -> [u8] { pieces.flat_map(piece => piece) }

pub spec fn Parts.spell(self, bytes: [u8]) -> Bool {
  bytes == @header + joined(@functions)
    and spells_header(@header, @script.actions, @functions.size)
    and @functions.size == @script.functions.size
    and every id, function in @functions { spells_function(function, @script.functions[id]) }
}

pub spec fn Decoded.parts(self) -> Parts {
  Parts { script: @script, header: @header, functions: @functions }
}
