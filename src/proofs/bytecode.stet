part of bytecode

spec fn size_of(input: Cursor) -> Int { input.position() + input.rest.size }

// ## A spelling means the same whatever follows it

proof fn number_ignores_rest(bytes: [u8], other: [u8]) {
  spec size = leb128.end(bytes, 0)

  require size > 0, size <= other.size, other[..size] == bytes[..size]

  claim leb128.end(other, 0) == size and leb128.first(other) == leb128.first(bytes)

  prove every i in 0..size + 1 { leb128.value(other, i) == leb128.value(bytes, i) }
}

// `bytes` lost its start and became `rest`. The same start in front of `other`.
spec fn with_rest(bytes: [u8], rest: [u8], other: [u8]) -> [u8] {
  bytes[..max(bytes.size - rest.size, 0)] + other
}

proof fn number_moves(bytes: [u8], number: Int, rest: [u8], other: [u8]) {
  require after_number(bytes, number) == rest
  claim bytes == with_rest(bytes, rest, rest)
    and after_number(with_rest(bytes, rest, other), number) == other

  number_ignores_rest(bytes, with_rest(bytes, rest, other))
}

proof fn name_moves(bytes: [u8], name: Text, rest: [u8], other: [u8]) {
  require after_name(bytes, name) == rest
  claim bytes == with_rest(bytes, rest, rest)
    and after_name(with_rest(bytes, rest, other), name) == other

  number_ignores_rest(bytes, with_rest(bytes, rest, other))
}

proof fn names_move(bytes: [u8], names: [Text], rest: [u8], other: [u8]) {
  require after_names(bytes, names) == rest
  decreases names.size
  claim bytes == with_rest(bytes, rest, rest)
    and after_names(with_rest(bytes, rest, other), names) == other

  if names.last() is some(last) and after_names(bytes, names[..names.size - 1]) is some(middle) {
    name_moves(middle, last, rest, other)
    names_move(bytes, names[..names.size - 1], middle, with_rest(middle, rest, other))
  }
}

proof fn header_moves(bytes: [u8], actions: [Text], count: Int, rest: [u8], other: [u8]) {
  require after_header(bytes, actions, count) == rest
  claim bytes == with_rest(bytes, rest, rest)
    and after_header(with_rest(bytes, rest, other), actions, count) == other

  if after_bytes(bytes, magic.bytes) is some(first)
      and after_number(first, actions.size) is some(second)
      and after_names(second, actions) is some(third) {
    number_moves(third, count, rest, other)
    names_move(second, actions, third, with_rest(third, rest, other))
    number_moves(first, actions.size, second, with_rest(second, rest, other))
  }
}

// ## The start of a list's spelling spells the start of the list

proof fn positions_begin(bytes: [u8], positions: [Position], count: Int) {
  require after_positions(bytes, positions) is not none, 0 <= count <= positions.size
  decreases positions.size
  claim after_positions(bytes, positions[..count]) is not none

  if count < positions.size {
    positions_begin(bytes, positions[..positions.size - 1], count)
  }
}

proof fn code_begins(bytes: [u8], code: [Instruction], count: Int) {
  require after_code(bytes, code) is not none, 0 <= count <= code.size
  decreases code.size
  claim after_code(bytes, code[..count]) is not none

  if count < code.size { code_begins(bytes, code[..code.size - 1], count) }
}

proof fn names_begin(bytes: [u8], names: [Text], count: Int) {
  require after_names(bytes, names) is not none, 0 <= count <= names.size
  decreases names.size
  claim after_names(bytes, names[..count]) is not none

  if count < names.size { names_begin(bytes, names[..names.size - 1], count) }
}

// ## What the writer puts is a spelling

spec fn field_bytes(contents: [u8]) -> [u8] { leb128.encoding(contents.size) + contents }

spec fn positions_bytes(positions: [Position]) -> [u8] {
  last = positions.last() else return []
  positions_bytes(positions[..positions.size - 1]) + leb128.encoding(last)
}

spec fn instruction_bytes(instruction: Instruction) -> [u8] {
  opaque

  some(Handler { register, target }) =
    instruction.handler() else return operation_bytes(instruction)
  [op_catch, register] + leb128.encoding(target) + operation_bytes(instruction)
}

spec fn operation_bytes(instruction: Instruction) -> [u8] {
  opaque

  operands: [u8] = match instruction {
    :constant(to, value) => [to] + leb128.encoding(leb128.zigzag(value))
    :move(to, from) => [to, from]
    :compute(_, to, left, right) => [to, left, right]
    :jump(number) | :pause(number) | :pause_alone(number) => leb128.encoding(number)
    :jump_if(condition, target) => [condition] + leb128.encoding(target)
    :call(to, id, arguments, _) | :act(to, id, arguments) =>
      [to] + leb128.encoding(id) + field_bytes(arguments)
    :wait(register, _) | :finish(register) | :raise(register) | :receive(register, _) => [register]
    :save(registers) | :restore(registers) => field_bytes(registers)
    :save_by_way(lists) | :restore_by_way(lists) =>
      field_bytes(lists.by_return) + field_bytes(lists.by_raise) + field_bytes(lists.both)
    :pause_by_way(point, one, other) => leb128.encoding(point) + [u8(Int(one)), u8(Int(other))]
    :dispatch(targets) => leb128.encoding(targets.size) + positions_bytes(targets)
    :start(to, id, arguments, target, _) =>
      [to] + leb128.encoding(id) + field_bytes(arguments) + leb128.encoding(target)
    :resume(to, id, target, _) => [to] + leb128.encoding(id) + leb128.encoding(target)
  }

  [u8(opcode_of(instruction))] + operands
}

spec fn code_bytes(code: [Instruction]) -> [u8] {
  last = code.last() else return []
  code_bytes(code[..code.size - 1]) + instruction_bytes(last)
}

proof fn number_reads_back(number: Int, rest: [u8]) {
  require 0 <= number <= u64.max_value()
  claim after_number(leb128.encoding(number) + rest, number) == rest
}

proof fn field_reads_back(contents: [u8], rest: [u8]) {
  require contents.size <= Size.largest()
  claim after_field(field_bytes(contents) + rest, contents) == rest
}

proof fn positions_read_back(positions: [Position], rest: [u8]) {
  decreases positions.size
  claim after_positions(positions_bytes(positions) + rest, positions) == rest

  if positions.last() is some(last) {
    positions_read_back(positions[..positions.size - 1], leb128.encoding(last) + rest)
  }
}

proof fn instruction_reads_back(instruction: Instruction, rest: [u8]) {
  claim after_instruction(instruction_bytes(instruction) + rest, instruction) == rest

  operation_reads_back(instruction, rest)
}

proof fn operation_reads_back(instruction: Instruction, rest: [u8]) {
  claim after_operation(operation_bytes(instruction) + rest, instruction) == rest

  if instruction is :constant(_, value) { number_reads_back(leb128.zigzag(value), rest) }
  if instruction is :jump(number) | :pause(number) | :pause_alone(number) | :jump_if(_, number) {
    number_reads_back(number, rest)
  }

  if instruction is :save(registers) | :restore(registers) { field_reads_back(registers, rest) }
  if instruction is :call(_, id, arguments, _) | :act(_, id, arguments) {
    field_reads_back(arguments, rest)
    number_reads_back(id, field_bytes(arguments) + rest)
  }

  if instruction is :dispatch(targets) {
    positions_read_back(targets, rest)
    number_reads_back(targets.size, positions_bytes(targets) + rest)
  }

  if instruction is :start(_, id, arguments, target, _) {
    number_reads_back(target, rest)
    field_reads_back(arguments, leb128.encoding(target) + rest)
    number_reads_back(id, field_bytes(arguments) + leb128.encoding(target) + rest)
  }

  if instruction is :resume(_, id, target, _) {
    number_reads_back(target, rest)
    number_reads_back(id, leb128.encoding(target) + rest)
  }

  if instruction is :save_by_way(lists) | :restore_by_way(lists) {
    field_reads_back(lists.both, rest)
    field_reads_back(lists.by_raise, field_bytes(lists.both) + rest)
    field_reads_back(lists.by_return, field_bytes(lists.by_raise) + field_bytes(lists.both) + rest)
  }

  if instruction is :pause_by_way(point, one, other) {
    number_reads_back(point, [u8(Int(one)), u8(Int(other))] + rest)
  }

  cases instruction
}

proof fn code_reads_back(code: [Instruction], rest: [u8]) {
  decreases code.size
  claim after_code(code_bytes(code) + rest, code) == rest

  if code.last() is some(last) {
    instruction_reads_back(last, rest)
    code_reads_back(code[..code.size - 1], instruction_bytes(last) + rest)
  }
}

proof fn function_reads_back(function: Function, body: [u8]) {
  require spells_name(function.name), body.size <= Size.largest()
  require body
    == field_bytes(function.name.bytes) + [function.parameter_count] + code_bytes(function.code)
  claim spells_function(field_bytes(body), function)

  code_reads_back(function.code, [])
}
