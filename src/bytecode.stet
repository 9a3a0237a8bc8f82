// The binary format. Counts, ids and positions are LEB128 varints, a constant is a zigzag varint,
// and a register is one byte. A name or a list of registers has its length in front, as does a list
// of positions.
//
//   "PAUS"
//   the number of actions, and each one's name
//   the number of functions, and for each one:
//     the length of the rest of it
//     its name
//     one byte with the number of its parameters
//     its instructions, each an opcode and then its operands
//
// If an instruction has a `catch`, that comes in front of it, as an opcode, a register and a
// position.
//
// A function's bytes don't depend on where it is in the file, so the pass can copy them as they
// are.

part spelling, proofs/bytecode

import cursor { Cursor }
import leb128
import ./script {
  ByWay, Function, Handler, Instruction, Operator, Position, Script, Ways, is_name, spells_name,
}

const magic = "PAUS"

const op_constant: u8 = 0x01
const op_move: u8 = 0x02
const op_jump: u8 = 0x03
const op_jump_if: u8 = 0x04
const op_call: u8 = 0x05
const op_act: u8 = 0x06
const op_wait: u8 = 0x07
const op_return: u8 = 0x08
const op_save: u8 = 0x09
const op_pause: u8 = 0x0a
const op_dispatch: u8 = 0x0b
const op_restore: u8 = 0x0c
const op_receive: u8 = 0x0d
const op_start: u8 = 0x0e
const op_resume: u8 = 0x0f
const op_pause_alone: u8 = 0x20
const op_raise: u8 = 0x21
const op_catch: u8 = 0x22
const op_save_by_way: u8 = 0x23
const op_restore_by_way: u8 = 0x24
const op_pause_by_way: u8 = 0x25

// Each operator has an opcode of its own, counting up from this one.
const op_compute: u8 = 0x10

// Says why the bytes can't be read. Each number is an offset in them.
pub type Malformed =
  | not_bytecode
  | truncated(Size)
  | number_too_large(Size)
  | bad_name(Size)
  | unknown_opcode(Size)
  | trailing_bytes(Size)

Malformed is Shown {
  fn text(self) -> Text {
    match self {
      :not_bytecode => "this isn't bytecode, which begins with {magic}"
      :truncated(offset) => "the field at byte {offset} is cut short"
      :number_too_large(offset) => "the number at byte {offset} is too large"
      :bad_name(offset) => "the name at byte {offset} isn't a valid name"
      :unknown_opcode(offset) => "the opcode at byte {offset} is unknown"
      :trailing_bytes(offset) => "there's more data after the last function, at byte {offset}"
    }
  }
}

// A valid script, with the bytes that each part came from. In order, those are the whole input.
pub data Decoded { script: Script, header: [u8], functions: List<[u8]> }

pub fn decode(bytes: [u8]) -> Decoded {
  claim never panics
  claim if succeeds {
    result.parts().spell(bytes) and result.script.is_valid() and result.script.has_distinct_names()
  }

  claim every parts: Parts {
    if parts.spell(bytes) and parts.script.is_valid() and parts.script.has_distinct_names() {
      succeeds and result.parts() == parts
    }
  }

  if not bytes.starts_with(magic) { fail Malformed.not_bytecode }
  decoded = read_parts(bytes) catch cursor.Error(e) {
    fail if e.kind == :truncated {
      Malformed.truncated(e.offset)
    } else {
      Malformed.number_too_large(e.offset)
    }
  }

  decoded.script.validate()
  decoded
}

fn read_parts(bytes: [u8]) -> Decoded {
  proved require bytes.starts_with(magic)
  claim if succeeds { result.parts().spell(bytes) }
  claim every parts: Parts {
    if parts.spell(bytes) { succeeds and result.parts() == parts }
  }

  var input = cursor.new(bytes)
  prove every parts: Parts {
    if parts.spell(bytes) {
      after_header(bytes, parts.script.actions, parts.functions.size) == joined(parts.functions)
    }
  } by {
    header_moves(
      parts.header,
      parts.script.actions,
      parts.functions.size,
      [],
      joined(parts.functions),
    )
  }

  (actions, function_count) = read_header(edit input)
  header = bytes[..input.position()]
  proof header_moves(bytes, actions, function_count, input.rest, [])
  prove spells_header(header, actions, function_count)

  var functions = List<Function>(), sources = List<[u8]>()
  for id in 0..function_count {
    invariant size_of(input) == bytes.size and bytes == header + joined(sources) + input.rest
    invariant sources.size == id
      and functions.size == id
      and every i in 0..id { spells_function(sources[i], functions[i]) }
    invariant every parts: Parts {
      if parts.spell(bytes) {
        sources == parts.functions[..id]
          and functions == parts.script.functions[..id]
          and input.rest == joined(parts.functions[id..])
      }
    }

    start = input.position()
    prove every parts: Parts {
      if parts.spell(bytes) { parts.functions[id].is_prefix_of(input.rest) }
    }

    functions.push(read_function(bytes, edit input))
    sources.push(bytes[start..input.position()])
  }

  if not input.is_at_end() { fail Malformed.trailing_bytes(input.position()) }
  Decoded { script: Script { actions, functions }, header, functions: sources }
}

// Returns the actions, and the number of functions.
fn read_header(edit input: Cursor) -> (List<Text>, Size) {
  proved require input.rest.starts_with(magic)
  claim size_of(input) == size_of(old input)
  claim if succeeds {
    after_header(old input.rest, result.0, result.1) == input.rest
  }

  claim every actions: List<Text> {
    every functions: Size {
      if after_header(old input.rest, actions, functions) is not none {
        succeeds and result.0 == actions and result.1 == functions
      }
    }
  }

  _ = input.bytes(magic.size)
  count = input.varint_size()
  actions = read_names(edit input, count)
  (actions, input.varint_size())
}

fn read_names(edit input: Cursor, count: Size) -> List<Text> {
  claim size_of(input) == size_of(old input)
  claim if succeeds {
    result.size == count and after_names(old input.rest, result) == input.rest
  }

  claim every names: List<Text> {
    if names.size == count and after_names(old input.rest, names) is not none {
      succeeds and result == names
    }
  }

  var found = List<Text>()
  for i in 0..count {
    invariant found.size == i and after_names(old input.rest, found) == input.rest
    invariant every names: List<Text> {
      if names.size == count and after_names(old input.rest, names) is not none {
        found == names[..i]
      }
    }

    prove every names: List<Text> {
      if names.size == count and after_names(old input.rest, names) is not none {
        after_name(input.rest, names[i]) is not none
      }
    } by {
      names_begin(old input.rest, names, i + 1)
    }

    found.push(read_name(edit input))
  }

  found
}

// The cursor is in `file`.
fn read_function(file: [u8], edit input: Cursor) -> Function {
  spec at = old input.position()
  proved require at <= file.size and input.rest == file[at..]
  claim if succeeds {
    at <= input.position() <= file.size
      and input.rest == file[input.position()..]
      and spells_function(file[at..input.position()], result)
  }

  claim every bytes: List<u8> {
    every function: Function {
      if bytes.is_prefix_of(old input.rest) and spells_function(bytes, function) {
        succeeds and result == function and input.position() == at + bytes.size
      }
    }
  }

  prove every bytes: List<u8> {
    if bytes.is_prefix_of(input.rest) and leb128.end(bytes, 0) > 0 {
      leb128.end(input.rest, 0) == leb128.end(bytes, 0)
        and leb128.first(input.rest) == leb128.first(bytes)
    }
  } by {
    number_ignores_rest(bytes, input.rest)
  }

  body = input.length_prefixed()
  end = input.position()
  proof number_ignores_rest(old input.rest, file[at..end])

  // This cursor is given the earlier bytes too, so that offsets are the file's.
  var inner = cursor.new(file[..end])
  _ = inner.bytes(end - body.size)
  read_body(edit inner)
}

fn read_body(edit input: Cursor) -> Function {
  claim if succeeds { spells_body(old input.rest, result) }
  claim every function: Function {
    if spells_body(old input.rest, function) { succeeds and result == function }
  }

  name = read_name(edit input)
  parameter_count = input.u8()
  Function { name, parameter_count, code: read_code(edit input) }
}

fn read_code(edit input: Cursor) -> List<Instruction> {
  claim if succeeds { after_code(old input.rest, result) == [] }
  claim every code: List<Instruction> {
    if after_code(old input.rest, code) == [] { succeeds and result == code }
  }

  var found = List<Instruction>()
  while not input.is_at_end() {
    decreases input.rest.size
    invariant after_code(old input.rest, found) == input.rest
    invariant every code: List<Instruction> {
      if after_code(old input.rest, code) == [] { found.is_prefix_of(code) }
    }

    prove every code: List<Instruction> {
      if after_code(old input.rest, code) == [] {
        found.size < code.size and after_instruction(input.rest, code[found.size]) is not none
      }
    } by {
      code_begins(old input.rest, code, min(found.size + 1, code.size))
    }

    found.push(read_instruction(edit input))
  }

  found
}

fn read_name(edit input: Cursor) -> Text {
  claim size_of(input) == size_of(old input)
  claim if succeeds { after_name(old input.rest, result) == input.rest }
  claim every name: Text {
    if after_name(old input.rest, name) is not none { succeeds and result == name }
  }

  offset = input.position()
  name = input.length_prefixed()
  if not is_name(name) { fail Malformed.bad_name(offset) }
  name.utf8_lossy()
}

fn read_positions(edit input: Cursor, count: Size) -> List<Position> {
  claim if succeeds {
    result.size == count and after_positions(old input.rest, result) == input.rest
  }

  claim every positions: List<Position> {
    if positions.size == count and after_positions(old input.rest, positions) is not none {
      succeeds and result == positions
    }
  }

  var found = List<Position>()
  for i in 0..count {
    invariant found.size == i and after_positions(old input.rest, found) == input.rest
    invariant every positions: List<Position> {
      if positions.size == count and after_positions(old input.rest, positions) is not none {
        found == positions[..i]
      }
    }

    prove every positions: List<Position> {
      if positions.size == count and after_positions(old input.rest, positions) is not none {
        after_number(input.rest, positions[i]) is not none
      }
    } by {
      positions_begin(old input.rest, positions, i + 1)
    }

    found.push(input.varint_size())
  }

  found
}

fn read_instruction(edit input: Cursor) -> Instruction {
  claim if succeeds { after_instruction(old input.rest, result) == input.rest }
  claim every instruction: Instruction {
    if after_instruction(old input.rest, instruction) is not none {
      succeeds and result == instruction
    }
  }

  offset = input.position()
  handler = read_handler(edit input)
  instruction = read_operation(edit input, handler)

  // The opcode for a `catch` means nothing in front of an instruction that can't have one.
  if instruction.handler() != handler { fail Malformed.unknown_opcode(offset) }
  instruction
}

fn read_handler(edit input: Cursor) -> Handler? {
  claim if succeeds { after_handler(old input.rest, result) == input.rest }
  claim every instruction: Instruction {
    if after_instruction(old input.rest, instruction) is not none {
      succeeds and result == instruction.handler()
    }
  }

  if input.rest.first() != op_catch { return none }
  _ = input.u8()
  Handler { register: input.u8(), target: input.varint_size() }
}

// Reads all of an instruction but its `catch`, which is passed in.
fn read_operation(edit input: Cursor, handler: Handler?) -> Instruction {
  claim if succeeds { after_operation(old input.rest, result) == input.rest }
  claim every instruction: Instruction {
    if after_operation(old input.rest, instruction) is not none
        and instruction.handler() == handler {
      succeeds and result == instruction
    }
  }

  offset = input.position()
  match input.u8() {
    bytecode.op_constant => :constant(input.u8(), input.zigzag_varint())
    bytecode.op_move => :move(input.u8(), input.u8())
    bytecode.op_jump => :jump(input.varint_size())
    bytecode.op_jump_if => :jump_if(input.u8(), input.varint_size())
    bytecode.op_call =>
      :call(input.u8(), input.varint_size(), copy input.length_prefixed(), handler)
    bytecode.op_act => :act(input.u8(), input.varint_size(), copy input.length_prefixed())
    bytecode.op_wait => :wait(input.u8(), handler)
    bytecode.op_return => :finish(input.u8())
    bytecode.op_raise => :raise(input.u8())
    bytecode.op_save => :save(copy input.length_prefixed())
    bytecode.op_pause => :pause(input.varint_size())
    bytecode.op_pause_alone => :pause_alone(input.varint_size())
    bytecode.op_dispatch => {
      count = input.varint_size()
      :dispatch(read_positions(edit input, count))
    }
    bytecode.op_restore => :restore(copy input.length_prefixed())
    bytecode.op_receive => :receive(input.u8(), handler)
    bytecode.op_start => :start(
      input.u8(),
      input.varint_size(),
      copy input.length_prefixed(),
      input.varint_size(),
      handler,
    )
    bytecode.op_resume => :resume(input.u8(), input.varint_size(), input.varint_size(), handler)
    bytecode.op_save_by_way => :save_by_way(read_by_way(edit input))
    bytecode.op_restore_by_way => :restore_by_way(read_by_way(edit input))
    bytecode.op_pause_by_way =>
      :pause_by_way(input.varint_size(), read_ways(edit input), read_ways(edit input))
    opcode => {
      operator =
        Operator.all.get(Int(opcode) - op_compute) else fail Malformed.unknown_opcode(offset)
      :compute(operator, input.u8(), input.u8(), input.u8())
    }
  }
}

fn read_by_way(edit input: Cursor) -> ByWay {
  claim if succeeds { after_by_way(old input.rest, result) == input.rest }
  claim every lists: ByWay {
    if after_by_way(old input.rest, lists) is not none { succeeds and result == lists }
  }

  ByWay {
    by_return: copy input.length_prefixed(),
    by_raise: copy input.length_prefixed(),
    both: copy input.length_prefixed(),
  }
}

fn read_ways(edit input: Cursor) -> Ways {
  claim if succeeds { after_byte(old input.rest, Int(result)) == input.rest }
  claim every ways: Ways {
    if after_byte(old input.rest, Int(ways)) is not none { succeeds and result == ways }
  }

  offset = input.position()
  Ways.all.get(input.u8()) else fail Malformed.number_too_large(offset)
}

pub fn encode(script: Script) -> List<u8> {
  var output = copy magic.bytes
  put_size(edit output, script.actions.size)
  for name in script.actions { cursor.put_length_prefixed(edit output, name) }
  put_size(edit output, script.functions.size)
  for function in script.functions { put_function(edit output, function) }
  output
}

pub fn put_function(edit output: List<u8>, function: Function) {
  claim (old output).is_prefix_of(output)
  claim if spells_name(function.name) { spells_function(output[old output.size..], function) }

  var body = List<u8>()
  cursor.put_length_prefixed(edit body, function.name)
  body.push(function.parameter_count)
  for instruction in function.code { put_instruction(edit body, instruction) }

  proof if spells_name(function.name) { function_reads_back(function, body) }
  cursor.put_length_prefixed(edit output, body)
}

fn put_instruction(edit output: List<u8>, instruction: Instruction) {
  claim output == old output + instruction_bytes(instruction)

  if instruction.handler() is some(handler) {
    output.extend([op_catch, handler.register])
    put_size(edit output, handler.target)
  }

  put_operation(edit output, instruction)
}

fn put_operation(edit output: List<u8>, instruction: Instruction) {
  claim output == old output + operation_bytes(instruction)

  match instruction {
    :constant(to, value) => {
      output.extend([op_constant, to])
      leb128.put_zigzag(edit output, value)
    }
    :move(to, from) => output.extend([op_move, to, from])
    :compute(operator, to, left, right) =>
      output.extend([op_compute + u8(Int(operator)), to, left, right])
    :jump(target) => {
      output.push(op_jump)
      put_size(edit output, target)
    }
    :jump_if(condition, target) => {
      output.extend([op_jump_if, condition])
      put_size(edit output, target)
    }
    :call(to, callee, arguments, _) => put_call(edit output, op_call, to, callee, arguments)
    :act(to, action, arguments) => put_call(edit output, op_act, to, action, arguments)
    :wait(to, _) => output.extend([op_wait, to])
    :finish(from) => output.extend([op_return, from])
    :raise(from) => output.extend([op_raise, from])
    :save(registers) => {
      output.push(op_save)
      cursor.put_length_prefixed(edit output, registers)
    }
    :pause(point) => {
      output.push(op_pause)
      put_size(edit output, point)
    }
    :pause_alone(point) => {
      output.push(op_pause_alone)
      put_size(edit output, point)
    }
    :dispatch(targets) => {
      output.push(op_dispatch)
      put_size(edit output, targets.size)
      put_positions(edit output, targets)
    }
    :restore(registers) => {
      output.push(op_restore)
      cursor.put_length_prefixed(edit output, registers)
    }
    :receive(to, _) => output.extend([op_receive, to])
    :start(to, callee, arguments, on_pause, _) => {
      put_call(edit output, op_start, to, callee, arguments)
      put_size(edit output, on_pause)
    }
    :resume(to, callee, on_pause, _) => {
      output.extend([op_resume, to])
      put_size(edit output, callee)
      put_size(edit output, on_pause)
    }
    :save_by_way(lists) => put_by_way(edit output, op_save_by_way, lists)
    :restore_by_way(lists) => put_by_way(edit output, op_restore_by_way, lists)
    :pause_by_way(point, after_return, after_raise) => {
      output.push(op_pause_by_way)
      put_size(edit output, point)
      output.extend([u8(Int(after_return)), u8(Int(after_raise))])
    }
  }
}

fn put_positions(edit output: List<u8>, positions: [Position]) {
  claim output == old output + positions_bytes(positions)

  for position in positions { put_size(edit output, position) }
}

fn put_by_way(edit output: List<u8>, opcode: u8, lists: ByWay) {
  output.push(opcode)
  cursor.put_length_prefixed(edit output, lists.by_return)
  cursor.put_length_prefixed(edit output, lists.by_raise)
  cursor.put_length_prefixed(edit output, lists.both)
}

fn put_call(edit output: List<u8>, opcode: u8, to: u8, id: Size, arguments: [u8]) {
  output.extend([opcode, to])
  put_size(edit output, id)
  cursor.put_length_prefixed(edit output, arguments)
}

fn put_size(edit output: List<u8>, size: Size) { leb128.put(edit output, u64(size)) }
