// The binary format. Counts, ids and positions are LEB128 varints, a constant is a zigzag varint,
// and a register is one byte. A name or a list of registers has its length in front, as does a list
// of positions.
//
//   "PAUS"
//   the number of actions, and each one's name
//   the number of functions, and for each one:
//     the length of the rest of it
//     its name
//     one byte with the number of its parameters
//     its instructions, each an opcode and then its operands
//
// A function's bytes don't depend on where it is in the file, so the pass can copy them as they
// are.

import cursor { Cursor }
import leb128
import ./script { Function, Instruction, Operator, Script, is_name }

const magic = "PAUS"

const op_constant: u8 = 0x01
const op_move: u8 = 0x02
const op_jump: u8 = 0x03
const op_jump_if: u8 = 0x04
const op_call: u8 = 0x05
const op_act: u8 = 0x06
const op_wait: u8 = 0x07
const op_return: u8 = 0x08
const op_save: u8 = 0x09
const op_pause: u8 = 0x0a
const op_dispatch: u8 = 0x0b
const op_restore: u8 = 0x0c
const op_receive: u8 = 0x0d
const op_start: u8 = 0x0e
const op_resume: u8 = 0x0f

// Each operator has an opcode of its own, counting up from this one.
const op_compute: u8 = 0x10

// Says why the bytes can't be read. Each number is an offset in them.
pub type Malformed =
  | not_bytecode
  | truncated(Size)
  | number_too_large(Size)
  | bad_name(Size)
  | unknown_opcode(Size)
  | trailing_bytes(Size)

Malformed is Shown {
  fn text(self) -> Text {
    match self {
      :not_bytecode => "this isn't bytecode, which begins with {magic}"
      :truncated(offset) => "the field at byte {offset} is cut short"
      :number_too_large(offset) => "the number at byte {offset} is too large"
      :bad_name(offset) => "the name at byte {offset} isn't a valid name"
      :unknown_opcode(offset) => "the opcode at byte {offset} is unknown"
      :trailing_bytes(offset) => "there's more data after the last function, at byte {offset}"
    }
  }
}

// A valid script, with the bytes that each part came from. In order, those are the whole input.
pub data Decoded { script: Script, header: [u8], functions: List<[u8]> }

pub fn decode(bytes: [u8]) -> Decoded {
  claim never panics
  claim if succeeds {
    result.script.is_valid() and result.functions.size == result.script.functions.size
  }

  if not bytes.starts_with(magic) { fail Malformed.not_bytecode }
  decoded = read_parts(bytes) catch cursor.Error(e) {
    fail if e.kind == :truncated {
      Malformed.truncated(e.offset)
    } else {
      Malformed.number_too_large(e.offset)
    }
  }

  decoded.script.validate()
  decoded
}

fn read_parts(bytes: [u8]) -> Decoded {
  var input = cursor.new(bytes), actions = List<Text>()
  _ = input.bytes(magic.size)
  for _ in 0..input.varint_size() { actions.push(read_name(edit input)) }
  function_count = input.varint_size()
  header = bytes[..input.position()]

  var functions = List<Function>(), sources = List<[u8]>()
  for _ in 0..function_count {
    start = input.position()
    body = input.length_prefixed()
    end = input.position()
    functions.push(read_function(bytes[..end], end - body.size))
    sources.push(bytes[start..end])
  }

  if not input.is_at_end() { fail Malformed.trailing_bytes(input.position()) }
  Decoded { script: Script { actions, functions }, header, functions: sources }
}

// Reads from `start` to the end. It's given the earlier bytes too, so that offsets are the file's.
fn read_function(bytes: [u8], start: Int) -> Function {
  var input = cursor.new(bytes), code = List<Instruction>()
  _ = input.bytes(start)
  name = read_name(edit input)
  parameter_count = input.u8()
  while not input.is_at_end() { code.push(read_instruction(edit input)) }
  Function { name, parameter_count, code }
}

fn read_name(edit input: Cursor) -> Text {
  offset = input.position()
  name = input.length_prefixed()
  if not is_name(name) { fail Malformed.bad_name(offset) }
  name.utf8_lossy()
}

fn read_instruction(edit input: Cursor) -> Instruction {
  offset = input.position()
  match input.u8() {
    bytecode.op_constant => :constant(input.u8(), input.zigzag_varint())
    bytecode.op_move => :move(input.u8(), input.u8())
    bytecode.op_jump => :jump(input.varint_size())
    bytecode.op_jump_if => :jump_if(input.u8(), input.varint_size())
    bytecode.op_call => :call(input.u8(), input.varint_size(), copy input.length_prefixed())
    bytecode.op_act => :act(input.u8(), input.varint_size(), copy input.length_prefixed())
    bytecode.op_wait => :wait(input.u8())
    bytecode.op_return => :finish(input.u8())
    bytecode.op_save => :save(copy input.length_prefixed())
    bytecode.op_pause => :pause(input.varint_size())
    bytecode.op_dispatch => {
      var targets = List<Size>()
      for _ in 0..input.varint_size() { targets.push(input.varint_size()) }
      :dispatch(targets)
    }
    bytecode.op_restore => :restore(copy input.length_prefixed())
    bytecode.op_receive => :receive(input.u8())
    bytecode.op_start =>
      :start(input.u8(), input.varint_size(), copy input.length_prefixed(), input.varint_size())
    bytecode.op_resume => :resume(input.u8(), input.varint_size(), input.varint_size())
    opcode => {
      operator =
        Operator.all.get(Int(opcode) - op_compute) else fail Malformed.unknown_opcode(offset)
      :compute(operator, input.u8(), input.u8(), input.u8())
    }
  }
}

pub fn encode(script: Script) -> List<u8> {
  var output = copy magic.bytes
  put_size(edit output, script.actions.size)
  for name in script.actions { cursor.put_length_prefixed(edit output, name) }
  put_size(edit output, script.functions.size)
  for function in script.functions { put_function(edit output, function) }
  output
}

pub fn put_function(edit output: List<u8>, function: Function) {
  var body = List<u8>()
  cursor.put_length_prefixed(edit body, function.name)
  body.push(function.parameter_count)
  for instruction in function.code { put_instruction(edit body, instruction) }
  cursor.put_length_prefixed(edit output, body)
}

fn put_instruction(edit output: List<u8>, instruction: Instruction) {
  match instruction {
    :constant(to, value) => {
      output.extend([op_constant, to])
      leb128.put_zigzag(edit output, value)
    }
    :move(to, from) => output.extend([op_move, to, from])
    :compute(operator, to, left, right) =>
      output.extend([op_compute + u8(Int(operator)), to, left, right])
    :jump(target) => {
      output.push(op_jump)
      put_size(edit output, target)
    }
    :jump_if(condition, target) => {
      output.extend([op_jump_if, condition])
      put_size(edit output, target)
    }
    :call(to, callee, arguments) => put_call(edit output, op_call, to, callee, arguments)
    :act(to, action, arguments) => put_call(edit output, op_act, to, action, arguments)
    :wait(to) => output.extend([op_wait, to])
    :finish(from) => output.extend([op_return, from])
    :save(registers) => {
      output.push(op_save)
      cursor.put_length_prefixed(edit output, registers)
    }
    :pause(point) => {
      output.push(op_pause)
      put_size(edit output, point)
    }
    :dispatch(targets) => {
      output.push(op_dispatch)
      put_size(edit output, targets.size)
      for target in targets { put_size(edit output, target) }
    }
    :restore(registers) => {
      output.push(op_restore)
      cursor.put_length_prefixed(edit output, registers)
    }
    :receive(to) => output.extend([op_receive, to])
    :start(to, callee, arguments, on_pause) => {
      put_call(edit output, op_start, to, callee, arguments)
      put_size(edit output, on_pause)
    }
    :resume(to, callee, on_pause) => {
      output.extend([op_resume, to])
      put_size(edit output, callee)
      put_size(edit output, on_pause)
    }
  }
}

fn put_call(edit output: List<u8>, opcode: u8, to: u8, id: Size, arguments: [u8]) {
  output.extend([opcode, to])
  put_size(edit output, id)
  cursor.put_length_prefixed(edit output, arguments)
}

fn put_size(edit output: List<u8>, size: Size) { leb128.put(edit output, u64(size)) }
