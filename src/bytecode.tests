import ./script { Invalid }

fn sample() -> Script {
  code: List<Instruction> = [
    :constant(1, -65),
    :move(2, 1),
    :compute(:less, 3, 1, 2),
    :jump_if(3, 5),
    :jump(0),
    :call(4, 0, [2], none),
    :act(5, 0, [1, 255]),
    :wait(6, none),
    :finish(6),
  ]

  Script { actions: ["say"], functions: [Function { name: "f", parameter_count: 1, code }] }
}

test "the format, worked by hand" {
  bytes = concat([
    "PAUS",
    [1, 3, 's', 'a', 'y'],
    [1, 34, 1, 'f', 1],
    [0x01, 1, 0x81, 0x01],
    [0x02, 2, 1],
    [0x16, 3, 1, 2],
    [0x04, 3, 5],
    [0x03, 0],
    [0x05, 4, 0, 1, 2],
    [0x06, 5, 0, 2, 1, 255],
    [0x07, 6],
    [0x08, 6],
  ])

  expect encode(sample()) == bytes
  decoded = decode(bytes)
  expect decoded.script == sample()
  expect decoded.header == bytes[..10] and decoded.functions == [bytes[10..]]
}

test "a catch comes in front of its instruction, and only of one that can have it" {
  start = concat(["PAUS", [0], [1, 10, 1, 'f', 0]])
  code: List<Instruction> = [:wait(6, Handler { register: 9, target: 1 }), :raise(9)]
  expect decode(start + [0x22, 9, 1, 0x07, 6, 0x21, 9]).script.functions[0].code == code

  expect decode(start + [0x22, 9, 1, 0x08, 6, 0x21, 9]) fails Malformed.unknown_opcode(10)
  expect decode(start + [0x22, 9, 1, 0x22, 9, 1, 0x07]) fails Malformed.unknown_opcode(13)
  expect decode(start + [0x22, 9, 2, 0x07, 6, 0x21, 9]) fails Invalid { flaw: :bad_target, .. }
}

test "any instruction reads back as it was written" (instruction: Instruction) {
  var bytes = List<u8>()
  put_instruction(edit bytes, instruction)
  var input = cursor.new(bytes)
  expect read_instruction(edit input) == instruction and input.is_at_end()
}

test "bytecode that's cut short anywhere is refused" {
  bytes = encode(sample())
  for size in 0..4 { expect decode(bytes[..size]) fails Malformed.not_bytecode }
  for size in 4..bytes.size { expect decode(bytes[..size]) fails Malformed.truncated(_) }
}

fn with_byte(offset: Size, byte: u8) -> List<u8> {
  var bytes = encode(sample())
  bytes[offset] = byte
  bytes
}

test "a refusal says where the problem is" {
  expect decode(with_byte(12, '9')) fails Malformed.bad_name(11)
  expect decode(with_byte(14, 0)) fails Malformed.unknown_opcode(14)
  expect decode(with_byte(14, 0x17)) fails Malformed.unknown_opcode(14)
  expect decode(encode(sample()) + [0]) fails Malformed.trailing_bytes(45)
  expect decode(concat(["PAUS", [u8(0xff); 9], [1]])) fails Malformed.number_too_large(4)
  expect decode(with_byte(29, 9)) fails Invalid { position: 4, flaw: :bad_target, .. }
}

test "there are only four sets of ways" {
  start = concat(["PAUS", [0], [1, 10, 1, 'f', 0]])
  expect decode(start + [0x25, 0, 3, 2, 0x0b, 1, 0]).script.functions[0].code[0]
    == :pause_by_way(0, :both, :by_raise)
  expect decode(start + [0x25, 0, 3, 4, 0x0b, 1, 0]) fails Malformed.number_too_large(13)
}

test "an instruction can't reach past the end of its function" {
  expect decode(with_byte(10, 33)) fails Malformed.truncated(44)
}

test "a huge count takes no memory" {
  expect decode(concat(["PAUS", [0], [u8(0xff); 7], [1]])) fails Malformed.truncated(13)
}
