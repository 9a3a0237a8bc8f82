// A waiting caller's saved state, as a string of bits that's padded with zeros to a whole byte.
//
// The code that reads a record knows what comes next, so there are no tags, counts or register
// numbers. There are just two kinds of field:
//
//   a choice   one of n things, such as pause points, in the fewest bits that can count them. So a
//              choice of one takes none
//   a value    three bits that pick one of `value_widths`, and then its zigzag code in that width

must not panic

import leb128
import cursor/bits

type Width = Int where 0 <= it <= 64
type SizeClass = Int where 0 <= it < 8

const class_width = 3

// These fit what a helpline keeps, of either sign: zero, a flag, a key, a small count, four digits,
// six digits, ten digits, and anything else.
const value_widths: [Width; 8] = [0, 2, 5, 9, 15, 21, 35, 64]

// The bytes aren't a record that this program could have written.
pub data BadRecord {}

BadRecord is Shown {
  fn text(self) -> Text { "the record is damaged, or belongs to another program" }
}

fn choice_width(count: Size) -> Width {
  // It's wide enough for each choice, and one bit less wouldn't be.
  claim count <= 1 << result
  claim result == 0 or count > 1 << (result - 1)

  if count <= 1 { 0 } else { u64(count - 1).bit_width() }
}

fn size_class(code: u64) -> SizeClass {
  // No bit of the value is cut off, and no narrower class would hold it.
  claim code < 1 << value_widths[result]
  claim every class in 0..result { code >= 1 << value_widths[class] }

  needed = code.bit_width()
  var class = 0
  while value_widths[class] < needed { class += 1 }
  class
}

type Field { bits: u64, width: Width }

// Builds a record from its end to its front, because functions pause from the innermost outward,
// but resume from the outermost inward.
pub type Writer { fields: List<Field> }

pub fn Writer.new() -> Writer { Writer { fields: [] } }

pub fn Writer.prepend_choice(edit self, choice: Size, count: Size) {
  @fields.push(Field { bits: u64(choice), width: choice_width(count) })
}

pub fn Writer.prepend_value(edit self, value: Int) {
  code = leb128.zigzag(value)
  class = size_class(code)
  @fields.push(Field { bits: code, width: value_widths[class] })
  @fields.push(Field { bits: u64(class), width: class_width })
}

pub fn Writer.finish(self) -> List<u8> {
  // A record may be kept for a long time, so it gets no spare capacity.
  var bytes = List<u8>()
  bytes.reserve(@fields.sum(field => field.width).ceil_div(8))

  var output = bits.Writer.append_to(bytes)
  for field in reverse @fields {
    if field.width > 32 { output.put(Int(field.bits >> 32), field.width - 32) }
    output.put(Int(field.bits & 0xffff_ffff), min(field.width, 32))
  }

  output.finish()
}

pub type Reader { input: bits.Reader }

pub fn Reader.new(record: [u8]) -> Reader { Reader { input: bits.reader(record) } }

pub fn Reader.choice(edit self, count: Size) -> Size fails BadRecord {
  claim if succeeds { result < count }

  choice = @field(choice_width(count))
  if choice >= count { fail BadRecord {} }
  Int(choice)
}

pub fn Reader.value(edit self) -> Int fails BadRecord {
  class = @choice(value_widths.size)
  leb128.from_zigzag(@field(value_widths[class]))
}

// Fails unless only the padding is left.
pub fn Reader.finish(edit self) fails BadRecord {
  if @input.align() != 0 or @input.remaining() != 0 { fail BadRecord {} }
}

fn Reader.field(edit self, width: Width) -> u64 fails BadRecord {
  {
    high = if width > 32 { @input.unsigned(width - 32) } else { 0 }
    (u64(high) << 32) | u64(@input.unsigned(min(width, 32)))
  } catch _ {
    fail BadRecord {}
  }
}
