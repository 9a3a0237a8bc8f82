// A waiting caller's saved state, as a string of bits that's padded with zeros to a whole byte. A
// checksum follows it (checksum.stet).
//
// The code that reads a record knows what comes next, so there are no tags, counts or register
// numbers. There are just two kinds of field:
//
//   a choice   one of n things, such as pause points, in the fewest bits that can count them. So a
//              choice of one takes none
//   a value    three bits that pick one of `value_widths`, and then its zigzag code in that width

must not panic

part proofs/record

import leb128
import cursor/bits { bit_at, number_at }
import ./checksum

type Width = Int where 0 <= it <= 64
type SizeClass = Int where 0 <= it < 8

const class_width = 3

// These fit what a helpline keeps, of either sign: zero, a flag, a key, a small count, four digits,
// six digits, ten digits, and anything else.
const value_widths: [Width; 8] = [0, 2, 5, 9, 15, 21, 35, 64]

// The bytes aren't a record that this program could have written.
pub data BadRecord {}

BadRecord is Shown {
  fn text(self) -> Text { "the record is damaged, or belongs to another program" }
}

fn choice_width(count: Size) -> Width {
  // It's wide enough for each choice, and one bit less wouldn't be.
  claim count <= 1 << result
  claim result == 0 or count > 1 << (result - 1)

  if count <= 1 { 0 } else { u64(count - 1).bit_width() }
}

fn size_class(code: u64) -> SizeClass {
  // No bit of the value is cut off, and no narrower class would hold it.
  claim code < 1 << value_widths[result]
  claim every class in 0..result { code >= 1 << value_widths[class] }

  needed = code.bit_width()
  var class = 0
  while value_widths[class] < needed { class += 1 }
  class
}

// A choice is which one it is, and then how many there are.
pub type Item = choice(Size, Size) | value(Int)

// Any number of them, however large.
pub spec data Items { list: List<Item> }

// From this bit on, the bytes have exactly these items, and then the padding.
pub spec fn holds(bytes: [u8], at: Int, items: [Item]) -> Bool {
  decreases items.size

  left = 8 * bytes.size - at
  first = items.first() else return 0 <= left < 8 and number_at(bytes, at, left) == 0
  has_item(bytes, at, first) and holds(bytes, at + first.width(), items[1..])
}

spec fn has_item(bytes: [u8], at: Int, item: Item) -> Bool {
  at + item.width() <= 8 * bytes.size and match item {
    :choice(choice, count) => choice < count and number_at(bytes, at, choice_width(count)) == choice
    :value(value) => {
      class = size_class(leb128.zigzag(value))
      number_at(bytes, at, class_width) == class
        and number_at(bytes, at + class_width, value_widths[class]) == leb128.zigzag(value)
    }
  }
}

fn Item.width(self) -> Int {
  claim 0 <= result <= 67

  match self {
    :choice(_, count) => choice_width(count)
    :value(value) => class_width + value_widths[size_class(leb128.zigzag(value))]
  }
}

// Builds a record from its end to its front, because functions pause from the innermost outward,
// but resume from the outermost inward.
pub type Writer { backward: List<Item> }
  claim every item in @backward {
    if item is :choice(choice, count) { choice < count }
  }

// What has been written, from the front of the record.
pub spec fn Writer.items(self) -> [Item] { @backward.reversed() }

pub fn Writer.new() -> Writer {
  claim result.items() == []

  Writer { backward: [] }
}

pub fn Writer.prepend_choice(edit self, choice: Size, count: Size) {
  require choice < count
  claim @items() == [Item.choice(choice, count)] + (old self).items()

  @backward.push(:choice(choice, count))
}

pub fn Writer.prepend_value(edit self, value: Int) {
  claim @items() == [Item.value(value)] + (old self).items()

  @backward.push(:value(value))
}

pub fn Writer.finish(self) -> List<u8> {
  claim holds(result, 0, @items())

  // A record may be kept for a long time, so it gets room for its checksum and no more.
  var output = Bits { bytes: [], size: 0 }
  output.bytes.reserve(@backward.sum(item => item.width()).ceil_div(8) + checksum.size)

  for at, item in reverse @backward {
    // The bits so far are exactly the items so far.
    invariant output.is_padded()
      and begins_with(output.bytes, @backward[at..].reversed(), output.size)

    spec before = output
    output.put_item(item)
    proof item_is_added(before, output, @backward[at + 1..].reversed(), item)
  }

  proof zeros_are_zero(output.bytes, output.size, 8 * output.bytes.size - output.size)
  proof ends_meet(output.bytes, @items(), output.size, [])
  output.bytes
}

// The first `size` bits of the bytes, from the highest bit of each. cursor/bits has such a writer,
// but it makes no claims about what it writes.
type Bits { bytes: List<u8>, size: Int }

inline fn Bits.put_item(edit self, item: Item) {
  proved require @is_padded() and @size <= 1 << 60
  proved require if item is :choice(choice, count) { choice < count }
  claim @extends(old self)
    and @size == old @size + item.width()
    and has_item(@bytes, old @size, item)

  match item {
    :choice(choice, count) => @put(u64(choice), choice_width(count))
    :value(value) => {
      code = leb128.zigzag(value)
      class = size_class(code)
      @put(u64(class), class_width)
      spec middle = self
      @put(code, value_widths[class])
      proof same_bits_same_number(middle.bytes, @bytes, old @size, class_width)
    }
  }
}

fn Bits.put(edit self, number: u64, width: Width) {
  proved require @is_padded() and @size <= 1 << 61 and number < 1 << width
  claim @extends(old self)
    and @size == old @size + width
    and number_at(@bytes, old @size, width) == number

  var left = width
  while left > 0 {
    invariant 0 <= left <= width and @extends(old self) and @size == old @size + width - left
    invariant every at in old @size..@size {
      bit_at(@bytes, at) == Int(has_bit(number, old @size + width - 1 - at))
    }

    left -= @put_some(number, left)
  }

  proof bits_make_number(@bytes, old @size, number, width)
}

// Adds as many of the number's lowest `left` bits as fit in one byte, and returns how many that
// was.
inline fn Bits.put_some(edit self, number: u64, left: Int) -> Int {
  require 1 <= left <= 64, 0 <= @size < 1 << 62
  proved require @is_padded()
  claim 1 <= result <= left and @size == old @size + result and @extends(old self)
  claim every at in old @size..@size {
    bit_at(@bytes, at) == Int(has_bit(number, old @size + left - 1 - at))
  }

  if @size % 8 == 0 { @bytes.push(0) }
  spec before = @bytes
  room = 8 - @size % 8
  @bytes[@size / 8] = with_bits(@bytes[@size / 8], room, number, left)
  prove every at in 0..8 * @bytes.size {
    bit_at(@bytes, at)
      == if @size <= at < @size + left {
        Int(has_bit(number, @size + left - 1 - at))
      } else {
        bit_at(before, at)
      }
  } by {
    bit_is_in_byte(before, at)
  }

  @size += min(room, left)
  min(room, left)
}

// Fills the byte's lowest `room` bits with as many as fit of the number's lowest `left`.
inline fn with_bits(byte: u8, room: Int, number: u64, left: Int) -> u8 {
  require 1 <= room <= 8, 1 <= left <= 64
  claim every bit in 0..8 {
    has_bit(result, bit)
      == (has_bit(byte, bit) or (room - left <= bit < room and has_bit(number, bit + left - room)))
  }

  byte | u8((number <<% (64 - left)) >> (64 - room))
}

pub type Reader { bytes: [u8], position: Int } where 0 <= position <= 8 * bytes.size

// What's left to read is exactly these items.
pub spec fn Reader.holds(self, items: [Item]) -> Bool { holds(@bytes, @position, items) }

pub fn Reader.new(record: [u8]) -> Reader {
  claim every items: Items { result.holds(items.list) == holds(record, 0, items.list) }

  Reader { bytes: record, position: 0 }
}

pub fn Reader.choice(edit self, count: Size) -> Size fails BadRecord {
  claim if succeeds { result < count }
  claim every items: Items {
    if (old self).holds(items.list)
        and items.list.first() is some(:choice(written, of))
        and of == count {
      succeeds and result == written and @holds(items.list[1..])
    }
  }

  choice = @field(choice_width(count))
  if choice >= count { fail BadRecord {} }
  Int(choice)
}

pub fn Reader.value(edit self) -> Int fails BadRecord {
  claim every items: Items {
    if (old self).holds(items.list) and items.list.first() is some(:value(written)) {
      succeeds and result == written and @holds(items.list[1..])
    }
  }

  class = @field(class_width)
  leb128.from_zigzag(@field(value_widths[class]))
}

// Fails unless only the padding is left.
pub fn Reader.finish(edit self) fails BadRecord {
  claim succeeds == (old self).holds([])

  left = 8 * @bytes.size - @position
  if left >= 8 or @field(left) != 0 { fail BadRecord {} }
}

fn Reader.field(edit self, width: Width) -> u64 fails BadRecord {
  claim @bytes == old @bytes and succeeds == (old @position + width <= 8 * @bytes.size)
  claim if succeeds {
    @position == old @position + width
      and result == number_at(@bytes, old @position, width)
      and result < 1 << width
  }

  if width > 8 * @bytes.size - @position { fail BadRecord {} }
  @position += width
  if width <= 32 { return short_field(@bytes, @position - width, width) }

  proof number_splits(@bytes, @position - width, width - 32, 32)
  (short_field(@bytes, @position - width, width - 32) << 32)
    + short_field(@bytes, @position - 32, 32)
}

inline fn short_field(bytes: [u8], at: Int, width: Int) -> u64 {
  require at >= 0, 0 <= width <= 32
  claim result == number_at(bytes, at, width) and result < 1 << width

  word = bits.peek_at(bytes, at)
  proof bits.top_bits_are_number(word, bytes, at, width)
  (word >> 1) >> (63 - width)
}
