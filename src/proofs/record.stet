part of record

// The bits after the last one that was written are zeros, and there are fewer than eight.
spec fn Bits.is_padded(self) -> Bool {
  @size >= 0
    and @bytes.size == (@size + 7) / 8
    and every at in @size..8 * @bytes.size { bit_at(@bytes, at) == 0 }
}

spec fn Bits.extends(self, before: Bits) -> Bool {
  @is_padded()
    and before.size <= @size
    and every at in 0..before.size { bit_at(@bytes, at) == bit_at(before.bytes, at) }
}

// The first `size` bits are exactly these items.
spec fn begins_with(bytes: [u8], items: [Item], size: Int) -> Bool {
  decreases items.size

  last = items.last() else return size == 0
  start = size - last.width()
  start >= 0 and has_item(bytes, start, last) and begins_with(bytes, items[..items.size - 1], start)
}

proof fn bit_is_in_byte(bytes: [u8], at: Int) {
  require 0 <= at < 8 * bytes.size
  claim bit_at(bytes, at) == Int(has_bit(bytes[at / 8], 7 - at % 8))
}

proof fn same_bits_same_number(left: [u8], right: [u8], at: Int, width: Int) {
  require every i in at..at + width { bit_at(left, i) == bit_at(right, i) }
  decreases width
  claim number_at(left, at, width) == number_at(right, at, width)

  if width > 0 { same_bits_same_number(left, right, at, width - 1) }
}

proof fn zeros_are_zero(bytes: [u8], at: Int, width: Int) {
  require every i in at..at + width { bit_at(bytes, i) == 0 }
  decreases width
  claim number_at(bytes, at, width) == 0

  if width > 0 { zeros_are_zero(bytes, at, width - 1) }
}

proof fn bits_make_number(bytes: [u8], at: Int, number: u64, width: Int) {
  require 0 <= width <= 64, number < 1 << width
  require every i in at..at + width { bit_at(bytes, i) == Int(has_bit(number, at + width - 1 - i)) }
  decreases width
  claim number_at(bytes, at, width) == number

  if width > 0 { bits_make_number(bytes, at, number >> 1, width - 1) }
}

proof fn number_splits(bytes: [u8], at: Int, high: Int, low: Int) {
  require high >= 0, low >= 0
  decreases low
  claim number_at(bytes, at, high + low)
    == number_at(bytes, at, high) * (1 << low) + number_at(bytes, at + high, low)

  if low > 0 { number_splits(bytes, at, high, low - 1) }
}

proof fn items_are_kept(before: Bits, after: Bits, items: [Item], size: Int) {
  require after.extends(before), size <= before.size, begins_with(before.bytes, items, size)
  decreases items.size
  claim begins_with(after.bytes, items, size)

  if items.last() is some(last) {
    start = size - last.width()
    items_are_kept(before, after, items[..items.size - 1], start)
    if last is :value(_) {
      same_bits_same_number(
        before.bytes,
        after.bytes,
        start + class_width,
        last.width() - class_width,
      )
    } else {
      same_bits_same_number(before.bytes, after.bytes, start, last.width())
    }
  }
}

proof fn item_is_added(before: Bits, after: Bits, items: [Item], item: Item) {
  require before.size >= 0, after.extends(before), begins_with(before.bytes, items, before.size)
  require after.size == before.size + item.width(), has_item(after.bytes, before.size, item)
  claim begins_with(after.bytes, items + [item], after.size)

  items_are_kept(before, after, items, before.size)
}

proof fn ends_meet(bytes: [u8], front: [Item], at: Int, back: [Item]) {
  require begins_with(bytes, front, at), holds(bytes, at, back)
  decreases front.size
  claim holds(bytes, 0, front + back)

  if front.last() is some(last) {
    ends_meet(bytes, front[..front.size - 1], at - last.width(), [last] + back)
  }
}

pub proof fn size_is_bounded(bytes: [u8], at: Int, items: [Item]) {
  require holds(bytes, at, items)
  decreases items.size
  claim 8 * bytes.size < at + 67 * items.size + 8

  if items.first() is some(first) { size_is_bounded(bytes, at + first.width(), items[1..]) }
}
