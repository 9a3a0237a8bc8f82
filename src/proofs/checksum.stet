// Feeding in a byte takes different registers to different registers. So once two checksums have
// parted at one byte, the same bytes after it can't bring them together again.

part of checksum

spec fn register_after(start: u32, bytes: [u8], count: Int) -> u32 {
  require count <= bytes.size

  Crc.register_after(start, polynomial, bytes, count)
}

proof fn shifting_keeps_apart(left: Checksum, right: Checksum, count: Int) {
  decreases count
  claim Crc.shift_bits(left, polynomial, count) <= all_ones
  claim Crc.shift_bits(right, polynomial, count) <= all_ones
  claim (Crc.shift_bits(left, polynomial, count) == Crc.shift_bits(right, polynomial, count))
    == (left == right)

  if count > 0 {
    shifting_keeps_apart(left, right, count - 1)
    one_shift_keeps_apart(
      Crc.shift_bits(left, polynomial, count - 1),
      Crc.shift_bits(right, polynomial, count - 1),
    )
  }
}

proof fn one_shift_keeps_apart(left: Checksum, right: Checksum) {
  claim Crc.shift_one_bit(left, polynomial) <= all_ones
    and Crc.shift_one_bit(right, polynomial) <= all_ones
  claim (Crc.shift_one_bit(left, polynomial) == Crc.shift_one_bit(right, polynomial))
    == (left == right)
}

proof fn register_fits(start: Checksum, bytes: [u8], count: Int) {
  require count <= bytes.size
  decreases count
  claim register_after(start, bytes, count) <= all_ones

  if count > 0 { register_fits(start, bytes, count - 1) }
}

proof fn byte_keeps_apart(left: Checksum, left_byte: u8, right: Checksum, right_byte: u8) {
  require left == right or left_byte == right_byte
  claim (Crc.shift_bits(left ^ u32(left_byte), polynomial, 8)
      == Crc.shift_bits(right ^ u32(right_byte), polynomial, 8))
    == (left == right and left_byte == right_byte)

  shifting_keeps_apart(left ^ u32(left_byte), right ^ u32(right_byte), 8)
}

proof fn start_shows(left: Checksum, right: Checksum, bytes: [u8], count: Int) {
  require left != right, count <= bytes.size
  decreases count
  claim register_after(left, bytes, count) != register_after(right, bytes, count)

  if count > 0 {
    last = count - 1
    start_shows(left, right, bytes, last)
    byte_keeps_apart(
      register_after(left, bytes, last),
      bytes[last],
      register_after(right, bytes, last),
      bytes[last],
    )
  }
}

proof fn byte_shows(start: Checksum, left: [u8], right: [u8], at: Int, count: Int) {
  require left.size == right.size, count <= left.size, 0 <= at < left.size, left[at] != right[at]
  require every i in 0..left.size { i == at or left[i] == right[i] }
  decreases count
  claim (register_after(start, left, count) == register_after(start, right, count)) == (count <= at)

  if count > 0 {
    last = count - 1
    byte_shows(start, left, right, at, last)
    byte_keeps_apart(
      register_after(start, left, last),
      left[last],
      register_after(start, right, last),
      right[last],
    )
  }
}

pub proof fn changed_byte_shows(earlier: Checksum, left: [u8], right: [u8]) {
  require differ_in_one_byte(left, right)
  claim checksum_of(earlier, left) != checksum_of(earlier, right)

  prove every at in 0..left.size {
    if left[at] != right[at] and every i in 0..left.size { i == at or left[i] == right[i] } {
      checksum_of(earlier, left) != checksum_of(earlier, right)
    }
  } by {
    byte_shows(earlier ^ all_ones, left, right, at, left.size)
  }
}

pub proof fn changed_record_shows(record: [u8], changed: [u8], fingerprint: Checksum) {
  require is_intact(record, fingerprint), differ_in_one_byte(record, changed)
  claim not is_intact(changed, fingerprint)

  end = record.size - size
  if record[..end] != changed[..end] {
    changed_byte_shows(fingerprint, record[..end], changed[..end])
  }
}

pub proof fn other_fingerprint_shows(record: [u8], fingerprint: Checksum, other: Checksum) {
  require is_intact(record, fingerprint), other != fingerprint
  claim not is_intact(record, other)

  end = record.size - size
  start_shows(fingerprint ^ all_ones, other ^ all_ones, record[..end], end)
}
