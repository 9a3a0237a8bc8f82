// A record ends with a 24-bit CRC of the bytecode that made it, followed by the record's own
// fields. The bytecode's part is worked out once, as its fingerprint, so a keypress only pays for
// the fields.

must not panic

part proofs/checksum

import crc { Crc }

pub type Checksum = u32 where it <= all_ones

// In bytes, of which the lowest comes first.
pub const size = 3

const all_ones: u32 = 0xff_ffff

// This is 0x1f21c7 with its bits reversed. It's primitive. The better known ones of this width have
// the factor x + 1, which doubles the chance of missing two operands that were swapped.
const polynomial: u32 = 0xe3_84f8
const tables = Crc.of(polynomial)

// The checksum of some earlier bytes and then these, given that of the earlier ones.
pub spec fn checksum_of(earlier: u32, bytes: [u8]) -> u32 {
  Crc.register_after(earlier ^ all_ones, polynomial, bytes, bytes.size) ^ all_ones
}

// The record ends with the checksum that's right for it, and for the bytecode with this
// fingerprint.
pub spec fn is_intact(record: [u8], fingerprint: Checksum) -> Bool {
  end = record.size - size
  end >= 0
    and checksum_of(fingerprint, record[..end])
      == record[end] + 256 * record[end + 1] + 65_536 * record[end + 2]
}

pub spec fn differ_in_one_byte(left: [u8], right: [u8]) -> Bool {
  left.size == right.size and any at in 0..left.size {
    left[at] != right[at] and every i in 0..left.size { i == at or left[i] == right[i] }
  }
}

pub fn fingerprint_of(bytecode: [u8]) -> Checksum {
  claim result == checksum_of(0, bytecode)

  update(0, bytecode)
}

pub fn append(edit fields: List<u8>, fingerprint: Checksum) {
  claim is_intact(fields, fingerprint) and fields[..fields.size - size] == old fields

  sum = update(fingerprint, fields)
  fields.extend([u8(sum % 256), u8(sum / 256 % 256), u8(sum / 65_536)])
}

// Returns the record's fields, or none if its checksum is wrong.
pub fn strip(record: [u8], fingerprint: Checksum) -> [u8]? {
  claim (result is not none) == is_intact(record, fingerprint)
  claim if result is some(fields) { fields == record[..record.size - size] }

  end = try Size.of(record.size - size)
  sum = u32(record[end]) + 256 * u32(record[end + 1]) + 65_536 * u32(record[end + 2])
  if update(fingerprint, record[..end]) == sum { record[..end] } else { none }
}

fn update(earlier: Checksum, bytes: [u8]) -> Checksum {
  claim result == checksum_of(earlier, bytes)

  proof register_fits(earlier ^ all_ones, bytes, bytes.size)
  tables.update_portable(earlier ^ all_ones, bytes) ^ all_ones
}
