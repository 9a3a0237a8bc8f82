// Stored records depend on this value, which was worked out by another program.
test "the checksum is of the bytecode and then the fields" {
  expect fingerprint_of("123456789") == 0xf7841e

  var record = copy "6789".bytes
  append(edit record, fingerprint_of("12345"))
  expect record == concat(["6789", [0x1e, 0x84, 0xf7]])
}

test "fields come back only with the fingerprint that they were given" (
  fields: List<u8>,
  fingerprint: Checksum,
  other: Checksum,
) {
  var record = copy fields
  append(edit record, fingerprint)
  expect strip(record, fingerprint) is some(stripped) and stripped == fields
  expect (strip(record, other) is none) == (other != fingerprint)
}

test "a record that's too short for a checksum has no fields" {
  expect strip(List.filled(each(0..size), u8(0)), 0) is none
}
