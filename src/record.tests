test "the format, worked by hand" {
  var writer = Writer.new()
  writer.prepend_value(9)
  writer.prepend_value(0)
  writer.prepend_choice(0, 1)
  writer.prepend_choice(2, 3)

  // The choice is 10, and the choice of one is nothing. Then 0 is 000, and 9 is 010 10010.
  expect writer.finish() == [0b10_000_010, 0b10010_000]
}

// Eight copies of a value take as many bytes as one takes bits.
fn bits_for(value: Int) -> Size {
  var writer = Writer.new()
  for _ in 0..8 { writer.prepend_value(value) }
  writer.finish().size
}

test bits_for {
  0               => 3
  1               => 5
  -1              => 5
  15              => 8
  16              => 12
  255             => 12
  9_999           => 18
  -9_999          => 18
  999_999         => 24
  9_999_999_999   => 38
  Int.max_value() => 67
  Int.min_value() => 67
}

type Sample = value(Int) | choice(u32, u32)

fn expect_round_trip(items: [Sample]) {
  var writer = Writer.new()
  for item in reverse items {
    match item {
      :value(value) => writer.prepend_value(value)
      :choice(choice, spare) => writer.prepend_choice(choice, Int(choice) + spare + 1)
    }
  }

  bytes = writer.finish()
  var reader = Reader.new(bytes)
  for item in items {
    match item {
      :value(value) => expect reader.value() == value
      :choice(choice, spare) => expect reader.choice(Int(choice) + spare + 1) == choice
    }
  }

  expect reader.finish() succeeds
}

test "any fields read back as they were written" (items: List<Sample>) { expect_round_trip(items) }

test "values around each power of two read back" {
  for power in 0..63 {
    for value in (1 << power) - 1..=(1 << power) + 1 {
      expect_round_trip([:value(value), :value(-value)])
    }
  }
}

test "a record that's too short or too long, or has an impossible choice, is refused" {
  var reader = Reader.new([0b111_00000])
  expect reader.value() fails BadRecord {}

  reader = Reader.new([0b11_000000])
  expect reader.choice(3) fails BadRecord {}

  reader = Reader.new([0b000_00001])
  expect reader.value() == 0
  expect reader.finish() fails BadRecord {}

  reader = Reader.new([0])
  expect reader.finish() fails BadRecord {}
}
