import ../devices { byte_xor, internet }

test "a length field before the data is kept right" {
  samples = Samples.parse("7e 02 1122 03 00\n7e 03 445566 03 00")
  expect FrameFormat.of(samples, [byte_xor]).template(growth: 2).filled([9; 8])
    == [0x7e, 4, 9, 9, 9, 9, 3, 0]
}

test "a length field after the data is kept right, even where a longer check would be" {
  samples = Samples.parse("7e 1122 02 00\n7e 445566 03 00")
  expect FrameFormat.of(samples, [byte_xor]).template(growth: 2).filled([9; 7])
    == [0x7e, 9, 9, 9, 9, 4, 0]
  expect FrameFormat.of(samples, [byte_xor, internet]).template(growth: 2).filled([9; 7])
    == [0x7e, 9, 9, 9, 9, 4, 0]
  expect FrameFormat.of(samples, [byte_xor, internet]).countable_growth(300, :every_byte) == 253

  // The top byte of a sum may well grow with the length.
  expect FrameFormat.of(samples, [internet, byte_xor]).countable_growth(300, :every_byte) == 300
}

test "a header isn't taken for a length field after the data" {
  samples = Samples.parse("01 02 7e 11 00\n01 02 7e 4455 00")
  expect FrameFormat.of(samples, [byte_xor]).template(growth: 2).filled([9; 7])
    == [1, 2, 0x7e, 9, 9, 9, 0]

  counted = Samples.parse("01 01 7e 11 00\n01 02 7e 4455 00")
  expect FrameFormat.of(counted, [byte_xor]).template(growth: 2).filled([9; 7])
    == [1, 3, 0x7e, 9, 9, 9, 0]

  // Here the first sync byte and a byte of data happen to differ as the lengths do.
  synced = Samples.parse("01 7e 11 00\n01 7e 440455 66 00", Framing { sync: [1, 0x7e] })
  expect FrameFormat.of(synced, [byte_xor]).template(growth: 1).filled([9; 5]) == [1, 0x7e, 9, 9, 0]
}

test "a length field that only looks like part of the header in one sample is kept right" {
  samples = Samples.parse("7e 00 00 11\n7e 0000 02 00 22")
  expect FrameFormat.of(samples, [byte_xor]).template(growth: 1).bytes.last_items(3) == [1, 0, 0x11]
}
