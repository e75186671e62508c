test "the usual ways to write hex are read alike" {
  text =
    each("01 ab ff", "01ABFF", "0x01, 0xAB, 0XFF,", "01:ab:ff", "01-AB-FF\r\n", "\u{feff}01 abff")
  expect Samples.parse(text).messages == [[0x01, 0xab, 0xff]]
}

test "comments, blank lines and repeats are dropped, and the shortest comes first" {
  samples = Samples.parse("# capture\n01 02 03 # on\n\n04 05\n010203\n")
  expect samples.messages == [[4, 5], [1, 2, 3]]
  expect not samples.have_one_length()
}

test "a line that isn't hex is refused by its number" {
  bad_line = each("1 2", "012", "0g", "0x", "01 0x 02", "0x0x01", "01;02", "é")
  expect Samples.parse("# first\n\n00 00\n{bad_line}\n01 02") fails :not_hex(4)
}

test "there has to be a sample" {
  expect Samples.parse(each("", "\n", "# 01")) fails :no_samples
}

test "every message that's written is read" (first: List<u8>, others: List<List<u8>>) {
  messages = ([first] + others).map(message => message + [0])
  samples = Samples.parse(messages.map(message => codec.hex(message)).join("\n"))
  expect Set.of(samples.messages) == Set.of(messages)
}
