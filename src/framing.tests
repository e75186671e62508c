test "a terminator is removed once, and its bytes may be data too" {
  expect Framing { end: [13, 10] }.message_in("\r\na\r\n\r\n") == "\r\na\r\n"
}

test "a frame needs all of its terminator, and something before it" {
  framing = Framing { end: [13, 10] }
  expect framing.message_in(each("ab", "ab\r", "ab\n", "\n", "a\r\nb")) fails :no_terminator
  expect framing.message_in("\r\n") fails :only_terminator
}
