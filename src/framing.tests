test "a terminator is removed once, and its bytes may be data too" {
  expect Framing { end: [13, 10] }.message_in("\r\na\r\n\r\n") == "\r\na\r\n"
}

test "a frame needs all of its terminator, and something before it" {
  framing = Framing { end: [13, 10] }
  expect framing.message_in(each("ab", "ab\r", "ab\n", "\n", "a\r\nb")) fails :no_terminator
  expect framing.message_in("\r\n") fails :only_terminator
}

test "digits are decoded, and hex before them is left alone" {
  expect Framing { digits: 4, end: [13] }.message_in("ab4A5B\r") == "abJ["
  expect Framing { digits: 2, letter_case: :lower }.message_in("4a") == "J"
}

test "a frame needs all of its digits" {
  expect Framing { digits: 4 }.message_in(
    each("123", "x123", "12 4", "0x12", "123G", "1234\r")
  ) fails :no_digits
}

test "every check is spelled as std spells it, and read back" {
  for byte in 0..256 {
    check: List<u8> = [u8(byte), 0xa7]
    for (letter_case, digits) in [
      (LetterCase.lower, codec.hex(check)),
      (LetterCase.upper, codec.hex(check).upper_ascii()),
    ] {
      framing = Framing { digits: 4, letter_case }
      expect framing.sent_check(check) == digits.bytes and framing.message_in(digits) == check
    }
  }
}

test "a frame needs all of its sync bytes, and keeps them" {
  framing = Framing { sync: "<>" }
  expect framing.message_in("<><>") == "<><>"
  expect framing.message_in(each("<", ">ab", "<ab", "a<>b", "><ab")) fails :no_sync
}

test "sync bytes are no part of the check or the terminator" {
  expect Framing { sync: "~" }.message_in("~") fails :only_sync
  expect Framing { sync: "~~", end: "~" }.message_in(each("~~", "~~~")) fails :only_sync
  expect Framing { sync: "~", end: "~" }.message_in("~~~") == "~~"
  expect Framing { sync: "A", digits: 2 }.message_in("A4") fails :no_digits
  expect Framing { sync: "A", digits: 2 }.message_in("A4A") == "AJ"
}
