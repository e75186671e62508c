test "an escape stands for one byte, and what it gives isn't read again" {
  expect unescaped(`\x02a\x0d\x0A\xfF0`) == [2, 'a', 13, 10, 255, '0']
  expect unescaped(`\x5Cx41`) == copy `\x41`.bytes
}

test "a carriage return, or a backslash that begins no escape, is refused" {
  expect unescaped(
    each(`\`, `a\`, `\\`, `\n`, `\x`, `\x4`, `\X41`, `\x4g`, `\x+4`, `\\x41`, "\ra", "a\rb", "a\r")
  ) is none
}

test "only the report's own marks and bytes that aren't printable are escaped" {
  expect escaped("$A, #-*~") == "$A, #-*~"
  expect escaped([0x1f, '?', '\\', '[', ']', 0x7f, 0xe9]) == `\x1F\x3F\x5C\x5B\x5D\x7F\xE9`
}

test "what's written is read back" (before: List<u8>, after: List<u8>) {
  for byte in 0..256 {
    bytes = concat([before, [u8(byte)], after])
    expect unescaped(escaped(bytes)) == bytes
  }
}
