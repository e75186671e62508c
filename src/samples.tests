test "the usual ways to write hex are read alike" {
  text =
    each("01 ab ff", "01ABFF", "0x01, 0xAB, 0XFF,", "01:ab:ff", "01-AB-FF\r\n", "\u{feff}01 abff")
  expect Samples.parse(text).messages == [[0x01, 0xab, 0xff]]
}

test "comments, blank lines and repeats are dropped, and the shortest comes first" {
  samples = Samples.parse("# capture\n01 02 03 # on\n\n04 05\n010203\n")
  expect samples.messages == [[4, 5], [1, 2, 3]]
  expect not samples.have_one_length()
}

test "a line that isn't hex is refused by its number" {
  bad_line = each("1 2", "012", "0g", "0x", "01 0x 02", "0x0x01", "01;02", "é")
  expect Samples.parse("# first\n\n00 00\n{bad_line}\n01 02") fails :not_hex(4)
}

test "a lost byte is refused wherever it is in the line" {
  bad_line = each("-- 01", "01 -- 03", "01--03", "01-----03", "0x01, --, 0x03", "01 02 -- # late")
  expect Samples.parse("-- --\n01 - - 02 # --\n{bad_line}\n01 02") fails :not_hex(3)
}

test "there has to be a sample" {
  expect Samples.parse(each("", "\n", "# 01")) fails :no_samples
}

test "every message that's written is read" (first: List<u8>, others: List<List<u8>>) {
  messages = ([first] + others).map(message => message + [0])
  samples = Samples.parse(messages.map(message => codec.hex(message)).join("\n"))
  expect Set.of(samples.messages) == Set.of(messages)
}

test "lines that end in a lone carriage return are refused, even after a comment" {
  expect Samples.parse(
    each("01 02\r03 04\r", "01 02 # on\r03 04", "# capture\r01 02\n03 04")
  ) fails :lone_return(1)
  expect Samples.parse("01 02\r\n03 04\r05 06\r\n") fails :lone_return(2)
}

test "a carriage return at either end of a line is ignored" {
  text = each("01\r\r\n02\r", "01\n\r02\n\r", "01\r \n02")
  expect Samples.parse(text).messages == [[1], [2]]
}

// Reads a line a character at a time, as README.md describes it.
fn plain_line(line: [u8]) -> List<u8>? {
  var bytes = List<u8>(), at = 0, starts_word = true, has_gap = false
  while at < line.size and line[at] != '#' {
    if line[at] is ' ' | '\t' | ',' | ':' | '-' {
      if line[at] == '-' and line.get(at + 1) is some('-') { has_gap = true }
      starts_word = true
      at += 1
      continue
    }

    if starts_word and line[at..].first_items(2).equals_no_case_ascii("0x") { at += 2 }
    high = try line.get(at)?.to_digit(16)
    low = try line.get(at + 1)?.to_digit(16)
    bytes.push(u8(16 * Int(high) + Int(low)))
    starts_word = false
    at += 2
  }

  if has_gap and not bytes.is_empty() { return none }
  bytes
}

test "every short line is read or refused as a plain reader would" {
  alphabet = "0aFxg -#".bytes
  size = each(0..=6)
  for number in 0..alphabet.size.pow(size) {
    line = List.filled_by(size, at => alphabet[number / alphabet.size.pow(at) % alphabet.size])
    expect parse_line(line) == plain_line(line)
  }
}

test "only hex digits, separators and comments are accepted" {
  for byte in 0..256 {
    for line in [concat(["01", [u8(byte)], "02"]), concat(["0", [u8(byte)]])] {
      if not has_lone_return(line) { expect parse_line(line) == plain_line(line) }
    }
  }
}

test "the first check that has a letter decides the case, and data doesn't" {
  framing = Framing { digits: 2 }
  expect Samples.parse("61 3132\n# 4141\n41 3161\n42 6232", framing).framing.letter_case == :lower
  expect Samples.parse("61 3132\n61 4131", framing).framing.letter_case == :upper
  expect Samples.parse("61 3132\n41 3939", framing).framing.letter_case is none
}

test "the first check that mixes cases or contradicts an earlier one is refused" {
  framing = Framing { digits: 2 }
  expect Samples.parse("3132\n{each("6141", "4161")}\n4141", framing) fails :bad_frame(
    2,
    :mixed_case,
  )
  expect Samples.parse("6131\n3132\n3141\n4141", framing) fails :bad_frame(3, :mixed_case)
  expect Samples.parse("4131\n3132\n3161\n6161", framing) fails :bad_frame(3, :mixed_case)
}

test "of lines with different faults, the first is named" {
  framing = Framing { digits: 2, end: [3] }
  expect Samples.parse("413103\n613103\nxx", framing) fails :bad_frame(2, :mixed_case)
  expect Samples.parse("413103\nxx\n613103", framing) fails :not_hex(2)
  expect Samples.parse("313103\n2a3103\n613103\n31", framing) fails :bad_frame(2, :no_digits)
}

test "as text, every line that isn't empty is a frame, byte for byte" {
  text = concat(["\u{feff}#\r\n\n\r\n  \n---\n", [0xff, 0, '\t', 0x85], "\n01 02"])
  expect Samples.parse(text, Framing { is_text: true }).messages
    == ["#", "  ", "---", [0xff, 0, '\t', 0x85], "01 02"]
}

test "as text, a carriage return is refused unless it's part of CR LF" {
  text = each("a\nb\rc\n", "a\n\rb\n", "a\nb\r\r\n", "a\nb\r", "a\n\r", "a\nb\\r\n")
  expect Samples.parse(text, Framing { is_text: true }) fails :bad_text(2)
}

test "as text, there has to be a sample" {
  expect Samples.parse(each("", "\n\r\n"), Framing { is_text: true }) fails :no_text
}
