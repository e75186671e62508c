// Reads and writes frames as text, in which \xNN stands for any byte.
must only panic explicitly

import codec

// Returns none for a line that has a carriage return, or a backslash that starts no escape.
pub fn unescaped(line: [u8]) -> List<u8>? {
  claim if result is some(bytes) { bytes.is_empty() == line.is_empty() }

  var bytes = List<u8>(), at = 0
  while at < line.size {
    if line[at] == '\r' { return none }
    if line[at] == '\\' {
      ['x', high, low, ..] = line[at + 1..] else return none
      bytes.append(try codec.from_hex([high, low]))
      at += 4
    } else {
      bytes.push(line[at])
      at += 1
    }
  }

  bytes
}

// A report has its own uses for ? and brackets, so they're escaped too.
pub fn escaped(bytes: [u8]) -> Text {
  var text = ""
  for byte in bytes {
    if byte is ' '..='~' and byte is not '?' | '\\' | '[' | ']' {
      text.push(byte)
    } else {
      text.add("\\x{u64(byte).hex(2).upper_ascii()}")
    }
  }

  text
}
