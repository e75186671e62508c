// Reads sample messages, which are written in hex, one on each line.
must only panic explicitly

import codec

const separators = ascii_set(" \t\r,:-")

// The different messages that were captured, shortest first. Each includes its check bytes.
pub type Samples { pub readonly messages: List<List<u8>> } where messages.size > 0
  claim @messages.sorted((a, b) => a.size < b.size)

pub type BadInput = not_hex(line_number: Int) | no_samples

BadInput is Shown {
  fn text(self) -> LogLine {
    match self {
      :not_hex(number) => "line {number}: expected pairs of hex digits, as in 01 03 A4 or 0103a4"
      :no_samples => "there are no samples: write one message on each line, in hex"
    }
  }
}

// A repeated message is kept once, because it's no further evidence for a recipe.
pub fn Samples.of(messages: [List<u8>]) -> Samples {
  var different = Set.of(messages).keys()
  different.sort_by_int(message => message.size)
  if different.is_empty() { fail BadInput.no_samples }
  Samples { messages: different }
}

pub fn Samples.parse(text: [u8]) -> Samples {
  var messages = List<List<u8>>()
  for index, line in (text.strip_prefix("\u{feff}") else text).lines() {
    message = parse_line(line) else fail BadInput.not_hex(index + 1)
    if not message.is_empty() { messages.push(message) }
  }

  Samples.of(messages)
}

// Returns no bytes for a line that's blank or only has a comment.
fn parse_line(line: [u8]) -> List<u8>? {
  var message = List<u8>()
  for word in line[..line.find_or_end('#')].split_in(separators) {
    digits = word.strip_prefix("0x") else word.strip_prefix("0X") else word
    if digits.is_empty() and not word.is_empty() { return none }
    message.append(try codec.from_hex(digits))
  }

  message
}

pub fn Samples.shortest(self) -> [u8] { @messages[0] }

pub fn Samples.longest(self) -> [u8] { @messages[@messages.size - 1] }

pub fn Samples.have_one_length(self) -> Bool {
  claim result == every message in @messages { message.size == @messages[0].size }

  @messages.all(message => message.size == @shortest().size)
}

// Whether every sample has the same byte this far from its start.
pub fn Samples.agree_at(self, at: Size) -> Bool {
  @messages.all(message => message.get(at) == @shortest().get(at))
}

// Whether every sample has the same byte with this many after it.
pub fn Samples.agree_before_last(self, count: Size) -> Bool {
  expected = @shortest().get(@shortest().size - 1 - count)
  @messages.all(message => message.get(message.size - 1 - count) == expected)
}
