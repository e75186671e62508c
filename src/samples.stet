// Reads sample messages, which are written in hex or as text, one on each line.
must only panic explicitly

import codec
import ./escapes { unescaped }
import ./framing { Flaw, Framing, LetterCase }

const separators = ascii_set(" \t\r,:-")

// The different messages that were captured, shortest first. Each ends in its check bytes.
pub type Samples {
  pub readonly messages: List<List<u8>>,
  pub readonly framing: Framing,  // How they were sent.
} where messages.size > 0
  claim @messages.sorted((a, b) => a.size < b.size)

pub type BadInput =
  | not_hex(line_number: Int)
  | lone_return(line_number: Int)
  | bad_text(line_number: Int)
  | bad_frame(line_number: Int, flaw: Flaw)
  | no_samples
  | no_text

BadInput is Shown {
  fn text(self) -> LogLine {
    match self {
      :not_hex(number) => "line {number}: expected pairs of hex digits, as in 01 03 A4 or 0103a4"
      :lone_return(number) =>
        "line {number}: a carriage return splits it: end lines with LF or CR LF"
      :bad_text(number) =>
        "line {number}: write a backslash as \\x5C, and a carriage return as \\x0D"
      :bad_frame(number, flaw) => "line {number}: {flaw.message}"
      :no_samples => "there are no samples: write one message on each line, in hex"
      :no_text => "there are no samples: write one message on each line"
    }
  }
}

// A repeated message is kept once, because it's no further evidence for a recipe.
pub fn Samples.of(messages: [List<u8>], framing: Framing = Framing {}) -> Samples {
  claim fails == messages.is_empty()
  claim if succeeds { result.framing == framing }
  claim if succeeds {
    every message: List<u8> { result.messages.has(message) == messages.has(message) }
  }

  var different = Set.of(messages).keys()
  different.sort_by_int(message => message.size)
  if different.is_empty() {
    fail if framing.is_text { BadInput.no_text } else { BadInput.no_samples }
  }

  Samples { messages: different, framing }
}

pub fn Samples.parse(text: [u8], given: Framing = Framing {}) -> Samples {
  claim if succeeds {
    result.framing == Framing { ..given, letter_case: result.framing.letter_case }
  }

  // No line is skipped, and no sample is made up.
  claim if succeeds {
    every line in lines_of(text) { is_read_into(result.messages, result.framing, line) }
  }

  claim if succeeds {
    every message in result.messages {
      any line in lines_of(text) {
        frame_on(line, given) is some(frame) and result.framing.sends(message, frame)
      }
    }
  }

  // No line with a lost byte is accepted, or passed over on the way to a later fault.
  claim every index, line in lines_of(text) {
    if has_lost_byte(line) and not given.is_text {
      (fails :not_hex(number) and number <= index + 1)
        or (fails :lone_return(last) and last <= index + 1)
        or (fails :bad_frame(earlier, _) and earlier <= index)
    }
  }

  // Nor is a frame that lacks the sync bytes.
  claim every index, line in lines_of(text) {
    if frame_on(line, given) is some(frame)
        and not frame.is_empty()
        and not frame.starts_with(given.sync) {
      (fails :bad_frame(number, _) and number <= index + 1)
        or (fails :lone_return(last) and last <= index + 1)
        or (fails :not_hex(earlier) and earlier <= index)
        or (fails :bad_text(before) and before <= index)
    }
  }

  // A refusal names a line that's at fault, counting from 1.
  claim if fails :not_hex(number) {
    1 <= number <= lines_of(text).size and parse_line(lines_of(text)[number - 1]) is none
  }

  claim if fails :lone_return(number) {
    1 <= number <= lines_of(text).size and has_lone_return(lines_of(text)[number - 1])
  }

  claim if fails :bad_text(number) {
    1 <= number <= lines_of(text).size and unescaped(lines_of(text)[number - 1]) is none
  }

  claim if fails :bad_frame(number, _) {
    1 <= number <= lines_of(text).size
      and frame_on(lines_of(text)[number - 1], given) is some(frame)
      and with_letter_case(given, text).message_in(frame) fails
  }

  claim if fails :no_samples | :no_text {
    every line in lines_of(text) { frame_on(line, given) is some(frame) and frame.is_empty() }
  }

  framing = with_letter_case(given, text)
  var messages = List<List<u8>>()
  for index, line in lines_of(text) {
    invariant every earlier in lines_of(text)[..index] { is_read_into(messages, framing, earlier) }
    invariant every message in messages {
      any earlier in lines_of(text)[..index] {
        frame_on(earlier, given) is some(frame) and framing.sends(message, frame)
      }
    }

    if not given.is_text and has_lone_return(line) { fail BadInput.lone_return(index + 1) }
    frame = frame_on(line, given) else {
      fail if given.is_text { BadInput.bad_text(index + 1) } else { BadInput.not_hex(index + 1) }
    }

    if frame.is_empty() { continue }
    message = framing.message_in(frame) catch flaw { fail BadInput.bad_frame(index + 1, flaw) }
    messages.push(message)
  }

  Samples.of(messages, framing)
}

// The first check that has a letter sets the case for them all.
fn with_letter_case(given: Framing, text: [u8]) -> Framing {
  if given.digits is none { return given }
  for line in lines_of(text) {
    frame = frame_on(line, given) else break
    if given.case_in(frame) is some(letter_case) { return Framing { ..given, letter_case } }
  }

  given
}

spec fn is_read_into(messages: [List<u8>], framing: Framing, line: [u8]) -> Bool {
  (framing.is_text or not has_lone_return(line))
    and frame_on(line, framing) is some(frame)
    and (frame.is_empty() or any message in messages { framing.sends(message, frame) })
}

// A sniffer writes two hyphens for a byte that it missed. Without any bytes, they only rule a line.
spec fn has_lost_byte(line: [u8]) -> Bool {
  end = line.find('#') else line.size
  (any at in 1..end { line[at - 1] == '-' and line[at] == '-' })
    and any at in 0..end { line[at] is '0'..='9' | 'a'..='f' | 'A'..='F' }
}

fn lines_of(text: [u8]) -> List<[u8]> { (text.strip_prefix("\u{feff}") else text).lines() }

// Returns no bytes for a line that's to be skipped.
fn frame_on(line: [u8], framing: Framing) -> List<u8>? {
  if framing.is_text { unescaped(line) } else { parse_line(line) }
}

// It may have been meant to end the line. Reading on would join two samples, or lose one in a
// comment. At either end of a line it can do no harm.
fn has_lone_return(line: [u8]) -> Bool { line.trim().has('\r') }

// Returns no bytes for a line that's blank or only has a comment.
pub fn parse_line(line: [u8]) -> List<u8>? {
  claim if has_lost_byte(line) { result is none }

  content = line[..line.find_or_end('#')]
  prove every at in 1..content.size {
    if content[at - 1] == '-' and content[at] == '-' { appears_at(content, "--", at - 1) }
  }

  if content.contains("--") and not content.all(byte => separators.has(byte)) { return none }

  var message = List<u8>()
  for word in content.split_in(separators) {
    digits = word.strip_prefix("0x") else word.strip_prefix("0X") else word
    if digits.is_empty() and not word.is_empty() { return none }
    message.append(try codec.from_hex(digits))
  }

  message
}

pub fn Samples.shortest(self) -> [u8] { @messages[0] }

pub fn Samples.longest(self) -> [u8] { @messages[@messages.size - 1] }

pub fn Samples.lengths(self) -> Set<Size> { Set.of(@messages.map(message => message.size)) }

pub fn Samples.have_one_length(self) -> Bool {
  claim result == every message in @messages { message.size == @messages[0].size }

  @messages.all(message => message.size == @shortest().size)
}

// Whether every sample has the same byte this far from its start.
pub fn Samples.agree_at(self, at: Size) -> Bool {
  @messages.all(message => message.get(at) == @shortest().get(at))
}

// Whether every sample has the same byte with this many after it.
pub fn Samples.agree_before_last(self, count: Size) -> Bool {
  expected = @shortest().get(@shortest().size - 1 - count)
  @messages.all(message => message.get(message.size - 1 - count) == expected)
}
