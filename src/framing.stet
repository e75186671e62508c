// Says how a device puts a message on the wire. The search only sees messages, which end in the
// raw bytes of their check.
//
//   message:  | data | check |
//   frame:    | data | check, raw or in hex digits | terminator |
//
// Any sync bytes are the first of the data, so they stay in the message.
must only panic explicitly

import codec
import ./layout { max_check_size }

pub type DigitCount = Int
  where 2 <= it <= 2 * max_check_size and it % 2 == 0, "must be an even number from 2 to 16"

pub type LetterCase = upper | lower

pub data Framing {
  sync: List<u8> = [],
  end: List<u8> = [],
  digits: DigitCount? = none,
  letter_case: LetterCase? = none,  // It's only known once a check's digits have a letter.
  is_text: Bool = false,            // Frames are read and shown as text, and not in hex.
}

// Why some bytes aren't a frame.
pub table Flaw    | message: LogLine {
  no_sync         | "it doesn't begin with the bytes that --sync gives"
  no_terminator   | "it doesn't end in the bytes that --end gives"
  only_terminator | "there's nothing before its terminator"
  only_sync       | "there's no check after its sync bytes"
  no_digits       | "its check isn't as many hex digits as --digits gives"
  mixed_case      | "the checks so far mix upper and lower case"
}

// Whether a frame is just its message.
pub fn Framing.is_bare(self) -> Bool { @end.is_empty() and @digits is none }

pub fn Framing.has_open_case(self) -> Bool { @digits is not none and @letter_case is none }

// How many bytes at the end of a message are sent as digits.
pub fn Framing.spelled_size(self) -> Size { (@digits else 0) / 2 }

// How much longer a frame is than its message.
pub fn Framing.added_size(self) -> Int { @spelled_size() + @end.size }

// Returns a check as the device sends it.
pub fn Framing.sent_check(self, check: [u8]) -> List<u8> {
  claim result.size == if @digits is none { check.size } else { 2 * check.size }
  claim if @digits is none {
    result == check
  } else {
    result.lower_ascii() == codec.hex(check).bytes
  }

  if @digits is none { return check }

  proof codec.hex_digits_match_bytes(check)
  lower = codec.hex(check).into_bytes()
  if @letter_case == :lower { lower } else { lower.upper_ascii() }
}

// Whether a message begins with the sync bytes, and has room after them for a check of this size.
pub fn Framing.has_sync_before(self, message: [u8], check_size: Size) -> Bool {
  message.starts_with(@sync) and message.size - @sync.size >= check_size
}

// Whether the device sends this frame for this message.
pub spec fn Framing.sends(self, message: [u8], frame: [u8]) -> Bool {
  at = message.size - @spelled_size()
  @has_sync_before(message, max(@spelled_size(), 1))
    and frame == message[..at] + @sent_check(message[at..]) + @end
}

pub fn Framing.message_in(self, frame: [u8]) -> List<u8> {
  claim if succeeds { @sends(result, frame) }

  if not frame.starts_with(@sync) { fail Flaw.no_sync }
  body = frame.strip_suffix(@end) else fail Flaw.no_terminator
  if body.is_empty() { fail Flaw.only_terminator }
  if body.size <= @sync.size { fail Flaw.only_sync }
  count = @digits else return body
  if body.size - @sync.size < count { fail Flaw.no_digits }

  // from_hex reads either case, but its round trip is only proved for lower case.
  at = body.size - count
  check = codec.from_hex(body[at..].lower_ascii()) else fail Flaw.no_digits
  if @sent_check(check) != body[at..] { fail Flaw.mixed_case }
  concat([body[..at], check])
}

// Whatever the device can send is accepted, and is read as what it meant.
pub proof fn frames_read_back(framing: Framing, message: [u8], frame: [u8]) {
  require framing.sends(message, frame)
  claim framing.message_in(frame) succeeds
  claim framing.message_in(frame) == message
}

// Returns the case of the first letter in a frame's check. It means nothing if the frame has a
// flaw.
pub fn Framing.case_in(self, frame: [u8]) -> LetterCase? {
  body = try frame.strip_suffix(@end)
  letter = try body.last_items(@digits else 0).first_where(byte => not byte.is_digit())
  if letter is 'a'..='f' { :lower } else { :upper }
}
