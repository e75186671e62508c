// Says how a device puts a message on the wire. The search only sees messages, which end in the
// raw bytes of their check.
//
//   message:  | data | check |
//   frame:    | data | check | terminator |
must only panic explicitly

pub data Framing { end: List<u8> = [] }

// Why some bytes aren't a frame.
pub table Flaw    | message: LogLine {
  no_terminator   | "it doesn't end in the bytes that --end gives"
  only_terminator | "there's nothing before its terminator"
}

// Whether a frame is just its message.
pub fn Framing.is_bare(self) -> Bool { @end.is_empty() }

// How much longer a frame is than its message.
pub fn Framing.added_size(self) -> Int { @end.size }

pub spec fn Framing.frame_of(self, message: [u8]) -> [u8] { message + @end }

pub fn Framing.message_in(self, frame: [u8]) -> List<u8> {
  claim if succeeds { @frame_of(result) == frame }

  body = frame.strip_suffix(@end) else fail Flaw.no_terminator
  if body.is_empty() { fail Flaw.only_terminator }
  body
}
