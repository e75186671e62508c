import random
import ../devices { byte_xor, internet, running_sum }
import ../recipe { Algorithm }
import ../running { Running }
import ../sums { Adder, Sum }
import ./confirming { confirming_at_longest, confirming_for }
import ./request { Request }
import ./separating { separating_message }

test "a length field before the data is kept right" {
  samples = Samples.parse("7e 02 1122 03 00\n7e 03 445566 03 00")
  expect FrameFormat.of(samples, [byte_xor]).template(growth: 2).filled([9; 8])
    == [0x7e, 4, 9, 9, 9, 9, 3, 0]
}

test "a length field after the data is kept right, even where a longer check would be" {
  samples = Samples.parse("7e 1122 02 00\n7e 445566 03 00")
  expect FrameFormat.of(samples, [byte_xor]).template(growth: 2).filled([9; 7])
    == [0x7e, 9, 9, 9, 9, 4, 0]
  expect FrameFormat.of(samples, [byte_xor, internet]).template(growth: 2).filled([9; 7])
    == [0x7e, 9, 9, 9, 9, 4, 0]
  expect FrameFormat.of(samples, [byte_xor, internet]).countable_growth(300, :every_byte) == 253

  // The top byte of a sum may well grow with the length.
  expect FrameFormat.of(samples, [internet, byte_xor]).countable_growth(300, :every_byte) == 300
}

test "a header isn't taken for a length field after the data" {
  samples = Samples.parse("01 02 7e 11 00\n01 02 7e 4455 00")
  expect FrameFormat.of(samples, [byte_xor]).template(growth: 2).filled([9; 7])
    == [1, 2, 0x7e, 9, 9, 9, 0]

  counted = Samples.parse("01 01 7e 11 00\n01 02 7e 4455 00")
  expect FrameFormat.of(counted, [byte_xor]).template(growth: 2).filled([9; 7])
    == [1, 3, 0x7e, 9, 9, 9, 0]

  // Here the first sync byte and a byte of data happen to differ as the lengths do.
  synced = Samples.parse("01 7e 11 00\n01 7e 440455 66 00", Framing { sync: [1, 0x7e] })
  expect FrameFormat.of(synced, [byte_xor]).template(growth: 1).filled([9; 5]) == [1, 0x7e, 9, 9, 0]
}

test "a length field that only looks like part of the header in one sample is kept right" {
  samples = Samples.parse("7e 00 00 11\n7e 0000 02 00 22")
  expect FrameFormat.of(samples, [byte_xor]).template(growth: 1).bytes.last_items(3) == [1, 0, 0x11]
}

type Field = fixed(u8) | varying | length(offset: LengthOffset)
type LengthOffset = Int where 0 <= it <= 250
type Fields = List<Field> where it.size <= 4

fn Field.value(self, data_size: Size) -> Int? {
  match self {
    :fixed(byte) => Int(byte)
    :varying => none
    :length(offset) => offset + data_size
  }
}

// A device's frames have these fields before and after their data, and then the check.
data DeviceFormat { header: Fields, trailer: List<Field> } where trailer.size <= 2

// What each byte before the check has to be, or none if it may be anything.
fn DeviceFormat.pattern(self, data_size: Size) -> List<Int?> {
  data = List.filled(data_size, Field.varying)
  (@header + data + @trailer).map(field => field.value(data_size))
}

fn DeviceFormat.allows(self, request: Request, check_size: Size) -> Bool {
  data_size = request.message.size - @header.size - @trailer.size - check_size
  for at, wanted in @pattern(data_size).first_items(request.given().size) {
    if wanted is some(value) and request.given()[at] != value { return false }
  }

  true
}

test "a request keeps to the device's frame format" (
  format: DeviceFormat,
  has_empty_sample: Bool,
  seed: u64,
) {
  // Between them, these call for a similar message, a longer one, a far longer one and an empty
  // one.
  wide = Adder { word: :byte, bits: 16, carry: :dropped }
  carried = Adder { word: :byte, bits: 8, carry: :added_back }
  pairs: List<(CheckSize, Algorithm, Algorithm)> = [
    (1, :xor(0), :xor(1)),
    (4, running_sum(wide).algorithm, running_sum(Adder { ..wide, carry: :adler }).algorithm),
    (3, :sum(Sum { adder: wide }), :sum(Sum { adder: Adder { ..wide, bits: 24 } })),
    (
      2,
      :running(Running { adder: carried, first_start: 255 }),
      :running(Running { adder: carried, first_start: 255, second_start: 255 }),
    ),
  ]

  var rng = random.new(seed)
  for (size, algorithm, other) in pairs {
    layout = Layout { size, head: format.header.size, tail: format.trailer.size }
    device = Recipe { layout, algorithm }
    var messages = List<List<u8>>()
    for data_size in [Int(not has_empty_sample), 2, 3, 4, 4, 5, 5, 5] {
      var message = rng.bytes(layout.overhead() + data_size)
      for at, wanted in format.pattern(data_size) {
        if wanted is some(value) { message[at] = u8(value) }
      }

      messages.push(device.signed(message))
    }

    samples = Samples.of(messages)
    expect format.allows(confirming_for(samples, device), size)
    expect format.allows(confirming_at_longest(samples, device), size)

    suggestion = separating_message(samples, [device, Recipe { layout, algorithm: other }]) else {
      // A length field may leave too little room.
      expect (format.header + format.trailer).any(field => field is :length(_))
      continue
    }

    expect suggestion.departure != :constants_changed and format.allows(suggestion.request, size)
  }
}
