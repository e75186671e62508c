import random
import ./cyclic { Crc, Generator, Width }
import ./devices { capture, drawn_crc, sum_of, xmodem }
import ./layout { ByteOrder, Layout }
import ./recipe { Recipe }
import ./search { search }
import ./sums { Adder, Finish, Sum }

const xmodem_after_header = Recipe { ..xmodem, layout: Layout { size: 2, head: 2 } }

fn doubts_about(samples: Samples, scope: Scope = Scope {}) -> List<Doubt> {
  doubts(samples, scope, search(samples, scope), 10)
}

test "varied samples leave no doubt" {
  expect doubts_about(capture(xmodem_after_header, [4, 4, 5, 6, 6, 9])) == []
}

test "however many samples there are, one length leaves a CRC's start open" {
  expect doubts_about(capture(xmodem_after_header, List.filled(50, 6)))
    == [:one_length, :open_crc_start]
}

test "samples of one length don't settle a sum" {
  recipe = sum_of(Adder { word: :byte, bits: 8, carry: :dropped })
  expect doubts_about(capture(recipe, List.filled(50, 6))) == [:one_length]
}

test "a header that never changes may or may not be covered" {
  samples = capture(xmodem_after_header, [4, 4, 5, 6, 6, 9], header: [0xaa, 0x55])
  expect doubts_about(samples) == [:several_fit, :constant_bytes]
}

test "a sum with an end-around carry has an alternative start" {
  recipe = sum_of(Adder { word: :byte, bits: 8, carry: :added_back })
  expect doubts_about(capture(recipe, [4, 4, 5, 6, 6, 9])) == [:several_fit, :open_sum_start]
}

test "two samples leave nearly everything open" {
  expect doubts_about(capture(xmodem_after_header, [4, 5]))[..3]
    == [:several_fit, :incomplete_search, :could_be_luck]
}

test "a customary start needs two lengths, and any other start needs three" {
  crc = Crc { generator: Generator { width: 16, poly: 0x1021 }, init: 0x1234 }
  unusual = Recipe { ..xmodem_after_header, algorithm: :crc(crc) }
  expect doubts_about(capture(xmodem_after_header, [6, 6, 6, 6, 6, 7])) == []
  expect doubts_about(capture(unusual, [6, 6, 6, 6, 6, 7])) == [:untested_crc_start]
  expect doubts_about(capture(unusual, [6, 6, 6, 6, 6, 7, 7, 7])) == [:untested_crc_start]
  expect doubts_about(capture(unusual, [6, 6, 6, 6, 6, 7, each(5, 9)])) == []
}

test "three lengths aren't enough if two of them differ by the generator's period" {
  // x^127 is 1 modulo this generator.
  crc = Crc { generator: Generator { width: 8, poly: 7 }, init: 0x12, xorout: 0x34 }
  device = Recipe { layout: Layout { size: 1 }, algorithm: :crc(crc) }
  sizes: List<Size> = [6, 6, 6, 6, 6, 6, 7, 7]
  expect doubts_about(capture(device, sizes + [133, 133])) == [:untested_crc_start]
  expect doubts_about(capture(device, sizes + [132, 132])) == []
}

type WideSize = Int where 3 <= it <= 8
type BodySize = Int where 1 <= it <= 12

// Shorter checks are left out, since a stray message would now and then fit one by pure chance.
fn wide_crc(size: WideSize, bits: [u64; 4], reflects: Bool) -> Recipe {
  Recipe { layout: Layout { size }, algorithm: :crc(drawn_crc(8 * size, bits, reflects, reflects)) }
}

fn is_right_or_doubted(device: Recipe, samples: Samples) -> Bool {
  scope = Scope { size: device.layout.size, max_head: 0, max_tail: 0 }
  findings = search(samples, scope)
  fresh = capture(device, [1, 2, 3, 30])
  is_doubted = not doubts(samples, scope, findings, 10).is_empty()
  is_doubted or findings.fits.all(fit => fit.holds_for(fresh))
}

test "one stray message never gets a wrong CRC settled" (
  size: WideSize,
  bits: [u64; 4],
  reflects: Bool,
  body_size: BodySize,
  other_size: BodySize?,
  stray_size: BodySize,
) {
  device = wide_crc(size, bits, reflects)
  sent = capture(device, List.filled(8, body_size) + [other_size else body_size], bits[3])
  var rng = random.new(~bits[3])
  expect is_right_or_doubted(device, Samples.of(sent.messages + [rng.bytes(stray_size + size)]))
}

type Copies = Int where 1 <= it <= 4

// A stray line does this to the checks of its length, and so does a length byte that's taken to be
// covered. The samples of that length still agree with each other.
test "whatever throws off the samples of one length, a wrong CRC isn't settled" (
  size: WideSize,
  bits: [u64; 4],
  reflects: Bool,
  body_size: BodySize,
  other_size: BodySize?,
  wrong_size: BodySize,
  wrong_count: Copies,
) {
  device = wide_crc(size, bits, reflects)
  var sizes: List<Size> = [other_size else body_size]
  sizes.grow_by(8, body_size)
  sizes.grow_by(wrong_count, wrong_size)
  sent = capture(device, sizes, bits[3])
  var rng = random.new(~bits[3]), messages = copy sent.messages
  error = rng.bytes(size)
  for edit message in messages {
    if message.size != wrong_size + size { continue }
    for at, byte in error { message[wrong_size + at] ^= byte }
  }

  expect is_right_or_doubted(device, Samples.of(messages))
}

test "frames that end in a terminator are never settled" (
  width: Width,
  bits: [u64; 4],
  reflects: Bool,
  terminator: (u8?, u8),
) {
  crc = drawn_crc(width, bits, reflects, reflects)
  order = if reflects { ByteOrder.low_first } else { ByteOrder.high_first }
  device = Recipe { layout: Layout { size: width.ceil_div(8), order }, algorithm: :crc(crc) }
  var ending: List<u8> = [terminator.1]
  if terminator.0 is some(byte) { ending.push(byte) }

  // Only its own size is searched, since x^63 + 1 has thousands of shorter checks to set aside.
  expect not is_settled_with_ending(device, ending, bits[3], device.layout.size)
}

test "a terminator isn't settled as the high byte of a sum" {
  sum = Sum { adder: Adder { word: :byte, bits: 16, carry: :dropped } }
  device = Recipe { layout: Layout { size: 2, order: :low_first }, algorithm: :sum(sum) }
  expect is_settled_with_ending(device, [], 1)
  expect not is_settled_with_ending(device, each("\r", "\r\n", "~"), 1)
}

test "unless its size is given, no sum is settled with 00 or FF after it" {
  size = each(1..=4)
  adder = Adder { word: :byte, bits: 8 * size, carry: :dropped }
  sum = Sum { adder, finish: each(Finish.all) }
  device = Recipe { layout: Layout { size, order: each(ByteOrder.all) }, algorithm: :sum(sum) }
  expect not is_settled_with_ending(device, List.filled(each(1, 2), each(u8(0), 0xff)), 1)
}

test "--size settles a wide sum whose top byte is never reached, and the doubt names that size" {
  size = each(3, 4)
  adder = Adder { word: :byte, bits: 8 * size, carry: :dropped }
  sum = Sum { adder, finish: each(Finish.all) }
  device = Recipe { layout: Layout { size, order: :low_first }, algorithm: :sum(sum) }
  samples = capture(device, List.filled_by(24, at => 6 + at % 4))
  expect doubts_about(samples).has(:possible_terminator(size))
  expect doubts_about(samples, Scope { size }) == []
}

test "--size is no answer to a fixed last byte that isn't a sum's unreached top" {
  sum = Sum { adder: Adder { word: :byte, bits: 16, carry: :dropped } }
  sum_16 = Recipe { layout: Layout { size: 2, order: :low_first }, algorithm: :sum(sum) }
  (device, ending, size) = each((sum_16, u8('\r'), 3), (xmodem_after_header, u8(0), 2))
  sent = capture(device, List.filled_by(24, at => 6 + at % 4))
  samples = Samples.of(sent.messages.map(message => message + [ending]))
  expect doubts_about(samples, each(Scope {}, Scope { size })).has(:possible_terminator(none))
}

fn is_settled_with_ending(
  device: Recipe,
  ending: [u8],
  seed: u64,
  size: CheckSize? = none,
) -> Bool {
  sent = capture(device, List.filled_by(24, at => 6 + at % 4), seed)
  samples = Samples.of(sent.messages.map(message => concat([message, ending])))
  scope = Scope { size, max_head: 0, max_tail: 0 }
  findings = search(samples, scope)
  not findings.fits.is_empty() and doubts(samples, scope, findings, 10).is_empty()
}
