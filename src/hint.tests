import codec
import random
import ./devices { capture, xmodem }
import ./layout { CheckSize, Layout }
import ./recipe { Recipe }
import ./report { report }
import ./sums { Adder, Sum }

fn hint_for(input: Str, scope: Scope = Scope {}, given: Framing = Framing {}) -> Framing? {
  samples = Samples.parse(input, given)
  framing_to_try(input, samples, scope, search(samples, scope))
}

fn sent_with(
  framing: Framing,
  device: Recipe = xmodem,
  sizes: [Size] = [4, 4, 5, 6, 6, 9, 9, 9],
) -> Text {
  capture(device, sizes).messages
    .map(message => {
      at = message.size - device.layout.size
      codec.hex(concat([message[..at], framing.sent_check(message[at..]), framing.end]))
    })
    .join("\n")
}

test "the device's own terminator and digits are found, alone or together" {
  framing = Framing { end: each("", "\r", "\r\n", "*~\r\n"), digits: each(none, some(4)) }
  expect hint_for(sent_with(framing)) == if framing.is_bare() { none } else { framing }
}

test "a terminator of five bytes isn't tried" {
  hint = hint_for(sent_with(Framing { end: "<eof>", digits: 4 }))
  expect hint is none
}

test "nothing is tried once --end or --digits is given" {
  input = sent_with(Framing { end: "\r\n", digits: 4 })
  expect hint_for(input, given: Framing { end: "\n" }) is none
}

test "only digits that agree with --size are tried" {
  framing = Framing { digits: 4 }
  expect hint_for(sent_with(framing), Scope { size: 2 }) == framing
  expect hint_for(sent_with(framing), Scope { size: 4 }) is none
}

test "digits aren't tried if the checks' cases differ" {
  lower = sent_with(Framing { digits: 4, letter_case: :lower })
  expect hint_for(lower) == Framing { digits: 4 }
  expect hint_for(lower + "\n" + sent_with(Framing { digits: 4 })) is none
}

test "a recipe that could be luck isn't worth a try" {
  expect hint_for("0102 03 0d\n1020 30 0d") is none
}

// Tries every framing, and picks the one with the most bits to spare, then the shortest terminator,
// then the fewest digits.
fn plain_hint(input: Str, scope: Scope) -> Framing? {
  samples = Samples.parse(input)
  own = search(samples, scope)
  if report(samples, scope, own, 10).contains("\nSettled") { return none }

  var counted = List<(Int, Framing)>()
  for digits in [0, 2, 4, 6, 8, 10, 12, 14, 16] {
    for end_size in 0..=4 {
      if digits + end_size == 0 { continue }
      end = samples.longest().last_items(end_size)
      framing = Framing { end, digits: DigitCount.of(digits) }
      reread = Samples.parse(input, framing) catch _ { continue }
      fits = search(reread, Scope { ..scope, size: CheckSize.of(digits / 2) }).fits
      bits = fits.first()?.spare_bits else continue
      if bits >= 16 and own.fits.all(fit => bits >= fit.spare_bits) {
        counted.push((bits, framing))
      }
    }
  }

  counted.min_by(((bits, framing)) => (-bits, framing.end.size, framing.digits else 0))?.1
}

test "the framing that's named is the one that a plain search ranks first" {
  var rng = random.new(u64(each(0..60)))
  adder = Adder { word: :byte, bits: 8 * (1 + rng.below(2)), carry: :dropped }
  sum = Recipe {
    layout: Layout { size: adder.bits / 8, order: :low_first },
    algorithm: :sum(Sum { adder }),
  }

  // Zeros and digits in a terminator can be read as part of the check, which makes for ties.
  device = if rng.below(3) == 0 { xmodem } else { sum }
  framing = Framing {
    end: rng.bytes(rng.below(4)).map(byte => "\000\r"[byte % 4]),
    digits: DigitCount.of(2 * device.layout.size * rng.below(2)),
  }

  input = sent_with(framing, device, List.filled_by(3 + rng.below(6), at => 2 + at % 3))
  scope = Scope { max_head: 1, max_tail: 1 }
  expect hint_for(input, scope) == plain_hint(input, scope)
}

test "a framing isn't named if it would take the sync bytes for digits" {
  // The shortest frame is 0000: no data, and its check.
  input = sent_with(Framing { digits: 4 }, xmodem, [0])
    + "\n"
    + ["0a", "0bc", "0de", "0fgh", "0ijk", "0lmno"]
      .map(data => codec.hex(data + xmodem.algorithm.check(data).hex(4).upper_ascii()))
      .join("\n")
  expect hint_for(input) == Framing { digits: 4 }
  expect hint_for(input, given: Framing { sync: "0" }) is none
}
