import random
import ../cyclic { Crc, Generator }
import ../devices {
  byte_xor, capture, contenders, crc_16, internet, running_sum, sum_of, with_sync,
}
import ../framing { Framing }
import ../layout { Layout }
import ../running { Running }
import ../search { Scope, search }
import ../sums { Adder, Carry, Finish, Sum, Word }
import ./confirming { confirming_for }

fn suggestion_for(samples: Samples) -> Suggestion {
  separating_message(samples, contenders(samples)) else panic("nothing was suggested")
}

test "samples of one length call for one that's a byte longer, with the same header" {
  suggestion = suggestion_for(capture(crc_16, [6, 6, 6, 6, 6], header: [0xaa, 0x55]))
  expect suggestion.departure == :similar and suggestion.request.message.size == 11
  expect suggestion.request.message.starts_with([0xaa, 0x55])
}

test "a header is only changed when nothing else would help" {
  enough = capture(crc_16, [4, 4, 5, 6, 6, 9, 9, 9], header: [0xaa, 0x55])
  expect contenders(enough).map(recipe => recipe.layout.head) == [0, 1, 2]
  expect suggestion_for(enough).departure == :constants_changed
}

test "a check isn't separated from a shorter one that it implies" {
  // This generator has two 8-bit factors, and six samples only set one of their CRCs aside.
  samples = capture(crc_16, [4, 4, 5, 6, 6, 9])
  recipes = contenders(samples)
  expect recipes.map(recipe => recipe.layout.size) == [2, 1]
  expect search(samples, Scope {}).implied_count == 1
  expect separating_message(samples, recipes) is none
}

test "Adler's modulus takes a long message to show" {
  adler = running_sum(Adder { word: :byte, bits: 16, carry: :adler })
  expect suggestion_for(capture(adler, [4, 4, 5, 6, 6, 9])).departure == :longer
}

test "following the suggestions leads to the device's own recipe" {
  fletcher = running_sum(Adder { word: :byte, bits: 8, carry: :remainder })
  device = each(crc_16, internet, fletcher)
  var samples = capture(device, [8, 8, 8, 8], header: [0xaa, 0x55])
  for _ in 0..6 {
    suggestion = separating_message(samples, contenders(samples)) else break
    samples = Samples.of(samples.messages + [device.signed(suggestion.request.message)])
  }

  expect contenders(samples) == [device]
}

test "no capture that matches the request fits both of two short checks, beside a longer one" {
  // The XOR of 16-bit words implies that of bytes, so only the two short checks can be separated.
  xor = Recipe { layout: Layout { size: 1 }, algorithm: :xor(0) }
  adder = Adder { word: :byte, bits: 8, carry: :dropped }
  sum = Recipe { layout: Layout { size: 1 }, algorithm: :sum(Sum { adder }) }
  generator = Generator { width: 16, poly: 1 }
  word_xor = Recipe { layout: Layout { size: 2 }, algorithm: :crc(Crc { generator }) }
  samples = Samples.parse("0102 0102\n0408 0408")
  request = separating_message(samples, [xor, sum, word_xor])?.request else panic("there's one")
  expect request.open_size == 1
  for byte in 0..256 {
    sent = concat([request.given(), [u8(byte)]])
    expect not (xor.reproduces(sent) and sum.reproduces(sent))
  }
}

fn text_capture(device: Recipe, lines: [Str]) -> Samples {
  blank = List.filled(device.layout.size, u8(0))
  Samples.of(lines.map(line => device.signed(concat([line, blank]))), Framing { is_text: true })
}

fn is_printable(bytes: [u8]) -> Bool { bytes.all(byte => byte is ' '..='~') }

test "as text, a request keeps a fixed control byte, and invents only printable ones" {
  samples =
    text_capture(crc_16, ["\u{2}A\u{1}on", "\u{2}Aoff", "\u{2}Aset", "\u{2}Aget", "\u{2}A123"])
  for request in [suggestion_for(samples).request, confirming_for(samples, crc_16)] {
    expect request.given().starts_with("\u{2}A") and is_printable(request.given()[1..])
  }
}

test "as text, a printable message is found for the rare total that two carries differ on" {
  remainder = each(
    Adder { word: :byte, bits: 8, carry: :remainder },
    Adder { word: :high_16, bits: 16, carry: :remainder },
    Adder { word: :low_32, bits: 32, carry: :remainder },
  )

  recipes = [running_sum(remainder), running_sum(Adder { ..remainder, carry: :added_back })]
  samples = text_capture(recipes[0], ["one", "three", "seven"])
  request = separating_message(samples, recipes)?.request else panic("there's one")
  expect is_printable(request.given())
}

test "as text, a message is made long enough to overflow a sum" {
  wide = Adder { word: :byte, bits: 16, carry: :dropped }
  long = sum_of(Adder { ..wide, bits: 24 })
  recipes = [long, Recipe { ..sum_of(wide), layout: long.layout }]
  request = separating_message(text_capture(long, ["on", "off"]), recipes)?.request
    else panic("there's one")
  expect is_printable(request.given())

  // This first byte counts the length, and can't go past ~.
  counted = text_capture(long, ["2on", "3off"])
  expect tried(FrameFormat.of(counted, recipes), recipes, :longer, :printable)
    .all(message => message[0] <= '~')

  // Nor can one that follows the data.
  format = FrameFormat.of(text_capture(long, ["on2", "off3"]), recipes)
  trailing = tried(format, recipes, :longer, :printable)
  expect trailing.all(message => message[message.size - 4] == '0' + message.size - 4 <= '~')
}

test "as text, other bytes are invented when only they separate the recipes" {
  // Only zeros, or no data at all, show where these sums start.
  adder = Adder { word: :byte, bits: 8, carry: :added_back }
  layout = Layout { size: 1, head: 1 }
  recipes = [0, 255].map(start => Recipe { ..sum_of(adder, start), layout })

  // The first byte counts all but one of the data's bytes, so there has to be one.
  samples = text_capture(recipes[0], ["\0a", "\u{1}bc", "\u{2}def"])
  expect separating_message(samples, recipes)?.request.given() == [0, 0]
}

test "a request may change a fixed byte after the sync bytes, but never one of them" {
  samples = capture(crc_16, [4, 4, 5, 6, 6, 9, 9, 9], header: [0xaa, 0x55])
  recipes = contenders(samples)
  suggestion = separating_message(with_sync(samples, [0xaa]), recipes) else panic("there's one")
  expect suggestion.departure == :constants_changed
  expect suggestion.request.given()[0] == 0xaa and suggestion.request.given()[1] != 0x55
  expect separating_message(with_sync(samples, [0xaa, 0x55]), recipes) is none
}

test "a message with no covered bytes is only asked for if it has all the sync bytes" {
  // Only such a message shows where the second total starts.
  adder = Adder { word: :byte, bits: 8, carry: :added_back }
  recipes = [0, 255].map(second_start => Recipe {
    layout: Layout { size: 2, head: 1 },
    algorithm: :running(Running { adder, first_start: 255, second_start }),
  })

  samples = capture(recipes[0], [4, 5, 6], header: [0xaa, 0x55])
  expect separating_message(with_sync(samples, [0xaa]), recipes)?.request.given() == [0xaa]
  expect separating_message(with_sync(samples, [0xaa, 0x55]), recipes) is none
}

// The checks of frames with two bytes of data, whose last word takes every value.
fn checks_by_last_word(recipe: Recipe) -> List<u64> {
  List.filled_by(1 << (8 * recipe.layout.size), word => {
    recipe.algorithm.check([0xaa, 2, u8(word >> 8), u8.wrap(word)])
  })
}

// Either may be listed without the others, because of --sync or --top.
test "any two sums with a carry that an ordinary frame separates get a request that keeps its form" {
  word = each(Word.byte, Word.high_16)
  adder = Adder { word, bits: 8 * word.size, carry: each(Carry.remainder, Carry.added_back) }
  sum = Sum { adder, start: each(0, 77), finish: each(Finish.all) }
  device = Recipe { layout: Layout { size: word.size }, algorithm: :sum(sum) }

  // The second byte counts the data, and the shortest frame may have none.
  counts: List<u8> = [each(0, 2), 3, 4, 4, 5, 6, 7]
  var rng = random.new(1)
  samples = Samples.of(counts.map(count => {
    device.signed(concat([[0xaa, count], rng.bytes(count + word.size)]))
  }))

  scope = Scope { size: word.size, max_head: 0, max_tail: 0 }
  recipes = search(samples, scope).fits.map(fit => fit.recipe)
  checks = recipes.map(recipe => checks_by_last_word(recipe))
  expect recipes.size > 1
  for i, a in recipes {
    for j, b in recipes {
      if checks[i] == checks[j] { continue }
      expect separating_message(samples, [a, b])?.departure.frees_constants == false
    }
  }
}
