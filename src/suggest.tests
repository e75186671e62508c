import ./cyclic { Crc, Generator }
import ./devices { capture }
import ./layout { Layout }
import ./running { Running }
import ./search { Scope, search }
import ./sums { Sum }

const crc_16 = Recipe {
  layout: Layout { size: 2, head: 2 },
  algorithm: :crc(Crc {
    generator: Generator { width: 16, poly: 0x6f63 },
    init: 0x1234,
    xorout: 7,
  }),
}

const internet = Recipe {
  layout: Layout { size: 2 },
  algorithm: :sum(Sum {
    adder: Adder { word: :high_16, bits: 16, carry: :added_back },
    finish: :inverted,
  }),
}

fn running_sum(adder: Adder) -> Recipe {
  Recipe { layout: Layout { size: adder.bits / 4 }, algorithm: :running(Running { adder }) }
}

fn contenders(samples: Samples) -> List<Recipe> {
  search(samples, Scope {}).fits.first_items(10).flat_map(fit => {
    var recipes: List<Recipe> = [fit.recipe]
    if fit.rival is some(rival) { recipes.push(rival) }
    recipes
  })
}

fn suggestion_for(samples: Samples) -> Suggestion {
  separating_message(samples, contenders(samples)) else panic("nothing was suggested")
}

test "samples of one length call for one that's a byte longer, with the same header" {
  suggestion = suggestion_for(capture(crc_16, [6, 6, 6, 6, 6], header: [0xaa, 0x55]))
  expect suggestion.departure == :similar and suggestion.request.message.size == 11
  expect suggestion.request.message.starts_with([0xaa, 0x55])
}

test "a header is only changed when nothing else would help" {
  enough = capture(crc_16, [4, 4, 5, 6, 6, 9, 9, 9], header: [0xaa, 0x55])
  expect contenders(enough).map(recipe => recipe.layout.head) == [0, 1, 2]
  expect suggestion_for(enough).departure == :constants_changed
}

test "a check isn't separated from a shorter one that it implies" {
  // This generator has two 8-bit factors, and six samples only set one of their CRCs aside.
  samples = capture(crc_16, [4, 4, 5, 6, 6, 9])
  recipes = contenders(samples)
  expect recipes.map(recipe => recipe.layout.size) == [2, 1]
  expect search(samples, Scope {}).fragment_count == 1
  expect separating_message(samples, recipes) is none
}

test "a length field is kept right" {
  samples = Samples.parse("7e 02 1122 03 00\n7e 03 445566 03 00")
  expect template(samples, 1, 2, false).filled([9; 8]) == [0x7e, 4, 9, 9, 9, 9, 3, 0]
}

test "Adler's modulus takes a long message to show" {
  adler = running_sum(Adder { word: :byte, bits: 16, carry: :adler })
  expect suggestion_for(capture(adler, [4, 4, 5, 6, 6, 9])).departure == :longer
}

test "one recipe has nothing to be separated from, but can be confirmed" {
  samples = capture(crc_16, [6, 6, 6])
  expect separating_message(samples, [crc_16]) is none
  expect confirming_message(samples, [crc_16]).message.size == 11
}

test "following the suggestions leads to the device's own recipe" {
  fletcher = running_sum(Adder { word: :byte, bits: 8, carry: :remainder })
  device = each(crc_16, internet, fletcher)
  var samples = capture(device, [8, 8, 8, 8], header: [0xaa, 0x55])
  for _ in 0..6 {
    suggestion = separating_message(samples, contenders(samples)) else break
    samples = Samples.of(samples.messages + [device.signed(suggestion.request.message)])
  }

  expect contenders(samples) == [device]
}

test "no capture that matches the request fits both of two short checks, beside a longer one" {
  // The XOR of 16-bit words implies that of bytes, so only the two short checks can be separated.
  xor = Recipe { layout: Layout { size: 1 }, algorithm: :xor(0) }
  adder = Adder { word: :byte, bits: 8, carry: :dropped }
  sum = Recipe { layout: Layout { size: 1 }, algorithm: :sum(Sum { adder }) }
  generator = Generator { width: 16, poly: 1 }
  word_xor = Recipe { layout: Layout { size: 2 }, algorithm: :crc(Crc { generator }) }
  samples = Samples.parse("0102 0102\n0408 0408")
  request = separating_message(samples, [xor, sum, word_xor])?.request else panic("there's one")
  expect request.open_size == 1
  for byte in 0..256 {
    sent = concat([request.given(), [u8(byte)]])
    expect not (xor.reproduces(sent) and sum.reproduces(sent))
  }
}
