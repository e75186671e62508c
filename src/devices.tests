// Made-up devices and their captures, for tests.
import random
import ./cyclic { Crc, Generator, Width }
import ./framing { Framing }
import ./layout { Layout }
import ./recipe { Recipe }
import ./running { Running }
import ./samples { Samples }
import ./search { Scope, search }
import ./sums { Adder, Sum }

pub const xmodem = Recipe {
  layout: Layout { size: 2 },
  algorithm: :crc(Crc { generator: Generator { width: 16, poly: 0x1021 } }),
}

// It isn't well known, and its generator has two 8-bit factors.
pub const crc_16 = Recipe {
  layout: Layout { size: 2, head: 2 },
  algorithm: :crc(Crc {
    generator: Generator { width: 16, poly: 0x6f63 },
    init: 0x1234,
    xorout: 7,
  }),
}

pub const byte_xor = Recipe { layout: Layout { size: 1 }, algorithm: :xor(0) }

pub const internet = Recipe {
  layout: Layout { size: 2 },
  algorithm: :sum(Sum {
    adder: Adder { word: :high_16, bits: 16, carry: :added_back },
    finish: :inverted,
  }),
}

pub fn sum_of(adder: Adder, start: Int = 0) -> Recipe {
  Recipe { layout: Layout { size: adder.bits / 8 }, algorithm: :sum(Sum { adder, start }) }
}

pub fn running_sum(adder: Adder) -> Recipe {
  Recipe { layout: Layout { size: adder.bits / 4 }, algorithm: :running(Running { adder }) }
}

// Takes the polynomial from the top bits of a generated number.
pub fn drawn_generator(width: Width, bits: u64) -> Generator {
  Generator { width, poly: (bits >> (64 - width)) | 1 }
}

// Takes the polynomial, init and xorout from the top bits of the first three numbers.
pub fn drawn_crc(width: Width, bits: [u64], reflects_in: Bool, reflects_out: Bool) -> Crc {
  Crc {
    generator: drawn_generator(width, bits[0]),
    init: bits[1] >> (64 - width),
    reflects_in,
    reflects_out,
    xorout: bits[2] >> (64 - width),
  }
}

// Captures a message for each count of covered bytes. They're random, apart from the header.
pub fn capture(recipe: Recipe, sizes: [Size], seed: u64 = 1, header: [u8] = []) -> Samples {
  var rng = random.new(seed), messages = List<List<u8>>()
  for size in sizes {
    rest = rng.bytes(size + recipe.layout.overhead() - header.size)
    messages.push(recipe.signed(concat([header, rest])))
  }

  Samples.of(messages)
}

pub fn with_sync(samples: Samples, sync: [u8]) -> Samples {
  Samples.of(samples.messages, Framing { sync })
}

// The recipes that a report would list, with their alternatives. A `top` of none lists them all.
pub fn contenders(samples: Samples, scope: Scope = Scope {}, top: Size? = 10) -> List<Recipe> {
  fits = search(samples, scope).fits
  fits.first_items(top else fits.size).flat_map(fit => fit.recipes())
}
