import random
import ./cyclic { Crc, Generator }
import ./layout { ByteOrder, Layout }
import ./poly { Poly }
import ./recipe { Algorithm }
import ./running { Running }
import ./samples { Samples }
import ./search { solve_layout }
import ./sums { Adder, Carry, Finish, Word }

// Random and extreme messages of many lengths, and then every byte beside a 0 or a 255.
fn trial_bodies() -> List<List<u8>> {
  var bodies = List<List<u8>>(), rng = random.new(1)
  for size in [3, 0, 1, 2, 4, 5, 9, 40, 700] {
    bodies.extend([rng.bytes(size), List.filled(size, u8(0)), List.filled(size, u8(0xff))])
  }

  for byte in 0..256 {
    for other in [u8(0), 0xff] { bodies.extend([[other, u8(byte)], [u8(byte), other]]) }
  }

  bodies
}

const trials: List<List<u8>> = trial_bodies()

fn is_never_refuted(whole: Recipe, part: Recipe) -> Bool {
  trials.all(body => part.reproduces(whole.signed(concat([body, zeros(whole, 0)]))))
}

// Every way to put these parts together, whether or not a solver would.
fn sums_of(size: Int, tails: [Int], starts: [Int]) -> List<Recipe> {
  var algorithms = List<Algorithm>()
  for word in Word.all.filter(word => word.size <= min(size, 2)) {
    for carry in [Carry.dropped, Carry.remainder, Carry.added_back] {
      for start in starts {
        if carry is :dropped or word.size == size {
          adder = Adder { word, bits: 8 * size, carry }
          for finish in Finish.all { algorithms.push(:sum(Sum { adder, start, finish })) }
        }

        if size == 2 * word.size or (size == 4 and carry is :dropped) {
          adder = Adder { word, bits: 4 * size, carry }
          algorithms.push(:running(Running { adder, first_start: start }))
        }
      }
    }
  }

  algorithms.flat_map(algorithm => tails.flat_map(tail => {
    ByteOrder.all.first_items(size)
      .map(order => Recipe { layout: Layout { size, order, tail }, algorithm })
  }))
}

test "one sum implies another just if no message refutes it" {
  (long_size, short_size) = each((2, 1), (3, 2), (4, 1), (4, 2), (4, 3))
  var implied_count = 0
  for whole in sums_of(long_size, [0], [0, 1]) {
    for part in sums_of(short_size, [0, long_size - short_size], [0, 1]) {
      // A sum that also adds up the longer check's first bytes may hold for megabytes, until that
      // one wraps. These trials are too short to refute it, but it isn't implied.
      covers_the_same = part.layout.tail > 0
      expect implies(whole, part) == (covers_the_same and is_never_refuted(whole, part))
      implied_count += Int(implies(whole, part))
    }
  }

  expect implied_count > 0
}

test "Adler's first total is a plain sum only in short messages" {
  adder = Adder { word: :byte, bits: 16, carry: :adler }
  adler = Recipe { layout: Layout { size: 4 }, algorithm: :running(Running { adder }) }
  sum = Sum { adder: Adder { ..adder, carry: :dropped } }
  expect not implies(adler, Recipe { layout: Layout { size: 2, tail: 2 }, algorithm: :sum(sum) })
}

fn byte_crc(crc: Crc) -> Recipe { Recipe { layout: Layout { size: 1 }, algorithm: :crc(crc) } }

// A 16-bit CRC whose generator is a product of two of degree 8.
fn product_crc(factors: [u8; 2], init: u16, reflects: Bool) -> Recipe {
  product = Poly.of(0x101 | u64(factors[0])).times(Poly.of(0x101 | u64(factors[1])))
  generator = Generator { width: 16, poly: product.low_terms() & 0xffff }
  Recipe {
    layout: Layout { size: 2, order: if reflects { :low_first } else { :high_first } },
    algorithm: :crc(Crc { generator, init, reflects_in: reflects, reflects_out: reflects }),
  }
}

test "a CRC implies one for each factor, from just the starts that no message refutes" {
  reflects = each(false, true)
  factors: [u8; 2] = each([0x07, 0x1d], [0x31, 0x31], [0x01, 0x9b])
  whole = product_crc(factors, 0x1234, reflects)
  for poly in [factors[0], factors[1], 0x2f] {
    blank = Crc {
      generator: Generator { width: 8, poly },
      reflects_in: reflects,
      reflects_out: reflects,
    }

    is_factor = factors.has(poly)
    expect implies_apart_from_start(whole, byte_crc(blank)) == is_factor

    parts = List.filled_by(256, init => byte_crc(Crc { ..blank, init: u64(init) }))
    unrefuted = parts.filter(part => is_never_refuted(whole, part))
    expect unrefuted.is_empty() != is_factor and unrefuted.all(part => implies(whole, part))
    expect parts.first_items(8).all(part => implies(whole, part) == unrefuted.has(part))
  }
}

test "a CRC doesn't imply one that reads other bytes, or reads them in another order" {
  whole = product_crc([0x07, 0x1d], 0, false)
  crc = Crc { generator: Generator { width: 8, poly: 7 } }
  expect implies(whole, byte_crc(crc))
  expect not implies(whole, byte_crc(Crc { ..crc, reflects_in: true }))
  expect not implies(Recipe { ..whole, layout: Layout { size: 2, tail: 1 } }, byte_crc(crc))
  expect not implies(
    Recipe { ..whole, layout: Layout { size: 2, order: :low_first } },
    byte_crc(crc),
  )
  for layout in [
    Layout { size: 1, head: 1 },
    Layout { size: 1, tail: 1 },
    Layout { size: 1, tail: 2 },
  ] {
    expect not implies(whole, Recipe { layout, algorithm: :crc(crc) })
  }
}

// Hundreds of CRCs fit frames that repeat one byte, in every bit order, and many share factors.
fn linear_recipes_for(channels: Size) -> List<Recipe> {
  xor = Recipe { layout: Layout { size: 1 }, algorithm: :xor(0) }
  levels: List<u8> = [0x10, 0x40, 0x80, 0xff]
  samples = Samples.of(levels.map(level => xor.signed(List.filled(channels + 1, level))))
  var found = List<Recipe>()
  for size in 1..=8 {
    for tail in 0..=1 {
      for order in ByteOrder.all.first_items(size) {
        fits = solve_layout(samples, Layout { size, order, tail }).fits
        found.append(fits.map(fit => fit.recipe).filter(recipe => is_linear(recipe)))
      }
    }
  }

  found
}

test "one CRC implies another just if no long message refutes it, and then it has that factor" {
  recipes = linear_recipes_for(each(10, 11))
  var rng = random.new(1), implied_count = 0
  for whole in recipes {
    blank = zeros(whole, 40)
    messages = List.filled_by(32, _ => rng.bytes(blank.size))
    for part in recipes {
      if part.layout.size >= whole.layout.size or part.layout.overhead() > whole.layout.overhead() {
        continue
      }

      expected = mismatch(whole, part, blank)
      is_implied = messages.all(message => mismatch(whole, part, message) == expected)
      expect implies_apart_from_start(whole, part) == is_implied
      if is_implied { expect may_imply(kind_of(whole), kind_of(part)) }
      implied_count += Int(is_implied)
    }
  }

  expect implied_count > 100
}
