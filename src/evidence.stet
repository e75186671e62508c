// Weighs a fit. With enough freedom a recipe can be bent to any few samples, so what counts is how
// many more bits it predicts than it takes to write down. Those are its spare bits.
import ./catalog
import ./cyclic { Crc }
import ./layout { Layout, Observation }
import ./recipe { Algorithm, Recipe }
import ./sums { Adder }

// A fit with fewer spare bits than this could be luck.
pub const convincing_bits = 16

// Samples that differ only where the layout doesn't look count once, and so does a bit of the check
// that never changes. A byte that's always 0 is as likely to be padding, so it doesn't count.
pub fn predicted_bits(seen: [Observation]) -> Int {
  var different = Set<List<u8>>(), changing = u64(0), used = u64(0)
  for one in seen {
    different.add(copy one.covered)
    changing |= one.check ^ seen[0].check
    used |= one.check
  }

  8 * used.le_bytes().count(byte => byte != 0) + changing.count_ones() * (different.size - 1)
}

// Roughly how many bits it takes to pick this recipe out, if common choices get short codes.
pub fn description_bits(recipe: Recipe) -> Int {
  layout_bits(recipe.layout) + algorithm_bits(recipe.algorithm)
}

fn layout_bits(layout: Layout) -> Int {
  3 + 2 * u64(layout.head).bit_width() + 3 * u64(layout.tail).bit_width()
}

fn algorithm_bits(algorithm: Algorithm) -> Int {
  match algorithm {
    :xor(start) => 2 + start_bits(start, 8)
    :sum(sum) => 2
      + adder_bits(sum.adder)
      + Int(sum.finish is not :plain)
      + start_bits(sum.start, sum.adder.bits)
    :running(running) => {
      starts = [running.first_start, running.second_start]
      4 + adder_bits(running.adder) + starts.sum(start => start_bits(start, running.adder.bits))
    }
    :crc(crc) => 4 + generator_bits(crc) + catalog.start_bits(crc)
  }
}

// A plain remainder is usual for single bytes, and an end-around carry for words.
fn adder_bits(adder: Adder) -> Int {
  is_word = adder.word is not :byte
  2 * Int(is_word) + match adder.carry {
    :dropped | :adler => 0
    :remainder => 1 + Int(is_word)
    :added_back => 2 - Int(is_word)
  }
}

fn start_bits(start: Int, bits: Int) -> Int {
  if start == 0 { 0 } else if start == 1 or start == (1 << bits) - 1 { 3 } else { bits + 1 }
}

fn generator_bits(crc: Crc) -> Int {
  width = crc.generator.width
  poly_bits = if catalog.crcs_with(crc.generator).is_empty() { width } else { 3 }
  poly_bits + 3 * Int(width % 8 != 0) + 4 * Int(crc.reflects_in != crc.reflects_out)
}

test "only what changes between different messages is more evidence" {
  a = Observation { covered: "a", check: 0x0010 }
  b = Observation { covered: "b", check: 0x0013 }
  expect predicted_bits([a]) == 8 and predicted_bits([a, a]) == 8
  expect predicted_bits([a, b]) == 10
}
