import ./cyclic { Crc, Generator, Width }
import ./devices { capture, drawn_crc, with_sync }
import ./fit { reproduces_all }
import ./layout { ByteOrder }
import ./sums { Adder, Sum }

const byte_sum = Algorithm.sum(Sum { adder: Adder { word: :byte, bits: 8, carry: :dropped } })

fn recipes(samples: Samples, scope: Scope = Scope {}) -> List<Recipe> {
  search(samples, scope).fits.map(fit => fit.recipe)
}

test "the covered bytes are found" {
  layout = Layout { size: 1, head: each(0, 1, 8), tail: each(0..=2) }
  recipe = Recipe { layout, algorithm: each(byte_sum, Algorithm.xor(0x5a)) }
  expect recipes(capture(recipe, [3, 4, 4, 5, 6, 7, 7, 9])) == [recipe]
}

test "the scope says how far to look" {
  recipe = Recipe { layout: Layout { size: 1, head: 9, tail: 3 }, algorithm: byte_sum }
  samples = capture(recipe, [3, 4, 4, 5, 6, 7, 7, 9])
  expect recipes(samples).is_empty()
  expect recipes(samples, Scope { max_head: 1 << 56, max_tail: 3 }) == [recipe]
  expect recipes(samples, Scope { size: 2, max_head: 9, max_tail: 3 }).is_empty()
}

test "a sample may cover nothing, but not every sample" {
  recipe = Recipe { layout: Layout { size: 1 }, algorithm: byte_sum }
  expect recipes(capture(recipe, [0, 4, 4, 5, 6, 7, 7, 9])) == [recipe]
  expect recipes(capture(recipe, [0])).is_empty()
}

test "no solver proposes a recipe that doesn't fit" (first: List<u8>, others: List<List<u8>>) {
  samples = Samples.of([first] + others)
  expect search(samples, Scope { max_head: 1, max_tail: 1 }).fits.all(fit => fit.holds_for(samples))
}

type Skipped = Int where 0 <= it <= 2

test "any CRC is found, whatever its parameters and layout" (
  width: Width,
  bits: [u64; 4],
  reflects: (Bool, Bool),
  order: ByteOrder,
  skipped: (Skipped, Skipped),
) {
  crc = drawn_crc(width, bits, reflects.0, reflects.1)
  layout = Layout { size: width.ceil_div(8), order, head: skipped.0, tail: skipped.1 }
  device = Recipe { layout, algorithm: :crc(crc) }
  samples = capture(device, [9, 9, 9, 10, 12, 12, 15, 20], bits[3])
  fresh = capture(device, [1, 2, 3, 11, 30, 41], ~bits[3])

  // It may be written another way, so judge it by messages that the search didn't see.
  expect recipes(samples, Scope { size: layout.size, max_head: 2 })
    .any(recipe => reproduces_all(recipe, fresh))
}

test "with too few samples, well-known generators are tried and the search is incomplete" {
  crc = Crc { generator: Generator { width: 16, poly: 0x1021 } }
  recipe = Recipe { layout: Layout { size: 2 }, algorithm: :crc(crc) }
  findings = search(capture(recipe, [4, 7]), Scope { size: 2 })
  expect not findings.is_complete and findings.fits.any(fit => fit.recipe == recipe)
  expect search(capture(recipe, [4, 7, 8]), Scope { size: 2 }).is_complete
}

test "a customary recipe ranks above those that few samples fit by luck" {
  crc = Crc { generator: Generator { width: 16, poly: 0x1021 }, init: 0xffff }
  recipe = Recipe { layout: Layout { size: 2, head: 1 }, algorithm: :crc(crc) }
  fits = search(capture(recipe, [9, 9, 12]), Scope {}).fits
  expect fits.size > 100 and fits[0].recipe == recipe
  expect not fits[0].could_be_luck() and fits[1..].all(fit => fit.could_be_luck())
}

const wide_sum = Recipe {
  layout: Layout { size: 2 },
  algorithm: :sum(Sum { adder: Adder { word: :byte, bits: 16, carry: :dropped } }),
}

test "the low byte of a longer sum is set aside, unless that size is asked for" {
  samples = capture(wide_sum, [3, 4, 4, 5, 6, 7, 7, 9])
  findings = search(samples, Scope {})
  expect findings.fits.map(fit => fit.recipe) == [wide_sum] and findings.implied_count == 1
  expect recipes(samples, Scope { size: 1 })
    == [Recipe { layout: Layout { size: 1, tail: 1 }, algorithm: byte_sum }]
}

test "a short sum isn't set aside for a long one that only predicts padding" {
  samples = Samples.parse(
    "0102 000000 03\n0731 000000 38\n2a4511 000000 80\n9c0b0f 000000 b6\n4d 000000 4d"
  )
  findings = search(samples, Scope {})
  expect findings.fits[0].recipe == Recipe { layout: Layout { size: 1 }, algorithm: byte_sum }
  expect findings.fits.any(fit => fit.recipe == wide_sum) and findings.implied_count == 0
}

test "a shorter check is listed if a longer one only nearly implies it" {
  // These are Fletcher-16's. Its last byte is a sum modulo 255, and that's a sum with an end-around
  // carry too until it comes to 0.
  text = "b165220239\n4a58b79133eb\ndf6af1d87b15\n303e61cdc36d61\nd1c427104c41695b\na1ae6b960052"
  nearly = Recipe {
    layout: Layout { size: 1, tail: 1 },
    algorithm: :sum(Sum { adder: Adder { word: :byte, bits: 8, carry: :added_back } }),
  }

  findings = search(Samples.parse(text), Scope {})
  expect findings.fits.size == 2 and findings.fits[1].recipe == nearly
  expect findings.implied_count == 1
  expect recipes(Samples.parse(text + "\n01fe0100")) == [findings.fits[0].recipe]
}

test "a CRC's factors are set aside even while one length leaves its start open" {
  crc = Crc { generator: Generator { width: 16, poly: 0x6f63 }, init: 0x1234, xorout: 7 }
  samples = capture(Recipe { layout: Layout { size: 2 }, algorithm: :crc(crc) }, List.filled(12, 6))
  findings = search(samples, Scope {})
  expect findings.fits.size == 1 and findings.fits[0].alternative is not none
  expect findings.implied_count == 2
}

test "a CRC that only XORs words is found in every bit order, though some are left out as repeats" {
  width = each(3..=64)
  generator = Generator { width, poly: 1 }
  init = 0x9e37_79b9_7f4a_7c15 & generator.ones()
  crc = Crc { generator, init, reflects_in: each(false, true), reflects_out: each(false, true) }
  layout = Layout { size: width.ceil_div(8), order: each(ByteOrder.all) }
  device = Recipe { layout, algorithm: :crc(crc) }
  samples = capture(device, [9, 9, 9, 10, 12, 12, 15, 20])
  fresh = capture(device, [0, 1, 2, 3, 11, 30, 41], 2)
  expect recipes(samples, Scope { size: layout.size, max_head: 0, max_tail: 0 })
    .any(recipe => reproduces_all(recipe, fresh))
}

test "a fit doesn't hold if its recipe or its alternative misses one sample" {
  samples = Samples.parse("0102 03\n0304 07")
  (layout, spare_bits) = (Layout { size: 1 }, 0)
  (right, wrong) = (Recipe { layout, algorithm: byte_sum }, Recipe { layout, algorithm: :xor(0) })
  expect Fit { recipe: wrong, alternative: none, spare_bits }.holds_for(samples)

  more = Samples.of(samples.messages + [[1, 1, 2]])
  expect Fit { recipe: right, alternative: none, spare_bits }.holds_for(more)
  expect not Fit { recipe: wrong, alternative: none, spare_bits }.holds_for(more)
  expect not Fit { recipe: right, alternative: wrong, spare_bits }.holds_for(more)
}

test "every line of a long capture counts, however many before it are alike" {
  recipe = Recipe { layout: Layout { size: 1, head: 1, tail: 1 }, algorithm: byte_sum }
  repeats = List.filled_by(100, at => recipe.signed([u8.wrap(at), 5, 6, u8.wrap(7 * at), 0]))
  is_right = each(true, false)
  samples = Samples.of(repeats + [[9, 1, 2, 3, 9, if is_right { 6 } else { 7 }]])
  fits = search(samples, Scope { size: 1 }).fits
  expect fits.any(fit => fit.recipe == recipe) == is_right
  expect fits.all(fit => fit.holds_for(samples))
}

test "a check never reaches into the sync bytes" {
  // The first sample's sum is 0, so its sync byte can pass for the top of a 16-bit sum.
  text = "00 00\n00 8090 01 10\n00 F1F2F3 02 D6\n00 0507 00 0C"
  expect recipes(Samples.parse(text)).has(wide_sum)

  found = recipes(Samples.parse(text, Framing { sync: [0] }))
  expect found.all(recipe => recipe.layout.size == 1)
  expect found.has(Recipe { layout: Layout { size: 1, tail: 1 }, algorithm: byte_sum })
}

const lengths: List<Size> = [4, 4, 5, 6, 6, 9, 9, 9]

test "a fixed byte after the sync bytes may still be covered or not" {
  samples =
    capture(Recipe { layout: Layout { size: 1 }, algorithm: :xor(0) }, lengths, header: "abc")
  expect recipes(samples).map(recipe => recipe.layout.head) == [0, 1, 2, 3]
  expect recipes(with_sync(samples, "a")).map(recipe => recipe.layout.head) == [0, 2, 3]
  expect recipes(with_sync(samples, "abc")).map(recipe => recipe.layout.head) == [0]
}

test "an inverted sum counts as one with the negated sums that make up for its start" {
  sum = Sum { adder: Adder { word: :byte, bits: 8, carry: :dropped }, finish: :inverted }
  device = Recipe { layout: Layout { size: 1, head: each(0..=2) }, algorithm: :sum(sum) }
  expect recipes(with_sync(capture(device, lengths, header: "ab"), "ab")) == [device]
}

test "the count of shorter checks is from before any are counted as one" {
  samples = capture(wide_sum, lengths, header: "ab")
  findings = search(with_sync(samples, "ab"), Scope {})
  expect findings.fits.map(fit => fit.recipe) == [wide_sum]
  expect findings.implied_count == 3 and search(samples, Scope {}).implied_count == 3
}

// The heads of the sums with an end-around carry that fit, and whether each one's start is open.
fn carried_sums(start: Int, head: Size, sync: [u8]) -> List<(Size, Bool)> {
  sum = Sum { adder: Adder { word: :byte, bits: 8, carry: :added_back }, start }
  device = Recipe { layout: Layout { size: 1, head }, algorithm: :sum(sum) }
  search(with_sync(capture(device, lengths, header: sync), sync), Scope {}).fits
    .filter(fit => fit.recipe.algorithm is :sum(found) and found.adder == sum.adder)
    .map(fit => (fit.recipe.layout.head, fit.alternative is not none))
}

test "an open start of 0 stands for the sums that reach all ones in the sync bytes" {
  expect carried_sums(0, 2, "ab") == [(2, true)]
}

test "a sum that reaches all ones in the sync bytes doesn't stand for a start of 0 after them" {
  // Zeros after the sync bytes tell them apart.
  expect carried_sums(1, 0, [0x7f, 0x7f]) == [(0, false), (2, true)]
  expect carried_sums(0, 0, [0xaa, 0x55]) == [(0, true), (2, true)]

  // Here every frame has a byte that isn't 0, whichever of them is right.
  expect carried_sums(0, 0, [0xaa, 0x55, 1]) == [(0, true)]
}
