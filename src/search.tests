import ./devices { capture }
import ./sums { Adder, Sum }

const byte_sum = Algorithm.sum(Sum { adder: Adder { word: :byte, bits: 8, carry: :dropped } })

fn recipes(samples: Samples, scope: Scope = Scope {}) -> List<Recipe> {
  search(samples, scope).fits.map(fit => fit.recipe)
}

test "the covered bytes are found" {
  layout = Layout { size: 1, head: each(0, 1, 8), tail: each(0..=2) }
  recipe = Recipe { layout, algorithm: each(byte_sum, Algorithm.xor(0x5a)) }
  expect recipes(capture(recipe, [3, 4, 4, 5, 6, 7, 7, 9])) == [recipe]
}

test "the scope says how far to look" {
  recipe = Recipe { layout: Layout { size: 1, head: 9, tail: 3 }, algorithm: byte_sum }
  samples = capture(recipe, [3, 4, 4, 5, 6, 7, 7, 9])
  expect recipes(samples).is_empty()
  expect recipes(samples, Scope { max_head: 1 << 56, max_tail: 3 }) == [recipe]
  expect recipes(samples, Scope { size: 2, max_head: 9, max_tail: 3 }).is_empty()
}

test "a sample may cover nothing, but not every sample" {
  recipe = Recipe { layout: Layout { size: 1 }, algorithm: byte_sum }
  expect recipes(capture(recipe, [0, 4, 4, 5, 6, 7, 7, 9])) == [recipe]
  expect recipes(capture(recipe, [0])).is_empty()
}

test "no solver proposes a recipe that doesn't fit" (first: List<u8>, others: List<List<u8>>) {
  samples = Samples.of([first] + others)
  expect search(samples, Scope { max_head: 1, max_tail: 1 }).fits.all(fit => fit.holds_for(samples))
}
