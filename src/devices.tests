// Made-up devices, for tests.
import random
import ./recipe { Recipe }
import ./samples { Samples }

// Captures a message for each count of covered bytes. They're random, apart from the header.
pub fn capture(recipe: Recipe, sizes: [Size], seed: u64 = 1, header: [u8] = []) -> Samples {
  var rng = random.new(seed), messages = List<List<u8>>()
  for size in sizes {
    rest = rng.bytes(size + recipe.layout.overhead() - header.size)
    messages.push(recipe.signed(concat([header, rest])))
  }

  Samples.of(messages)
}
