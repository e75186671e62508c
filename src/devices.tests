// Made-up devices, for tests.
import random
import ./recipe { Recipe }
import ./samples { Samples }

// Returns the message with its last bytes replaced by the recipe's check.
pub fn sent_by(recipe: Recipe, message: [u8]) -> List<u8> {
  concat([message[..message.size - recipe.layout.size], recipe.check_bytes(message)])
}

// Captures a message for each count of covered bytes. They're random, apart from the header.
pub fn capture(recipe: Recipe, sizes: [Size], seed: u64 = 1, header: [u8] = []) -> Samples {
  var rng = random.new(seed), messages = List<List<u8>>()
  for size in sizes {
    rest = rng.bytes(size + recipe.layout.overhead() - header.size)
    messages.push(sent_by(recipe, concat([header, rest])))
  }

  Samples.of(messages)
}
