// A recipe is all that's needed to work out a message's check bytes.
import ./cyclic { Crc }
import ./layout { Layout, bytes_of }
import ./running { Running }
import ./sums { Sum, xor_check }

pub type Algorithm = xor(start: u8) | sum(Sum) | running(Running) | crc(Crc)

pub data Recipe { layout: Layout, algorithm: Algorithm }

pub fn Algorithm.check(self, covered: [u8]) -> u64 {
  match self {
    :xor(start) => xor_check(start, covered)
    :sum(sum) => sum.check(covered)
    :running(running) => running.check(covered)
    :crc(crc) => crc.check(covered)
  }
}

// Returns the bytes that a message should end in. Those that it does end in are ignored.
pub fn Recipe.check_bytes(self, message: [u8]) -> List<u8> {
  require message.size >= @layout.overhead()
  claim result.size == @layout.size

  bytes_of(@algorithm.check(@layout.covered(message)), @layout.size, @layout.order)
}

// Returns the message with its check bytes put right.
pub fn Recipe.signed(self, message: [u8]) -> List<u8> {
  require message.size >= @layout.overhead()

  concat([message[..message.size - @layout.size], @check_bytes(message)])
}

pub fn Recipe.reproduces(self, message: [u8]) -> Bool {
  claim result
    == (message.size >= @layout.head + @layout.tail + @layout.size
      and message[message.size - @layout.size..] == @check_bytes(message))

  message.size >= @layout.overhead() and message.ends_with(@check_bytes(message))
}

pub proof fn skipped_bytes_are_ignored(recipe: Recipe, message: [u8]) {
  require message.size >= recipe.layout.overhead()
  claim recipe.reproduces(recipe.layout.blanked(message)) == recipe.reproduces(message)
}

test "a recipe reproduces only the right check, of a message that's long enough" {
  recipe = Recipe { layout: Layout { size: 1, head: 1, tail: 1 }, algorithm: :xor(0) }
  expect recipe.reproduces([9, 1, 2, 9, 3]) and recipe.reproduces([9, 9, 0])
  expect not recipe.reproduces([9, 1, 2, 9, 4]) and not recipe.reproduces([0, 0])
}
