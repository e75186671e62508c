import random
import ./cyclic { Crc }
import ./devices { drawn_crc }

fn candidates_from(crc: Crc, sizes: [Size], seed: u64 = 1) -> List<Generator>? {
  var rng = random.new(seed), messages = List<List<u8>>()
  for size in sizes { messages.push(rng.bytes(size)) }
  Crc { generator, reflects_in, reflects_out, .. } = crc
  seen = messages.map(covered => Observation { covered, check: crc.check(covered) })
  candidates(seen, Reading { width: generator.width, reflects_in, reflects_out })
}

const unusual = Crc {
  generator: Generator { width: 16, poly: 0x6f63 },
  init: 0x1234,
  xorout: 0xbeef,
}

test "the generator is never missed" (
  width: Width,
  bits: [u64; 4],
  reflects: (Bool, Bool),
  sizes: [u8; 3],
) {
  crc = drawn_crc(width, bits, reflects.0, reflects.1)
  found = candidates_from(crc, sizes.map(size => Size(size % 12)).sorted(), bits[3])
  if found is some(generators) { expect generators.has(crc.generator) }
}

test "a few samples leave one generator, with or without a repeated length" {
  sizes: List<Size> = each([5, 5, 5, 5], [3, 3, 8, 8], [2, 3, 5, 8, 13], [4, 8, 12, 16, 20])
  expect candidates_from(unusual, sizes) == [unusual.generator]
}

test "samples that can't be combined, or are too long to factor, leave the generator open" {
  sizes: List<Size> = each([5], [5, 6], [600, 600])
  expect candidates_from(unusual, sizes) is none
}

test "four long samples of one length leave one generator" {
  expect candidates_from(unusual, [600, 600, 600, 600]) == [unusual.generator]
}
