import random
import ./cyclic { Generator }
import ./layout { ByteOrder, bytes_of }
import ./sums { Adder, Carry, Finish, Sum, Word }

// The bytes after the sync bytes: random ones, zeros and ones, of many lengths.
fn trial_bodies() -> List<List<u8>> {
  var bodies = List<List<u8>>(), rng = random.new(1)
  for size in [5, 0, 1, 2, 3, 4, 6, 7, 19] {
    bodies.extend([rng.bytes(size), List.filled(size, u8(0)), List.filled(size, u8(0xff))])
  }

  bodies
}

const trials: List<List<u8>> = trial_bodies()

// A remainder and an end-around carry only differ where the total is 0, so this aims for that.
fn body_with_total_of_zero(recipe: Recipe, sync: [u8]) -> List<u8> {
  :sum(Sum { adder, start, .. }) = recipe.algorithm else return []
  covered = sync[recipe.layout.head..]
  missing = (-adder.total(start, covered)).floor_mod(adder.modulus())
  List.filled(covered.size.round_up(adder.word.size) - covered.size, u8(0))
    + bytes_of(u64(missing), adder.word.size, adder.word.order)
    + List.filled(recipe.layout.tail, u8(0))
}

fn is_never_refuted(a: Recipe, b: Recipe, sync: [u8]) -> Bool {
  trials.all(body => have_same_check(a, b, concat([sync, body])))
    and [a, b].all(one => have_same_check(a, b, concat([sync, body_with_total_of_zero(one, sync)])))
}

fn have_same_check(a: Recipe, b: Recipe, data: [u8]) -> Bool {
  frame = concat([data, List.filled(a.layout.size, u8(0))])
  frame.size < max(a.layout.overhead(), b.layout.overhead())
    or a.check_bytes(frame) == b.check_bytes(frame)
}

// These leave a total at 0, at all ones and elsewhere.
const syncs: List<List<u8>> = [[0], [0xff], [1, 0xfe], [0, 0, 1], [0xff, 0xff, 1], [0, 1, 0, 0]]

// Judges every pair of the algorithms, with every number of sync bytes skipped.
fn expect_exact(algorithms: [Algorithm], size: Int) {
  (sync, tail) = (each(syncs), each(0, 2))
  recipes = algorithms.flat_map(algorithm => {
    List.filled_by(sync.size + 1, head => Recipe { layout: Layout { size, head, tail }, algorithm })
  })

  for a in recipes {
    for b in recipes {
      expect agree_after_sync(a, b, sync) == is_never_refuted(a, b, sync)
    }
  }
}

fn starts_of(adder: Adder) -> List<Int> {
  [0, 1, 2, 0x100, adder.modulus() - 1, adder.modulus()].filter(
    start => start < adder.modulus() + Int(adder.carry is :added_back)
  )
}

test "XORs and sums agree just if no frame refutes it" {
  word = each(Word.byte, Word.high_16, Word.low_16)
  var algorithms = List<Algorithm>()
  if word is :byte { algorithms.extend([:xor(0), :xor(1), :xor(0xff)]) }
  for carry in [Carry.dropped, Carry.remainder, Carry.added_back] {
    adder = Adder { word, bits: 8 * word.size, carry }
    for finish in Finish.all {
      for start in starts_of(adder) { algorithms.push(:sum(Sum { adder, start, finish })) }
    }
  }

  expect_exact(algorithms, word.size)
}

test "running sums agree just if no frame refutes it" {
  word = each(Word.byte, Word.high_16, Word.low_32)
  adder = Adder { word, bits: 8 * word.size, carry: each(Carry.dropped, Carry.added_back) }
  algorithms = starts_of(adder).flat_map(first_start => {
    starts_of(adder)
      .map(second_start => Algorithm.running(Running { adder, first_start, second_start }))
  })

  expect_exact(algorithms, 2 * word.size)
}

test "CRCs agree just if no frame refutes it" {
  // Their pairs of init and xorout come in sets of 1, 2 and 4.
  generator = Generator { width: 3, poly: each(3, 1, 7) }
  blank = Crc { generator, reflects_in: true, reflects_out: generator.poly != 1 }
  expect_exact(
    List.filled_by(64, at => :crc(Crc { ..blank, init: u64(at / 8), xorout: u64(at % 8) })),
    1,
  )
}

test "a recipe that skips more than the sync bytes, or differs in its layout, is another" {
  layout = Layout { size: 2, head: 1 }
  recipe = Recipe { layout, algorithm: :crc(Crc { generator: Generator { width: 16, poly: 5 } }) }
  expect agree_after_sync(recipe, Recipe { ..recipe, layout: Layout { ..layout, head: 0 } }, [0])

  other = each(
    Layout { ..layout, head: 2 },
    Layout { ..layout, tail: 1 },
    Layout { ..layout, size: 3 },
    Layout { ..layout, order: ByteOrder.low_first },
  )

  expect not agree_after_sync(recipe, Recipe { ..recipe, layout: other }, [0])
}
