// Decides whether one recipe's messages always fit another, which has a shorter check. The last
// byte of a 16-bit sum is an 8-bit sum, and a CRC implies one for each factor of its generator.
//
// A wrong yes would hide a recipe that some sample could rule out, so nothing here is judged on
// random messages: two sums may differ on just one in 65,535. A wrong no only lists one more.
import ./cyclic { Generator }
import ./layout { number_from }
import ./recipe { Recipe }
import ./sums { Sum }

// Whether `part` reproduces every message that `whole` signs.
pub fn implies(whole: Recipe, part: Recipe) -> Bool {
  if not implies_apart_from_start(whole, part) { return false }
  for covered_size in 0..=state_bits(whole, part) {
    if mismatch(whole, part, zeros(whole, covered_size)) != 0 { return false }
  }

  true
}

// The same, but the starting values are only taken to match at lengths where some message fits
// both.
pub fn implies_apart_from_start(whole: Recipe, part: Recipe) -> Bool {
  if part.layout.head != whole.layout.head { return false }
  if part.layout.overhead() > whole.layout.overhead() { return false }
  if is_linear(whole) and is_linear(part) {
    follows_every_bit(whole, part)
  } else {
    is_end_of_total(whole, part)
  }
}

// A CRC's register can only be worked out from another's if its generator divides the other's. This
// rules out most pairs without running either. It says nothing of checks that have no generator.
pub fn may_imply(whole: Generator?, part: Generator?) -> Bool {
  (some(long), some(short)) = (whole, part) else return true
  short.divides(long)
}

fn is_linear(recipe: Recipe) -> Bool { recipe.algorithm is :xor(_) | :crc(_) }

// Two CRCs that read the same bytes are one linear machine, with at most this many bits of state.
// By the Cayley-Hamilton theorem, an output that's steady for that many steps stays so for ever.
fn state_bits(whole: Recipe, part: Recipe) -> Size { 8 * (whole.layout.size + part.layout.size) }

fn zeros(recipe: Recipe, covered_size: Size) -> List<u8> {
  List.filled(recipe.layout.overhead() + covered_size, u8(0))
}

// The bits that `part` would change in a message that `whole` has signed.
fn mismatch(whole: Recipe, part: Recipe, message: [u8]) -> u64 {
  sent = whole.signed(message)
  number_from(sent.last_items(part.layout.size), :high_first)
    ^ number_from(part.check_bytes(sent), :high_first)
}

// The mismatch between CRCs is linear in the message, so if no one bit changes it, no bits do.
//
// As many bytes as its check has can put the whole's register in any state, and for each, just one
// state of the part's has no mismatch. If one more byte keeps every such pair, so does any number.
fn follows_every_bit(whole: Recipe, part: Recipe) -> Bool {
  var message = zeros(whole, whole.layout.size + 1)
  expected = mismatch(whole, part, message)
  for at in whole.layout.head..message.size - whole.layout.size {
    for bit in 0..8 {
      message[at] = u8(1) << bit
      if mismatch(whole, part, message) != expected { return false }
    }

    message[at] = 0
  }

  true
}

// Whether `part` adds up the same words as the total that `whole` ends in, and in the same way.
fn is_end_of_total(whole: Recipe, part: Recipe) -> Bool {
  :sum(short) = part.algorithm else return false
  long = match whole.algorithm {
    :sum(sum) => sum
    :running(running) => Sum { adder: running.adder, start: running.first_start }
    :xor(_) | :crc(_) => return false
  }

  if whole.layout.order is :low_first { return false }
  if part.layout.overhead() != whole.layout.overhead() { return false }
  if short.adder.carry != long.adder.carry or short.adder.bits > long.adder.bits { return false }
  if long.adder.carry is :dropped {
    // Inverting and negating differ only as two starts do.
    return short.adder.word == long.adder.word
      and part.layout.order is :high_first
      and (short.finish is :plain) == (long.finish is :plain)
  }

  // Modulo 65535, swapping each word's bytes just swaps those of the total.
  is_swapped = short.adder.word.order != long.adder.word.order
  short.adder.word.size == long.adder.word.size
    and short.adder.bits == long.adder.bits
    and is_swapped == (part.layout.order is :low_first)
    and short.finish is :plain
    and long.finish is :plain
}
