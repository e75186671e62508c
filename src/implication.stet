// Sets aside the shorter checks that a longer one implies, which means that the longer one's
// messages always fit them. The last byte of a 16-bit sum is an 8-bit sum, and a CRC implies one
// for each factor of its generator.
//
// Setting one aside wrongly would hide a recipe that some sample could rule out, so nothing here is
// judged on random messages: two sums may differ on just one in 65,535. Missing one only lists it.
import ./cyclic { Generator }
import ./evidence { convincing_bits }
import ./fit { Fit }
import ./layout { number_from }
import ./recipe { Recipe }
import ./sums { Sum }

// Checks are grouped by this, since it's enough to rule out most pairs.
type Kind = crc(Generator) | sum_or_xor

// The fits come most plausible first, so an implied check comes after the one that implies it.
pub fn without_implied(found: [Fit]) -> List<Fit> {
  claim every fit in found { is_kept_or_implied(fit, result) }
  claim every fit in result { found.has(fit) }

  // Thousands of CRCs fit data that repeats, so each is only tried on its generator's multiples.
  var kept = List<Fit>(), convincing = Map<Kind, List<Fit>>()
  suspects = kinds_that_may_imply(found)
  for at, fit in found {
    invariant every _, wholes in convincing {
      every whole in wholes { kept.has(whole) }
    }

    invariant every earlier in found[..at] { is_kept_or_implied(earlier, kept) }

    kind = kind_of(fit.recipe)
    is_implied = suspects[kind].any(suspect => {
      convincing.get(suspect) is some(wholes) and wholes.any(whole => is_implied_check(fit, whole))
    })

    if is_implied { continue }
    kept.push(fit)
    if not fit.could_be_luck() { convincing.get_or_insert(kind, []).push(fit) }
  }

  kept
}

spec fn is_kept_or_implied(fit: Fit, kept: [Fit]) -> Bool {
  kept.has(fit) or any whole in kept { is_implied_check(fit, whole) }
}

// No sample could ever rule out a shorter check that a longer one implies. So it's set aside once
// the longer one has convincingly predicted the extra bytes.
pub fn is_implied_check(part: Fit, whole: Fit) -> Bool {
  if part.recipe.layout.size >= whole.recipe.layout.size { return false }
  if whole.spare_bits - part.spare_bits < convincing_bits { return false }
  if part.alternative is none { return implies(whole.recipe, part.recipe) }

  // An open start can only be set aside with another, which still leaves the doubt in the report.
  whole.alternative is not none and implies_apart_from_start(whole.recipe, part.recipe)
}

// For each kind that was found, returns the kinds of the convincing fits that may imply it.
fn kinds_that_may_imply(found: [Fit]) -> Map<Kind, List<Kind>> {
  convincing = kinds_of(found.filter(fit => not fit.could_be_luck()))
  Map.of(kinds_of(found), part => (part, convincing.filter(whole => may_imply(whole, part))))
}

fn kinds_of(fits: [Fit]) -> List<Kind> { Set.of(fits.map(fit => kind_of(fit.recipe))).keys() }

fn kind_of(recipe: Recipe) -> Kind {
  if recipe.algorithm is :crc(crc) { :crc(crc.generator) } else { :sum_or_xor }
}

// A CRC's register can only be worked out from another's if its generator divides the other's. This
// rules out most pairs without running either. It says nothing of sums and XORs.
fn may_imply(whole: Kind, part: Kind) -> Bool {
  (:crc(long), :crc(short)) = (whole, part) else return true
  short.divides(long)
}

// Whether `part` reproduces every message that `whole` signs.
pub fn implies(whole: Recipe, part: Recipe) -> Bool {
  if not implies_apart_from_start(whole, part) { return false }
  for covered_size in 0..=state_bits(whole, part) {
    if mismatch(whole, part, zeros(whole, covered_size)) != 0 { return false }
  }

  true
}

// The same, but the starting values are only taken to match at lengths where some message fits
// both.
fn implies_apart_from_start(whole: Recipe, part: Recipe) -> Bool {
  if part.layout.head != whole.layout.head { return false }
  if part.layout.overhead() > whole.layout.overhead() { return false }
  if is_linear(whole) and is_linear(part) {
    follows_every_bit(whole, part)
  } else {
    is_end_of_total(whole, part)
  }
}

fn is_linear(recipe: Recipe) -> Bool { recipe.algorithm is :xor(_) | :crc(_) }

// Two CRCs that read the same bytes are one linear machine, with at most this many bits of state.
// By the Cayley-Hamilton theorem, an output that's steady for that many steps stays so for ever.
fn state_bits(whole: Recipe, part: Recipe) -> Size { 8 * (whole.layout.size + part.layout.size) }

fn zeros(recipe: Recipe, covered_size: Size) -> List<u8> {
  List.filled(recipe.layout.overhead() + covered_size, u8(0))
}

// The bits that `part` would change in a message that `whole` has signed.
fn mismatch(whole: Recipe, part: Recipe, message: [u8]) -> u64 {
  sent = whole.signed(message)
  number_from(sent.last_items(part.layout.size), :high_first)
    ^ number_from(part.check_bytes(sent), :high_first)
}

// The mismatch between CRCs is linear in the message, so if no one bit changes it, no bits do.
//
// As many bytes as its check has can put the whole's register in any state, and for each, just one
// state of the part's has no mismatch. If one more byte keeps every such pair, so does any number.
fn follows_every_bit(whole: Recipe, part: Recipe) -> Bool {
  var message = zeros(whole, whole.layout.size + 1)
  expected = mismatch(whole, part, message)
  for at in whole.layout.head..message.size - whole.layout.size {
    for bit in 0..8 {
      message[at] = u8(1) << bit
      if mismatch(whole, part, message) != expected { return false }
    }

    message[at] = 0
  }

  true
}

// Whether `part` adds up the same words as the total that `whole` ends in, and in the same way.
fn is_end_of_total(whole: Recipe, part: Recipe) -> Bool {
  :sum(short) = part.algorithm else return false
  long = match whole.algorithm {
    :sum(sum) => sum
    :running(running) => Sum { adder: running.adder, start: running.first_start }
    :xor(_) | :crc(_) => return false
  }

  if whole.layout.order is :low_first { return false }
  if part.layout.overhead() != whole.layout.overhead() { return false }
  if short.adder.carry != long.adder.carry or short.adder.bits > long.adder.bits { return false }
  if long.adder.carry is :dropped {
    // Inverting and negating differ only as two starts do.
    return short.adder.word == long.adder.word
      and part.layout.order is :high_first
      and (short.finish is :plain) == (long.finish is :plain)
  }

  // Modulo 65535, swapping each word's bytes just swaps those of the total.
  is_swapped = short.adder.word.order != long.adder.word.order
  short.adder.word.size == long.adder.word.size
    and short.adder.bits == long.adder.bits
    and is_swapped == (part.layout.order is :low_first)
    and short.finish is :plain
    and long.finish is :plain
}
