// Recovers a CRC's init and xorout, once its generator is known.
//
// Take away what a sample's n bits contribute to its check, and init·x^n + xorout is left, modulo
// the generator. Two samples of different lengths thus give a linear equation for init. Samples of
// one length give none, and then every init fits, each with its own xorout.
import ./catalog
import ./cyclic { Crc, Generator, reflected_if }
import ./layout { Observation, Solved }

// A set of inits: `base`, plus any sum of the numbers in `free`.
type Inits { generator: Generator, base: u64, free: List<u64> }

fn all_inits(generator: Generator) -> Inits {
  Inits { generator, base: 0, free: List.filled_by(generator.width, bit => u64(1) << bit) }
}

// An init, and its product with an equation's multiplier.
data Row { init: u64, product: u64 }

// Adds each pivot whose top bit the row has, which clears that bit.
fn Row.reduced_by(self, pivots: [Row]) -> Row {
  var row = self
  for pivot in pivots {
    product = row.product ^ pivot.product
    if product < row.product { row = Row { init: row.init ^ pivot.init, product } }
  }

  row
}

// Keeps the inits for which init·multiplier = target, by Gaussian elimination.
fn Inits.solving(self, multiplier: u64, target: u64) -> Inits? {
  var pivots = List<Row>(), free = List<u64>()
  for init in @free {
    row = Row { init, product: @generator.times(init, multiplier) }.reduced_by(pivots)
    if row.product == 0 { free.push(row.init) } else { pivots.push(row) }
  }

  error = @generator.times(@base, multiplier) ^ target
  solution = Row { init: @base, product: error }.reduced_by(pivots)
  if solution.product != 0 { return none }
  Inits { generator: @generator, base: solution.init, free }
}

// Returns x^n, where n is the number of bits that are covered.
fn length_factor(generator: Generator, one: Observation) -> u64 {
  generator.power_of_x(u64(8 * one.covered.size))
}

// Returns what has to be added to the CRC's register for it to give this check.
fn shortfall(crc: Crc, one: Observation) -> u64 {
  reflected_if(crc.reflects_out, crc.check(one.covered) ^ one.check, crc.generator.width)
}

// A change to init that 1 + x^8 takes to 0 comes out the same after any number of bytes, so a
// change to xorout undoes it for every message.
fn byte_step(generator: Generator) -> u64 { generator.power_of_x(8) ^ 1 }

// Returns how many pairs of init and xorout give the same checks as any one pair, counting itself.
pub fn equivalent_pairs(generator: Generator) -> Int { 1 << unseen_bits(generator, 1) }

// Whether messages of these lengths say as much about init as any could.
pub fn lengths_fix_init(generator: Generator, lengths: [Size]) -> Bool {
  var spacing = 0
  for length in lengths { spacing = spacing.gcd((length - lengths[0]).abs()) }
  unseen_bits(generator, spacing) == unseen_bits(generator, 1)
}

// Returns how many bits of init stay open if lengths only differ by multiples of `spacing` bytes.
fn unseen_bits(generator: Generator, spacing: Size) -> Size {
  step = generator.power_of_x(u64(8 * spacing)) ^ 1
  unseen = all_inits(generator).solving(step, 0) else panic("0 is a solution")
  unseen.free.size
}

// Fills in the most customary init and xorout that fit. `blank` has 0 for both.
pub fn solve_starts(seen: [Observation], blank: Crc) -> Solved<Crc>? {
  generator = blank.generator
  first_factor = length_factor(generator, seen[0])
  first_shortfall = shortfall(blank, seen[0])
  var inits = all_inits(generator)
  for alike in seen.chunks_by(one => one.covered.size) {
    // Samples of one length all give the same equation, or else contradict each other.
    missing = shortfall(blank, alike[0])
    if alike[1..].any(one => shortfall(blank, one) != missing) { return none }

    multiplier = length_factor(generator, alike[0]) ^ first_factor
    inits = try inits.solving(multiplier, missing ^ first_shortfall)
  }

  // There may be 2^64 of them, so look at the customary ones and at one in each free direction.
  var choices = List<u64>()
  for init in [0, generator.ones()] + catalog.crcs_with(generator).map(known => known.init) {
    if inits.solving(1, init) is not none { choices.push(init) }
  }

  for xorout in [0, generator.ones()] {
    if inits.solving(first_factor, first_shortfall ^ xorout) is some(left) {
      choices.push(left.base)
    }
  }

  choices.push(inits.base)
  choices.append(inits.free.map(change => inits.base ^ change))

  var crcs = choices.map(init => {
    Crc { ..blank, init, xorout: Crc { ..blank, init }.check(seen[0].covered) ^ seen[0].check }
  })

  crcs.sort_by_int(crc => catalog.start_bits(crc))
  chosen = crcs[0]
  step = byte_step(generator)
  Solved {
    chosen,
    alternative: crcs.first_where(crc => generator.times(crc.init ^ chosen.init, step) != 0),
  }
}
