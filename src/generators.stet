// Recovers a CRC's generator P, without knowing its starting values.
//
// Write a sample of n bits as the codeword T = message·x^width + check. Then, modulo P,
//
//   T = init·x^n + xorout
//
// Combining samples so that init and xorout cancel leaves a multiple of P. So P divides the
// greatest common divisor of all such combinations, and with enough samples it is that divisor.
import ./cyclic { Generator, Width, reflected_if }
import ./factor { divisors }
import ./layout { Observation }
import ./poly { Poly, gcd }

// Past these, the samples say so little that factoring would take minutes and give only noise.
const max_factored_degree = 4096
const max_generators = 256

// What has to be guessed before samples can be read as polynomials.
pub data Reading { width: Width, reflects_in: Bool, reflects_out: Bool }

// Returns a list that has every generator that fits, or none if the samples leave too many open.
// The observations come shortest first, so that the costly first gcd is of the shortest.
pub fn candidates(seen: [Observation], reading: Reading) -> List<Generator>? {
  var common = Poly.of(0), second_length: Size? = none
  for at in 1..seen.size {
    multiple = if seen[at].covered.size == seen[at - 1].covered.size {
      reading.difference(seen[at - 1], seen[at])
    } else if second_length is some(second) {
      reading.across_lengths(seen[0], seen[second], seen[at])
    } else {
      second_length = at
      continue
    }

    common = gcd(common, multiple.without_x())

    // With one candidate left at most, it's quicker for the caller to try it on the other samples.
    if not common.is_zero() and common.degree() <= reading.width { break }
  }

  if common.is_zero() or common.degree() > max_factored_degree { return none }
  if common.degree() < reading.width { return [] }
  found = try divisors(common, reading.width, max_generators)
  top_term = Poly.power(reading.width)
  found.map(poly => Generator { width: reading.width, poly: poly.plus(top_term).low_terms() })
}

fn Reading.codeword(self, one: Observation) -> Poly {
  check = reflected_if(@reflects_out, one.check, @width)
  Poly.of_bytes(one.covered, @reflects_in).shifted(@width).plus(Poly.of(check))
}

// This cancels xorout, and also init if the lengths are equal.
fn Reading.difference(self, a: Observation, b: Observation) -> Poly {
  @codeword(a).plus(@codeword(b))
}

// If b is p bits longer than a, and c is q bits longer, their differences from a are
// init·x^n·(1 + x^p) and init·x^n·(1 + x^q). Cross-multiplying cancels init. The factor that the
// two multipliers share is divided out, since it would only add false candidates.
fn Reading.across_lengths(self, a: Observation, b: Observation, c: Observation) -> Poly {
  p = 8 * (b.covered.size - a.covered.size)
  q = 8 * (c.covered.size - a.covered.size)
  crossed =
    @difference(a, b).times(one_plus_x_to(q)).plus(@difference(a, c).times(one_plus_x_to(p)))
  crossed.divided_by(one_plus_x_to(p.gcd(q))) else panic("it divides both multipliers")
}

fn one_plus_x_to(n: Size) -> Poly { Poly.power(n).plus(Poly.of(1)) }
