type SmallDegree = Int where 1 <= it <= 9

fn low_terms(polys: List<Poly>?) -> List<u64> {
  (polys else panic("too many divisors")).map(poly => poly.low_terms()).sorted()
}

test "the divisors are those that trial division finds" (parts: [u8; 6], degree: SmallDegree) {
  var poly = Poly.of(1)
  for part in parts {
    if part != 0 { poly = poly.times(Poly.of(part)) }
  }

  var expected = List<u64>()
  for bits in (1 << degree) + 1..2 << degree by 2 {
    if poly.modulo(Poly.of(u64(bits))).is_zero() { expected.push(u64(bits)) }
  }

  expect low_terms(divisors(poly, degree, 256)) == expected
}

test "a 64-bit generator is found among other factors" (other: [u64; 2]) {
  generator = Poly.power(64).plus(Poly.of(each(0x42f0_e1eb_a9ea_3693, 0x1b)))
  multiple = generator.times(Poly.of(other[0] | 1)).times(Poly.of(other[1] | 1))
  if divisors(multiple, 64, 256) is some(found) { expect found.has(generator) }
}

test "x^255 + 1 has all 30 irreducible polynomials of degree 8" {
  poly = Poly.power(255).plus(Poly.of(1))
  expect small_factors(poly, 8).count(factor => factor.prime.degree() == 8) == 30

  // Three more are products of two of degree 4.
  expect divisors(poly, 8, 33)?.size == 33
  expect divisors(poly, 8, 32) is none and divisors(poly, 64, 256) is none
}
