// The plain version of a polynomial is the set of its exponents.
fn exponents(poly: Poly) -> Set<Int> {
  var set = Set<Int>()
  for at in 0..64 * poly.words.size {
    if (poly.words[at / 64] >> (at % 64)) & 1 == 1 { set.add(at) }
  }

  set
}

fn plain_product(a: Set<Int>, b: Set<Int>) -> Set<Int> {
  var counts = Map<Int, Int>()
  for i in a {
    for j in b { counts.increment(i + j) }
  }

  Set.of(counts.keys().filter(exponent => counts[exponent] % 2 == 1))
}

test "bytes become terms in either bit order" (bytes: List<u8>, is_reflected: Bool) {
  var expected = Set<Int>()
  for at, byte in bytes.reversed() {
    for bit in 0..8 {
      if (byte >> bit) & 1 == 1 {
        expected.add(8 * at + if is_reflected { 7 - bit } else { bit })
      }
    }
  }

  poly = Poly.of_bytes(bytes, is_reflected)
  expect exponents(poly) == expected
  expect poly.degree() == (expected.keys().max() else -1)
}

test "sums and products match the plain version" (first: [u64; 3], second: [u64; 2], n: u8) {
  a = trimmed(copy first[..])
  b = trimmed(copy second[..])
  (of_a, of_b) = (exponents(a), exponents(b))
  expect exponents(a.plus(b)) == of_a.union(of_b).difference(of_a.intersection(of_b))
  expect exponents(a.times(b)) == plain_product(of_a, of_b)
  expect exponents(a.shifted(n)) == plain_product(of_a, Set.of([Int(n)]))
  expect a.squared() == a.times(a)
}

test "division leaves what's below the divisor" (first: List<u64>, second: List<u64>) {
  a = trimmed(first)
  b = trimmed(second)
  if b.is_zero() { return }
  left = a.modulo(b)
  expect left.degree() < b.degree()
  expect a.plus(left).divided_by(b).map(quotient => quotient.times(b)) == a.plus(left)
  expect (a.divided_by(b) is none) == not left.is_zero()
}

test "gcd finds the shared factor" (shared_words: List<u64>, other_words: List<u64>) {
  factor = trimmed(shared_words)
  other = trimmed(other_words)

  // Neither x·other + 1 nor 1 shares a factor with other.
  expect gcd(other.times(factor), other.shifted(1).plus(Poly.of(1)).times(factor)) == factor
  expect gcd(factor, Poly.of(0)) == factor and gcd(Poly.of(0), factor) == factor
}

test "factors of x are removed" (words: List<u64>, n: u8) {
  odd = trimmed(words).shifted(1).plus(Poly.of(1))
  expect odd.shifted(n).without_x() == odd
}
