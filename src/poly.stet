// Polynomials of any degree whose coefficients are bits, so that adding and subtracting are XOR.

// Bit i of word k is the coefficient of x^(64k + i). The last word is never 0.
pub type Poly { words: List<u64> }

fn trimmed(take words: List<u64>) -> Poly {
  while words.last() == 0 { _ = words.pop() }
  Poly { words }
}

pub fn Poly.of(bits: u64) -> Poly { trimmed([bits]) }

// Returns x^n.
pub fn Poly.power(n: Size) -> Poly { Poly.of(1).shifted(n) }

// The first byte holds the highest terms. If it's reflected, each byte's low bit is its highest.
pub fn Poly.of_bytes(bytes: [u8], is_reflected: Bool) -> Poly {
  var words = List<u64>(), end = bytes.size
  while end > 0 {
    var word = [u8(0); 8]
    count = min(end, 8)
    word[8 - count..].copy_from(bytes[end - count..end])
    words.push(if is_reflected { word.load_le64(0).reverse_bits() } else { word.load_be64(0) })
    end -= count
  }

  trimmed(words)
}

pub fn Poly.is_zero(self) -> Bool { @words.is_empty() }

// The degree of 0 is -1.
pub fn Poly.degree(self) -> Int { degree_of(@words) }

inline fn degree_of(words: [u64]) -> Int {
  for at, word in reverse words {
    if word != 0 { return 64 * at + word.bit_width() - 1 }
  }

  -1
}

// The terms below x^64.
pub fn Poly.low_terms(self) -> u64 { @words.first() else 0 }

// Adds source times x^shift to target, which has to have room for the highest term.
inline fn add_shifted(edit target: [u64], source: [u64], shift: Size) {
  require source.size > 0

  up = shift % 64
  edit part = target[shift / 64..][..source.size]
  part[0] ^= source[0] <<% up

  // Shifting down in two steps avoids a shift by 64, and so a branch.
  for i in 1..source.size {
    part[i] ^= (source[i] <<% up) | ((source[i - 1] >> 1) >> (63 - up))
  }

  carry = (source[source.size - 1] >> 1) >> (63 - up)
  if carry != 0 { target[shift / 64 + source.size] ^= carry }
}

pub fn Poly.plus(self, other: Poly) -> Poly {
  var words = copy @words
  words.grow_to(other.words.size, 0)
  for at, word in other.words { words[at] ^= word }
  trimmed(words)
}

// Multiplies by x^n.
pub fn Poly.shifted(self, n: Size) -> Poly {
  if @is_zero() { return self }
  var words = List.filled(@words.size + n / 64 + 1, u64(0))
  add_shifted(edit words, @words, n)
  trimmed(words)
}

// This takes a pass for each term of `other`, so that should be the one with fewer.
pub simd fn Poly.times(self, other: Poly) -> Poly {
  if @is_zero() { return self }
  var words = List.filled(@words.size + other.words.size, u64(0))
  for at, word in other.words {
    var left = word
    while left != 0 {
      add_shifted(edit words, @words, 64 * at + left.trailing_zeros())
      left &= left - 1
    }
  }

  trimmed(words)
}

// Squaring doubles each exponent, since the cross terms cancel in pairs.
pub fn Poly.squared(self) -> Poly {
  var words = List<u64>()
  for word in @words {
    words.extend([spread(u32.wrap(word)), spread(u32(word >> 32))])
  }

  trimmed(words)
}

fn spread(bits: u32) -> u64 {
  claim every i in 0..32 { (result >> (2 * i)) & 3 == (u64(bits) >> i) & 1 } by bits

  var wide = u64(bits)
  wide = (wide | (wide <<% 16)) & 0x0000_ffff_0000_ffff
  wide = (wide | (wide <<% 8)) & 0x00ff_00ff_00ff_00ff
  wide = (wide | (wide <<% 4)) & 0x0f0f_0f0f_0f0f_0f0f
  wide = (wide | (wide <<% 2)) & 0x3333_3333_3333_3333
  (wide | (wide <<% 1)) & 0x5555_5555_5555_5555
}

// Long division, in place. It passes the exponent of each of the quotient's terms to `on_term`.
inline fn divide(edit words: List<u64>, divisor: [u64], on_term: fn(Size)) {
  require divisor.size > 0

  divisor_degree = degree_of(divisor)
  loop {
    while words.last() == 0 { _ = words.pop() }
    shift = Size.of(degree_of(words) - divisor_degree) else return
    add_shifted(edit words, divisor, shift)
    on_term(shift)
  }
}

pub simd fn Poly.modulo(take self, divisor: Poly) -> Poly {
  require not divisor.is_zero()

  divide(edit @words, divisor.words, _ => {})
  self
}

// Returns the quotient, or none if there'd be a remainder.
pub simd fn Poly.divided_by(self, divisor: Poly) -> Poly? {
  require not divisor.is_zero()

  var left = copy @words, quotient = List.filled(@words.size, u64(0))
  divide(edit left, divisor.words, term => { quotient[term / 64] |= u64(1) << (term % 64) })
  if left.is_empty() { trimmed(quotient) } else { none }
}

// Euclid's algorithm. With long messages, nearly all of a search's time is spent here.
pub simd fn gcd(take a: Poly, take b: Poly) -> Poly {
  loop {
    if b.is_zero() { return a }
    divide(edit a.words, b.words, _ => {})
    if a.is_zero() { return b }
    divide(edit b.words, a.words, _ => {})
  }
}

// Divides by x as often as possible.
pub fn Poly.without_x(self) -> Poly {
  at = @words.find_where(word => word != 0) else return self
  var words = List<u64>()
  down = @words[at].trailing_zeros()
  for i in at..@words.size {
    above = if i + 1 < @words.size { @words[i + 1] } else { 0 }
    words.push((@words[i] >> down) | ((above <<% 1) <<% (63 - down)))
  }

  trimmed(words)
}
