// Additive sums, and how to solve for their starting values.
import ./layout { ByteOrder, CheckSize, Observation, Solved, number_from }

// What's added at each step. A last word that's short is filled out with zero bytes.
pub table Word | size: CheckSize | order: ByteOrder | plural: Str {
  byte         | 1               | :high_first      | "bytes"
  high_16      | 2               | :high_first      | "16-bit words (high byte first)"
  low_16       | 2               | :low_first       | "16-bit words (low byte first)"
  high_32      | 4               | :high_first      | "32-bit words (high byte first)"
  low_32       | 4               | :low_first       | "32-bit words (low byte first)"
}

// How a total is kept in range. Adding the carry back in is also a sum modulo 255 or 65535, but
// where the remainder would be 0 it gives all ones, unless everything that was added is 0.
pub type Carry = dropped | remainder | added_back | adler

pub type Finish = plain | negated | inverted

pub type TotalBits = Int where 8 <= it <= 32

// The arithmetic of a total.
pub data Adder { word: Word, bits: TotalBits, carry: Carry }

pub data Sum { adder: Adder, start: Int = 0, finish: Finish = :plain }

pub fn Adder.modulus(self) -> Int {
  match @carry {
    :dropped => 1 << @bits
    :remainder | :added_back => (1 << @bits) - 1
    :adler => 65521
  }
}

// Neither number is above the modulus, so one subtraction is enough.
pub fn Adder.add(self, total: Int, value: Int) -> Int {
  largest = if @carry is :added_back { @modulus() } else { @modulus() - 1 }
  if total + value > largest { total + value - @modulus() } else { total + value }
}

pub inline fn Word.each_value(self, bytes: [u8], visit: fn(Int)) {
  if self is :byte {
    for byte in bytes { visit(byte) }
    return
  }

  for chunk in bytes.chunks(@size) {
    padding = if @order is :high_first { 8 * (@size - chunk.size) } else { 0 }
    visit(Int(number_from(chunk, @order)) << padding)
  }
}

pub fn Adder.total(self, start: Int, bytes: [u8]) -> Int {
  claim if @word is :byte { result == @total_of(start, bytes) }

  var total = start
  spec var count = 0
  @word.each_value(bytes, value => {
    // The total is right for the bytes that have been counted.
    invariant if @word is :byte {
      0 <= count <= bytes.size and total == @total_of(start, bytes[..count])
    }

    total = @add(total, value)
    spec count += 1
  })

  total
}

// Whether a total is one that this adder can have, and fits in its bits.
pub spec fn Adder.holds(self, total: Int) -> Bool {
  0 <= total < @modulus() + Int(@carry is :added_back) <= 1 << @bits
}

pub spec fn Adder.added(self, total: Int, value: Int) -> Int {
  if total + value < @modulus() + Int(@carry is :added_back) {
    total + value
  } else {
    total + value - @modulus()
  }
}

pub spec fn Adder.total_of(self, start: Int, bytes: [u8]) -> Int {
  claim if @holds(start) { @holds(result) }

  last = bytes.last() else return start
  @added(@total_of(start, bytes[..bytes.size - 1]), last)
}

// Returns the starting values that are congruent to a number, lowest first.
pub fn Adder.starts_like(self, number: Int) -> List<Int> {
  start = number.floor_mod(@modulus())
  if start == 0 and @carry is :added_back { [0, @modulus()] } else { [start] }
}

// Each way to finish is its own inverse.
fn Sum.finished(self, total: Int) -> Int {
  match @finish {
    :plain => total
    :negated => (-total).floor_mod(1 << @adder.bits)
    :inverted => (1 << @adder.bits) - 1 - total
  }
}

pub fn Sum.check(self, bytes: [u8]) -> u64 {
  claim if @adder.word is :byte and @adder.holds(@start) { result == @check_of(bytes) }

  u64(@finished(@adder.total(@start, bytes)))
}

pub spec fn Sum.check_of(self, bytes: [u8]) -> Int { @finish_of(@adder.total_of(@start, bytes)) }

spec fn Sum.finish_of(self, total: Int) -> Int {
  match @finish {
    :plain => total
    :negated => if total == 0 { 0 } else { (1 << @adder.bits) - total }
    :inverted => (1 << @adder.bits) - 1 - total
  }
}

pub fn xor_check(start: u8, bytes: [u8]) -> u64 {
  claim result == xor_of(start, bytes)

  var total = start
  for byte in bytes { total ^= byte }
  total
}

pub spec fn xor_of(start: u8, bytes: [u8]) -> u8 {
  last = bytes.last() else return start
  xor_of(start, bytes[..bytes.size - 1]) ^ last
}

// Returns the start for which the XOR of the bytes fits every observation.
pub fn solve_xor(seen: [Observation]) -> u8? {
  start = try u8.of(xor_check(0, seen[0].covered) ^ seen[0].check)
  if seen.all(one => xor_check(start, one.covered) == one.check) { start } else { none }
}

// The sums that give a check of this size, each starting from 0.
fn sum_kinds(size: CheckSize) -> List<Sum> {
  var kinds = List<Sum>()
  bits = TotalBits.of(8 * size) else return kinds
  for word in Word.all {
    if word.size > size { continue }
    adder = Adder { word, bits, carry: :dropped }
    kinds.extend([Sum { adder }, Sum { adder, finish: :negated }])

    if word.size == size and size <= 2 {
      for carry in [Carry.remainder, Carry.added_back] {
        for finish in Finish.all {
          kinds.push(Sum { adder: Adder { word, bits, carry }, finish })
        }
      }
    }
  }

  kinds
}

// Whether another sum that's tried agrees with this one on every message. Listing both would leave
// a doubt that no sample could settle.
fn Sum.is_duplicate(self) -> Bool {
  if @adder.carry is :dropped { return false }

  // Modulo 65535, swapping each word's bytes just swaps those of the total, so the layout's byte
  // order already stands for the words'. Inverting keeps that true, but negating doesn't.
  if @finish is not :negated { return @adder.word is :low_16 }

  // Unless it starts from 0, a total with added carries is never 0. It's then one more than a
  // remainder, and negating it is inverting that remainder.
  @adder.carry is :added_back and @start != 0
}

// Without carries, inverting a total is negating one more than it. This picks the usual wording.
fn Sum.simplified(self) -> Sum {
  is_inversion = @adder.carry is :dropped and @finish is :negated and @start == 1
  if is_inversion { Sum { adder: @adder, finish: :inverted } } else { self }
}

// Returns the sum from 0 that differs from this one only in its start. As above, two kinds of
// inverted sum are negated sums that start from one more.
pub fn Sum.kind(self) -> Sum {
  match (@finish, @adder.carry) {
    (:inverted, :dropped) => Sum { adder: @adder, finish: :negated }
    (:inverted, :remainder) => Sum {
      adder: Adder { ..@adder, carry: :added_back },
      finish: :negated,
    }
    else => Sum { ..self, start: 0 }
  }
}

// Returns every sum that fits. The first observation gives the start, and the others test it.
pub fn solve_sums(seen: [Observation], size: CheckSize) -> List<Solved<Sum>> {
  sum_kinds(size).filter_map(kind => {
    missing = kind.finished(Int(seen[0].check)) - kind.adder.total(0, seen[0].covered)
    fitting = kind.adder.starts_like(missing)
      .map(start => Sum { ..kind, start }.simplified())
      .filter(
        sum => not sum.is_duplicate() and seen.all(one => sum.check(one.covered) == one.check)
      )
    Solved { chosen: try fitting.first(), alternative: fitting.get(1) }
  })
}

// One has read `p`, and the other `q`.
pub proof fn xors_keep_agreeing(a: u8, b: u8, p: [u8], q: [u8], rest: [u8]) {
  require xor_of(a, p) == xor_of(b, q)
  claim xor_of(a, p + rest) == xor_of(b, q + rest)
}

pub proof fn sums_keep_agreeing(a: Sum, b: Sum, p: [u8], q: [u8], rest: [u8]) {
  require a.kind() == b.kind(), a.adder.holds(a.start), b.adder.holds(b.start)
  require a.check_of(p) == b.check_of(q)
  claim a.check_of(p + rest) == b.check_of(q + rest)

  last = rest.last() else return
  before = rest[..rest.size - 1]
  sums_keep_agreeing(a, b, p, q, before)
  (x, y) = (a.adder.total_of(a.start, p + before), b.adder.total_of(b.start, q + before))
  prove a.adder.total_of(a.start, p + rest) == a.adder.added(x, last)
  prove b.adder.total_of(b.start, q + rest) == b.adder.added(y, last)
}
