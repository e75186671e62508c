// Running sums, such as Fletcher's and Adler's. The first total adds up the words, and the second
// adds up the first after each word. The second is the high half of the check.
import ./layout { CheckSize, Observation, Solved }
import ./sums { Adder, Carry, TotalBits, Word }

pub data Running { adder: Adder, first_start: Int = 0, second_start: Int = 0 }

fn Running.totals(self, bytes: [u8]) -> (Int, Int) {
  claim if @adder.word is :byte {
    result.0 == @adder.total_of(@first_start, bytes) and result.1 == @second_of(bytes)
  }

  var first = @first_start, second = @second_start
  spec var count = 0
  @adder.word.each_value(bytes, value => {
    // Both totals are right for the bytes that have been counted.
    invariant if @adder.word is :byte {
      0 <= count <= bytes.size
        and first == @adder.total_of(@first_start, bytes[..count])
        and second == @second_of(bytes[..count])
    }

    spec count += 1
    first = @adder.add(first, value)
    second = @adder.add(second, first)
  })

  (first, second)
}

pub spec fn Running.is_in_range(self) -> Bool {
  @adder.holds(@first_start) and @adder.holds(@second_start)
}

spec fn Running.second_of(self, bytes: [u8]) -> Int {
  claim if @is_in_range() { @adder.holds(result) }

  if bytes.is_empty() { return @second_start }
  @adder.added(@second_of(bytes[..bytes.size - 1]), @adder.total_of(@first_start, bytes))
}

pub spec fn Running.check_of(self, bytes: [u8]) -> Int {
  @second_of(bytes) * (1 << @adder.bits) + @adder.total_of(@first_start, bytes)
}

pub fn Running.check(self, bytes: [u8]) -> u64 {
  claim if @adder.word is :byte and @is_in_range() { result == @check_of(bytes) }

  (first, second) = @totals(bytes)
  (u64(second) << @adder.bits) | u64(first)
}

fn running_kinds(size: CheckSize) -> List<Adder> {
  var kinds = List<Adder>()
  bits = TotalBits.of(4 * size) else return kinds
  for word in Word.all {
    if 2 * word.size != size { continue }
    for carry in [Carry.dropped, Carry.remainder, Carry.added_back] {
      kinds.push(Adder { word, bits, carry })
    }
  }

  if size == 4 {
    for carry in [Carry.dropped, Carry.adler] { kinds.push(Adder { word: :byte, bits, carry }) }
  }

  kinds
}

// Returns the starting values with which the totals are congruent to the check's halves.
fn starts_for(adder: Adder, one: Observation) -> List<Running> {
  first = Int(one.check % (u64(1) << adder.bits))
  second = Int(one.check >> adder.bits)
  adder.starts_like(first - adder.total(0, one.covered)).flat_map(first_start => {
    (_, reached) = Running { adder, first_start }.totals(one.covered)
    adder.starts_like(second - reached)
      .map(second_start => Running { adder, first_start, second_start })
  })
}

// Returns every running sum that fits.
pub fn solve_running(seen: [Observation], size: CheckSize) -> List<Solved<Running>> {
  running_kinds(size).filter_map(adder => {
    fitting = starts_for(adder, seen[0])
      .filter(running => seen.all(one => running.check(one.covered) == one.check))

    // These starts are all congruent, so only zeros or no bytes at all show a difference.
    Solved { chosen: try fitting.first(), alternative: fitting.get(1) }
  })
}

// One has read `p`, and the other `q`.
pub proof fn running_sums_keep_agreeing(a: Running, b: Running, p: [u8], q: [u8], rest: [u8]) {
  require a.adder == b.adder, a.is_in_range(), b.is_in_range()
  require a.check_of(p) == b.check_of(q)
  claim a.adder.total_of(a.first_start, p + rest) == b.adder.total_of(b.first_start, q + rest)
    and a.second_of(p + rest) == b.second_of(q + rest)
}
