// Running sums, such as Fletcher's and Adler's. The first total adds up the words, and the second
// adds up the first after each word. The second is the high half of the check.
import ./layout { CheckSize, Observation, Solved }
import ./sums { Adder, Carry, TotalBits, Word }

pub data Running { adder: Adder, first_start: Int = 0, second_start: Int = 0 }

fn Running.totals(self, bytes: [u8]) -> (Int, Int) {
  var first = @first_start, second = @second_start
  @adder.word.each_value(bytes, value => {
    first = @adder.add(first, value)
    second = @adder.add(second, first)
  })

  (first, second)
}

pub fn Running.check(self, bytes: [u8]) -> u64 {
  (first, second) = @totals(bytes)
  (u64(second) << @adder.bits) | u64(first)
}

fn running_kinds(size: CheckSize) -> List<Adder> {
  var kinds = List<Adder>()
  bits = TotalBits.of(4 * size) else return kinds
  for word in Word.all {
    if 2 * word.size != size { continue }
    for carry in [Carry.dropped, Carry.remainder, Carry.added_back] {
      kinds.push(Adder { word, bits, carry })
    }
  }

  if size == 4 {
    for carry in [Carry.dropped, Carry.adler] { kinds.push(Adder { word: :byte, bits, carry }) }
  }

  kinds
}

// Returns the starting values with which the totals are congruent to the check's halves.
fn starts_for(adder: Adder, one: Observation) -> List<Running> {
  first = Int(one.check % (u64(1) << adder.bits))
  second = Int(one.check >> adder.bits)
  adder.starts_like(first - adder.total(0, one.covered)).flat_map(first_start => {
    (_, reached) = Running { adder, first_start }.totals(one.covered)
    adder.starts_like(second - reached)
      .map(second_start => Running { adder, first_start, second_start })
  })
}

// Returns every running sum that fits.
pub fn solve_running(seen: [Observation], size: CheckSize) -> List<Solved<Running>> {
  running_kinds(size).filter_map(adder => {
    fitting = starts_for(adder, seen[0])
      .filter(running => seen.all(one => running.check(one.covered) == one.check))

    // These starts are all congruent, so only zeros or no bytes at all show a difference.
    Solved { chosen: try fitting.first(), rival: fitting.get(1) }
  })
}
