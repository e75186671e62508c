import random
import ./devices { drawn_crc }

const modbus = Crc {
  generator: Generator { width: 16, poly: 0x8005 },
  init: 0xffff,
  reflects_in: true,
  reflects_out: true,
}

fn solved_from(crc: Crc, sizes: [Size]) -> Solved<Crc> {
  var rng = random.new(1), messages = List<List<u8>>()
  for size in sizes { messages.push(rng.bytes(size)) }
  seen = messages.map(covered => Observation { covered, check: crc.check(covered) })
  solve_starts(seen, Crc { ..crc, init: 0, xorout: 0 }) else panic("no starting values fit")
}

test "neighboring lengths settle the starting values" {
  expect solved_from(modbus, [4, 5]) == Solved { chosen: modbus }

  odd = Crc { generator: Generator { width: 32, poly: 0x04c1_1db7 }, init: 0x1234_5678, xorout: 99 }
  expect solved_from(odd, [4, 5]) == Solved { chosen: odd }
}

test "one length leaves an alternative, and the customary values come first" {
  solved = solved_from(modbus, [6, 6, 6])
  expect solved.chosen == modbus and solved.alternative is not none
}

test "lengths that differ by the generator's period are as bad as one length" {
  // x^127 is 1 modulo this generator.
  smbus = Crc { generator: Generator { width: 8, poly: 7 } }
  expect solved_from(smbus, [2, 129]).alternative is not none
  expect solved_from(smbus, [2, 128]).alternative is none
}

test "checks that no starting values explain are refused" {
  seen = [Observation { covered: "a", check: 0 }, Observation { covered: "b", check: 0 }]
  expect solve_starts(seen, Crc { ..modbus, init: 0 }) is none
}

type SmallWidth = Int where 3 <= it <= 8

test "solving for the starts agrees with trying every init" (
  width: SmallWidth,
  bits: [u8; 3],
  reflects_out: Bool,
  sizes: [u8; 3],
) {
  device = drawn_crc(width, bits.map(byte => u64(byte) << 56), false, reflects_out)
  generator = device.generator
  blank = Crc { generator, reflects_out }
  lengths = sizes.map(size => Size(size % 16))

  // With one generator, the checks of zeros at each length decide all other checks.
  zeros = [u8(0); 20]
  var behaviors = Map<List<u64>, Int>()
  for init in 0..=generator.ones() {
    started = Crc { ..blank, init }
    first = zeros[..lengths[0]]
    crc = Crc { ..started, xorout: started.check(first) ^ device.check(first) }
    if lengths.all(size => crc.check(zeros[..size]) == device.check(zeros[..size])) {
      behaviors.increment(List.filled_by(20, size => crc.check(zeros[..size])))
    }
  }

  solved = solved_from(device, lengths)
  chosen = List.filled_by(20, size => solved.chosen.check(zeros[..size]))
  expect behaviors.get(chosen) == equivalent_pairs(generator)
  expect (solved.alternative is none) == (behaviors.size == 1)
  if solved.alternative is some(alternative) {
    other = List.filled_by(20, size => alternative.check(zeros[..size]))
    expect other != chosen and behaviors.has(other)
  }
}
