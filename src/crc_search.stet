// Finds the CRCs that fit one layout, over every width and bit order.
import ./catalog
import ./cyclic { Crc, Width }
import ./generators { Reading, candidates }
import ./layout { CheckSize, Observation, Solved }
import ./starts { solve_starts }

// If it isn't complete, the samples left some generator open, and only well-known ones were tried.
pub data CrcSolutions { solved: List<Solved<Crc>> = [], is_complete: Bool = true }

pub fn solve_crcs(seen: [Observation], size: CheckSize) -> CrcSolutions {
  claim if result.is_complete {
    every reading in readings(seen, size) { candidates(seen, reading) is not none }
  }

  var solutions = CrcSolutions {}
  for reading in readings(seen, size) {
    Reading { width, reflects_in, reflects_out } = reading
    found = candidates(seen, reading)
    if found is none { solutions.is_complete = false }
    for generator in found else catalog.generators_of(width) {
      blank = Crc { generator, reflects_in, reflects_out }
      if is_duplicate(blank) { continue }
      if solve_starts(seen, blank) is some(solved) { solutions.solved.push(solved) }
    }
  }

  solutions
}

// A CRC that doesn't fill its bytes sits in their low bits, so the others are 0 in every sample.
fn readings(seen: [Observation], size: CheckSize) -> List<Reading> {
  var used_bits = u64(0), readings = List<Reading>()
  for one in seen { used_bits |= one.check }
  for bits in max(8 * size - 7, used_bits.bit_width())..=8 * size {
    width = Width.of(bits) else continue
    for reflects_in in [false, true] {
      for reflects_out in [false, true] {
        readings.push(Reading { width, reflects_in, reflects_out })
      }
    }
  }

  readings
}

// The generator x^width + 1 just XORs words together. If they line up with the bytes, reflecting
// them gives nothing that another reading doesn't. With 8 bits, it's reported as an XOR of bytes.
fn is_duplicate(crc: Crc) -> Bool {
  width = crc.generator.width
  if crc.generator.poly != 1 or (width != 4 and width % 8 != 0) { return false }
  crc.reflects_in or (width == 8 and not crc.reflects_out)
}
