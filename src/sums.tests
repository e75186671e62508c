const byte_adder = Adder { word: :byte, bits: 8, carry: :dropped }

const internet = Sum {
  adder: Adder { word: :high_16, bits: 16, carry: :added_back },
  finish: :inverted,
}

test "published examples" {
  // An Intel HEX record, RFC 1071's example, and an NMEA sentence.
  expect Sum { adder: byte_adder, finish: :negated }.check([3, 0, 0x30, 0, 2, 0x33, 0x7a]) == 0x1e
  expect internet.check([0, 1, 0xf2, 3, 0xf4, 0xf5, 0xf6, 0xf7]) == 0x220d
  expect xor_check(0, "GPGLL,4916.45,N,12311.12,W,225444,A") == 0x31
}

test "a short last word is filled out with zeros" {
  expect Adder { word: :high_16, bits: 16, carry: :dropped }.total(0, [1, 2, 3]) == 0x0402
  expect Adder { word: :low_16, bits: 16, carry: :dropped }.total(0, [1, 2, 3]) == 0x0204
}

test "a total of bytes matches plain arithmetic" (bytes: List<u8>) {
  exact = bytes.sum(byte => Int(byte))
  var folded = exact
  while folded > 255 { folded = folded / 256 + folded % 256 }

  expect byte_adder.total(0, bytes) == exact % 256
  expect Adder { ..byte_adder, carry: :remainder }.total(0, bytes) == exact % 255
  expect Adder { ..byte_adder, carry: :added_back }.total(0, bytes) == folded
}

test "every kind of sum is recovered" (first: List<u8>, others: List<List<u8>>, start: u32) {
  messages = [first + [1]] + others.map(message => message + [1])
  for size in 1..=4 {
    for kind in sum_kinds(size) {
      sum = Sum { ..kind, start: Int(start) % kind.adder.modulus() }.simplified()
      seen = messages.map(covered => Observation { covered, check: sum.check(covered) })
      expect solve_sums(seen, size).any(solved => solved.chosen == sum) == not sum.is_duplicate()
    }
  }
}

test "only a message of zeros shows whether a sum with added carries starts from all ones" {
  from_ones = Sum { ..internet, start: 0xffff }
  messages: List<List<u8>> = [[1, 2], [0, 0]]
  seen = messages.map(covered => Observation { covered, check: from_ones.check(covered) })
  expect solve_sums(seen[..1], 2).has(Solved { chosen: internet, alternative: from_ones })
  expect solve_sums(seen, 2).has(Solved { chosen: from_ones })
}
