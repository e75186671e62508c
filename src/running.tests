fn fletcher(word: Word) -> Running {
  Running { adder: Adder { word, bits: 8 * word.size, carry: :remainder } }
}

const adler = Running { adder: Adder { word: :byte, bits: 16, carry: :adler }, first_start: 1 }

test "published examples" {
  expect fletcher(:byte).check("abcde") == 0xc8f0
  expect fletcher(:low_16).check("abcde") == 0xf04fc729
  expect fletcher(:low_32).check("abcde") == 0xc8c6c527646362c6
  expect adler.check("Wikipedia") == 0x11e60398
}

test "Adler's totals are reduced" {
  // For n bytes of 255, the totals are 1 + 255n and n + 255n(n + 1)/2.
  expect adler.totals(List.filled(300, u8(255))) == (76_501 % 65521, 11_513_550 % 65521)
}

test "every kind of running sum is recovered" (others: List<List<u8>>, first: u32, second: u32) {
  messages = ([[]] + others).map(message => message + [1])
  for size in [2, 4, 8] {
    for adder in running_kinds(size) {
      running = Running {
        adder,
        first_start: Int(first) % adder.modulus(),
        second_start: Int(second) % adder.modulus(),
      }

      seen = messages.map(covered => Observation { covered, check: running.check(covered) })
      expect solve_running(seen, size).any(solved => solved.chosen == running)
    }
  }
}

test "Fletcher's sum with added carries may start from zeros or from ones" {
  adder = Adder { word: :byte, bits: 8, carry: :added_back }
  expect solve_running([Observation { covered: "abcde", check: 0xc8f0 }], 2)
    .has(Solved { chosen: Running { adder }, alternative: Running { adder, second_start: 255 } })
}

test "if the first total starts from ones, only no bytes at all show how the second starts" {
  adder = Adder { word: :byte, bits: 8, carry: :added_back }
  device = Running { adder, first_start: 255, second_start: 255 }
  messages: List<List<u8>> = [[0, 0], [1, 2, 3], []]
  seen = messages.map(covered => Observation { covered, check: device.check(covered) })
  expect solve_running(seen[..2], 2)
    .has(Solved { chosen: Running { ..device, second_start: 0 }, alternative: device })
  expect solve_running(seen, 2).has(Solved { chosen: device })
}
