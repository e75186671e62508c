import ./cyclic { Crc, Generator }
import ./devices { capture }
import ./layout { Layout }
import ./recipe { Recipe }
import ./search { Scope, search }
import ./sums { Adder, Sum }

const xmodem = Recipe {
  layout: Layout { size: 2, head: 2 },
  algorithm: :crc(Crc { generator: Generator { width: 16, poly: 0x1021 } }),
}

fn sum_with(adder: Adder) -> Recipe {
  Recipe { layout: Layout { size: 1 }, algorithm: :sum(Sum { adder }) }
}

fn doubts_about(samples: Samples, scope: Scope = Scope {}) -> List<Doubt> {
  doubts(samples, search(samples, scope), 10)
}

test "varied samples leave no doubt" {
  expect doubts_about(capture(xmodem, [4, 4, 5, 6, 6, 9])) == []
}

test "however many samples there are, one length leaves a CRC's start open" {
  expect doubts_about(capture(xmodem, List.filled(50, 6))) == [:one_length, :open_crc_start]
}

test "a sum isn't settled by one length either" {
  recipe = sum_with(Adder { word: :byte, bits: 8, carry: :dropped })
  expect doubts_about(capture(recipe, List.filled(50, 6))) == [:one_length]
}

test "a header that never changes may or may not be covered" {
  samples = capture(xmodem, [4, 4, 5, 6, 6, 9], header: [0xaa, 0x55])
  expect doubts_about(samples) == [:several_fit, :constant_bytes]
}

test "a sum with an end-around carry has a rival start" {
  recipe = sum_with(Adder { word: :byte, bits: 8, carry: :added_back })
  expect doubts_about(capture(recipe, [4, 4, 5, 6, 6, 9])) == [:several_fit, :open_sum_start]
}

test "two samples leave nearly everything open" {
  expect doubts_about(capture(xmodem, [4, 5]))[..3]
    == [:several_fit, :incomplete_search, :could_be_luck]
}
