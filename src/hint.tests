import codec
import ./cyclic { Crc, Generator }
import ./devices { capture }
import ./layout { Layout }
import ./recipe { Recipe }

const xmodem = Recipe {
  layout: Layout { size: 2 },
  algorithm: :crc(Crc { generator: Generator { width: 16, poly: 0x1021 } }),
}

fn hint_for(input: Str, scope: Scope = Scope {}, given: Framing = Framing {}) -> Framing? {
  samples = Samples.parse(input, given)
  framing_to_try(input, samples, scope, search(samples, scope))
}

fn sent_with(framing: Framing) -> Text {
  capture(xmodem, [4, 4, 5, 6, 6, 9, 9, 9]).messages
    .map(message => {
      at = message.size - 2
      codec.hex(concat([message[..at], framing.sent_check(message[at..]), framing.end]))
    })
    .join("\n")
}

test "the device's own terminator and digits are found, alone or together" {
  framing = Framing { end: each("", "\r", "\r\n", "*~\r\n"), digits: each(none, some(4)) }
  expect hint_for(sent_with(framing)) == if framing.is_bare() { none } else { framing }
}

test "a terminator of five bytes isn't tried" {
  hint = hint_for(sent_with(Framing { end: "<eof>", digits: 4 }))
  expect hint is none
}

test "nothing is tried once --end or --digits is given" {
  input = sent_with(Framing { end: "\r\n", digits: 4 })
  expect hint_for(input, given: Framing { end: "\n" }) is none
}

test "only digits that agree with --size are tried" {
  framing = Framing { digits: 4 }
  expect hint_for(sent_with(framing), Scope { size: 2 }) == framing
  expect hint_for(sent_with(framing), Scope { size: 4 }) is none
}

test "digits aren't tried if the checks' cases differ" {
  lower = sent_with(Framing { digits: 4, letter_case: :lower })
  expect hint_for(lower) == Framing { digits: 4 }
  expect hint_for(lower + "\n" + sent_with(Framing { digits: 4 })) is none
}

test "a recipe that could be luck isn't worth a try" {
  expect hint_for("0102 03 0d\n1020 30 0d") is none
}
