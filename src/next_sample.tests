import ./cyclic { Crc, Generator }
import ./devices { capture, crc_16, running_sum }
import ./layout { CheckSize, Layout }
import ./search { Scope, search }
import ./sums { Adder, Sum }

fn advice_for(samples: Samples) -> Text {
  next_sample_text(samples, search(samples, Scope {}).fits)
}

test "a request that separates no recipes isn't said to separate them" {
  advice = advice_for(capture(crc_16, [4, 4, 5, 6, 6, 9]))
  expect advice.starts_with("No message that was tried separates the first recipe from the others.")
  expect not advice.contains("To separate them")
}

test "a request that's unlike the samples says how" {
  with_header = capture(crc_16, [4, 4, 5, 6, 6, 9, 9, 9], header: [0xaa, 0x55])
  expect advice_for(with_header).contains("\nThat changes bytes that are fixed in the samples.")

  adler = running_sum(Adder { word: :byte, bits: 16, carry: :adler })
  expect advice_for(capture(adler, [4, 4, 5, 6, 6, 9]))
    .ends_with("\nMessages as short as the samples didn't separate them.")
}

const unusual_crc = Recipe {
  layout: Layout { size: 2 },
  algorithm: :crc(Crc { generator: Generator { width: 16, poly: 0x1021 }, init: 0x1234 }),
}

test "a start that rests on one length calls for the next length that no sample has" {
  (other, wanted) = each((4, 5), (5, 7), (7, 8), (9, 7))
  expect advice_for(capture(unusual_crc, [6, 6, 6, 6, 6, other]))
    .starts_with("For more evidence, capture a message of {wanted + 2} bytes")
}

test "a start that rests on one length only calls for a new length that a length field can count" {
  (count, asked) =
    each((u8(0xfd), "10 bytes, such as:\n  FF"), (u8(0xfe), "8 bytes, such as:\n  FE"))
  short = capture(unusual_crc, [6, 6, 6, 6], header: [count])
  long = capture(unusual_crc, [7, 7, 7, 7], 2, [count + 1])
  samples = Samples.of(short.messages + long.messages)
  expect next_sample_text(samples, search(samples, Scope { max_head: 0 }).fits)
    .starts_with("For more evidence, capture a message of {asked}")
}

fn caution_without_data(sizes: [CheckSize]) -> Text {
  suggestion = Suggestion { request: Request { message: [0], open_size: 1 }, departure: :emptied }
  caution(suggestion, sizes.map(size => Recipe { ..crc_16, layout: Layout { size } }))
}

test "what may do without a message that has no data goes by the lengths of the checks" {
  condition = "\nThat has no covered bytes. If the device never sends such a message"
  expect caution_without_data([3, 3]) == "{condition}, any of these may do."
  expect caution_without_data([3, 2, 3]) == "{condition}, any with a check of 3 bytes may do."
  expect caution_without_data([3, 2, 4]) == "\nThat has no covered bytes."
}

test "as text, a request has one ? for each open byte or digit" {
  request = Request { message: concat(["$GPHDT,27.4,T*", [4]]), open_size: 1 }
  nmea = Framing { digits: 2, is_text: true }
  expect pattern_text(request, nmea) == "$GPHDT,27.4,T*??"
  expect ending_text([4], 1, nmea) == "[04]"

  raw = Framing { end: "]\r", is_text: true }
  expect pattern_text(Request { message: "a? b", open_size: 1 }, raw) == `a\x3F ?\x5D\x0D`
  expect ending_text("a[b", 2, raw) == `a[\x5Bb]\x5D\x0D`
}

// Only a message of zeros, or one with no data, tells this sum's start from all ones.
fn advice_for_carried_sum(lines: [Str]) -> Text {
  adder = Adder { word: :byte, bits: 8, carry: :added_back }
  recipe = Recipe { layout: Layout { size: 1 }, algorithm: :sum(Sum { adder }) }
  alternative = Recipe { ..recipe, algorithm: :sum(Sum { adder, start: 255 }) }
  messages = lines.map(line => recipe.signed(concat([line, [0]])))
  samples = Samples.of(messages, Framing { is_text: true })
  next_sample_text(samples, [Fit { recipe, alternative, spare_bits: 16 }])
}

test "no recipe is said to do if bytes like the samples' were only passed over as unprintable" {
  expect advice_for_carried_sum(["on", "off", "reset"])
    .ends_with("If the device never sends such a message, any of these may do.")
  expect advice_for_carried_sum(["on", "off", "set\u{1}"]).ends_with("\nThat has no covered bytes.")
}
