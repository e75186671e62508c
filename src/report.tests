import random

// Repetitive bytes make the algebra degenerate, which random ones almost never do.
table Byte | value: u8 {
  zero     | 0
  one      | 1
  high     | 0x80
  ones     | 0xff
}

test "any samples get a report, and one length is never settled" (
  first: List<Byte>,
  others: List<List<Byte>>,
) {
  messages = ([first] + others).map(bytes => bytes.first_items(12).map(byte => byte.value))
  samples = Samples.of(messages.map(message => message + [0]))
  scope = Scope { max_head: 2, max_tail: 1 }
  text = report(samples, scope, search(samples, scope), 10)
  if samples.have_one_length() { expect not text.contains("Settled") }
  expect text.contains("Not settled") == text.contains("capture a message")
}

test "large sizes are written alike" {
  samples = Samples.of([List.filled(1000, u8(0)), List.filled(2000, u8(0))])
  expect describe_samples(samples) == "Read 2 samples of 1,000 to 2,000 bytes."
}

test "messages that have no check at all are never settled" {
  var rng = random.new(u64(each(0..40))), messages = List<List<u8>>()
  for _ in 0..8 {
    messages.push(rng.bytes(3 + rng.below(3)))
    samples = Samples.of(messages)
    findings = search(samples, Scope {})
    expect not conclusion(samples, Scope {}, findings, 10).starts_with("Settled")
    expect messages.size < 3 or findings.fits.all(fit => fit.could_be_luck())
  }
}

test "however short the frames, each that's predicted has the sync bytes before its check" (
  sync_bytes: (Byte, List<Byte>),
  first: List<Byte>,
  others: List<List<Byte>>,
) {
  sync = ([sync_bytes.0] + sync_bytes.1.first_items(2)).map(byte => byte.value)
  messages = ([first] + others).map(bytes => sync + bytes.first_items(5).map(byte => byte.value))
  samples = Samples.of(messages.map(message => message + [0]), Framing { sync })
  scope = Scope { max_head: 3 }
  text = report(samples, scope, search(samples, scope), 10)
  (_, some(asked)) = text.cut_text("such as:\n  ") else return
  expect asked.starts_with(hex_pairs(sync).join(" "))

  size = asked.lines()[0].words().count()
  for line in asked.lines().filter(line => line.contains("]  by ")) {
    expect line.cut(']').0.words().count() <= size - sync.size
  }
}
