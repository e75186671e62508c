// Describes recipes in words, completely enough to write the code from.
import ./catalog
import ./cyclic { Crc }
import ./framing { Framing }
import ./layout { Layout }
import ./recipe { Algorithm }
import ./running { Running }
import ./sums { Adder }

pub fn bytes_text(count: Int) -> Text { count.with_noun("byte", "bytes") }

fn hex(value: u64, bits: Int) -> Text { "0x{value.hex(bits.ceil_div(4)).upper_ascii()}" }

pub fn hex_pairs(bytes: [u8]) -> List<Text> { bytes.map(byte => u64(byte).hex(2).upper_ascii()) }

// All but the starting values.
pub fn method_text(algorithm: Algorithm) -> Text {
  match algorithm {
    :xor(_) => "XOR of bytes"
    :sum(sum) => "Sum of {adder_text(sum.adder)}" + match sum.finish {
      :plain => ""
      :negated => ", then negated (two's complement)"
      :inverted => ", then inverted"
    }
    :running(running) => {
      family = if running.adder.carry is :adler { "Adler" } else { "Fletcher" }
      "{family} sum of {adder_text(running.adder)}: a += each, b += a, check = b:a"
    }
    :crc(crc) => crc_text(crc)
  }
}

fn crc_text(crc: Crc) -> Text {
  width = crc.generator.width
  order = if crc.reflects_in { "low" } else { "high" }
  "CRC, {order} bit first: width={width} poly={hex(crc.generator.poly, width)}"
    + " refin={crc.reflects_in} refout={crc.reflects_out}"
}

fn adder_text(adder: Adder) -> Text {
  if adder.carry is :added_back {
    "{adder.word.plural} in {adder.bits} bits with end-around carry"
  } else {
    "{adder.word.plural} modulo {adder.modulus()}"
  }
}

pub fn start_text(algorithm: Algorithm) -> Text {
  match algorithm {
    :xor(start) => "start={hex(start, 8)}"
    :sum(sum) => "start={hex(u64(sum.start), sum.adder.bits)}"
    :running(Running { adder, first_start, second_start }) =>
      "a={hex(u64(first_start), adder.bits)} b={hex(u64(second_start), adder.bits)}"
    :crc(crc) => {
      width = crc.generator.width
      name = if catalog.name_of(crc) is some(known) { " ({known})" } else { "" }
      "init={hex(crc.init, width)} xorout={hex(crc.xorout, width)}{name}"
    }
  }
}

pub fn storage_text(layout: Layout, framing: Framing) -> Text {
  var text = if framing.is_bare() {
    "Stored in the last {counted_bytes(layout.size)}"
  } else if framing.digits is some(count) {
    letter_case = if framing.letter_case is some(known) { "{known.name}-case " } else { "" }
    "Stored as {count} {letter_case}hex digits"
  } else {
    "Stored as {bytes_text(layout.size)}"
  }

  if layout.size > 1 {
    text.add(if layout.order is :high_first { ", high byte first" } else { ", low byte first" })
  }

  if not framing.end.is_empty() { text.add(", and then {hex_pairs(framing.end).join(" ")}") }
  text + "."
}

pub fn coverage_text(layout: Layout) -> Text {
  head = "the first {counted_bytes(layout.head)}"
  tail = "the {counted_bytes(layout.tail)} before the check"
  match (layout.head, layout.tail) {
    (0, 0) => "covers every byte"
    (_, 0) => "skips {head}"
    (0, _) => "skips {tail}"
    else => "skips {head} and {tail}"
  }
}

fn counted_bytes(count: Int) -> Text {
  if count == 1 { "byte" } else { "{count} bytes" }
}
