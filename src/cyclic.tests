import crc
import ./devices { drawn_generator }
import ./poly { Poly }

fn remainder(poly: Poly, generator: Generator) -> u64 {
  poly.modulo(Poly.power(generator.width).plus(Poly.of(generator.poly))).low_terms()
}

test "CRC-32 agrees with the standard library's" (bytes: List<u8>) {
  generator = Generator { width: 32, poly: 0x04c1_1db7 }
  ones = generator.ones()
  crc32 = Crc { generator, init: ones, reflects_in: true, reflects_out: true, xorout: ones }
  expect crc32.check(bytes) == crc.crc32(0, bytes)
}

test "CRC-12/UMTS reflects only its result" {
  umts = Crc { generator: Generator { width: 12, poly: 0x80f }, reflects_out: true }
  expect umts.check("123456789") == 0xdaf
}

// The solver's algebra rests on this.
test "the register is a remainder" (
  width: Width,
  bits: [u64; 2],
  bytes: List<u8>,
  reflects_in: Bool,
) {
  generator = drawn_generator(width, bits[0])
  init = bits[1] & generator.ones()
  message = Poly.of_bytes(bytes, reflects_in).shifted(width)
  expect Crc { generator, init, reflects_in }.check(bytes)
    == remainder(message.plus(Poly.of(init).shifted(8 * bytes.size)), generator)
}

test "arithmetic in one word agrees with long polynomials" (width: Width, bits: [u64; 3], n: u8) {
  generator = drawn_generator(width, bits[0])
  (a, b) = (bits[1] & generator.ones(), bits[2] & generator.ones())
  expect generator.times(a, b) == remainder(Poly.of(a).times(Poly.of(b)), generator)
  expect generator.power_of_x(n) == remainder(Poly.power(n), generator)
}

test "a generator divides another just if there's no remainder" (
  widths: [Width; 2],
  bits: [u64; 2],
) {
  (short, long) = (drawn_generator(widths[0], bits[0]), drawn_generator(widths[1], bits[1]))
  expect short.divides(long)
    == (remainder(Poly.power(long.width).plus(Poly.of(long.poly)), short) == 0)
  expect short.divides(short)
}
