// Proves that two CRCs which differ only in their starts agree for ever, if they do twice in a row.
part of cyclic

// One has read `p`, and the other `q`. What their registers differ by is shifted along by itself,
// whatever comes next. If a byte of shifts leaves it as it was, xorout goes on making up for it.
pub proof fn crcs_keep_agreeing(a: Crc, b: Crc, p: [u8], q: [u8], rest: [u8]) {
  require are_alike(a, b)
  require a.check_of(p) == b.check_of(q) and a.check_of(p + [0]) == b.check_of(q + [0])
  claim a.check_of(p + rest) == b.check_of(q + rest)

  checks_show_the_difference(a, b, p, q, [0])
  difference_is_shifted(a, b, p, q, 0)
  difference_stays(a, b, p, q, rest)
  checks_show_the_difference(a, b, p, q, rest)
}

pub spec fn are_alike(a: Crc, b: Crc) -> Bool { a == Crc { ..b, init: a.init, xorout: a.xorout } }

spec fn difference(a: Crc, b: Crc, p: [u8], q: [u8]) -> u64 {
  a.register_after(p) ^ b.register_after(q)
}

proof fn difference_stays(a: Crc, b: Crc, p: [u8], q: [u8], rest: [u8]) {
  require are_alike(a, b)
  require shifted(difference(a, b, p, q), a.at_top(a.generator.poly), 8) == difference(a, b, p, q)
  claim difference(a, b, p + rest, q + rest) == difference(a, b, p, q)

  last = rest.last() else return
  before = rest[..rest.size - 1]
  difference_stays(a, b, p, q, before)
  difference_is_shifted(a, b, p + before, q + before, last)
}

proof fn difference_is_shifted(a: Crc, b: Crc, p: [u8], q: [u8], byte: u8) {
  require are_alike(a, b)
  claim difference(a, b, p + [byte], q + [byte])
    == shifted(difference(a, b, p, q), a.at_top(a.generator.poly), 8)

  poly = a.at_top(a.generator.poly)
  (x, y) = (a.register_after(p) ^ a.placed(byte), b.register_after(q) ^ a.placed(byte))

  // The same byte goes into both registers, so it cancels.
  prove a.register_after(p + [byte]) == shifted(x, poly, 8)
  prove b.register_after(q + [byte]) == shifted(y, poly, 8)
  prove x ^ y == difference(a, b, p, q)
  shifting_is_linear(x, y, poly, 8)
}

proof fn shifting_is_linear(x: u64, y: u64, poly: u64, count: Size) {
  claim shifted(x, poly, count) ^ shifted(y, poly, count) == shifted(x ^ y, poly, count)

  if count > 0 { shifting_is_linear(x, y, poly, count - 1) }
}

proof fn checks_show_the_difference(a: Crc, b: Crc, p: [u8], q: [u8], rest: [u8]) {
  require are_alike(a, b), a.check_of(p) == b.check_of(q)
  claim (a.check_of(p + rest) == b.check_of(q + rest))
    == (difference(a, b, p + rest, q + rest) == difference(a, b, p, q))

  (x, y) = (a.register_after(p), b.register_after(q))
  (u, v) = (a.register_after(p + rest), b.register_after(q + rest))
  register_stays_at_top(a, p)
  register_stays_at_top(b, q)
  register_stays_at_top(a, p + rest)
  register_stays_at_top(b, q + rest)
  outputs_agree_by_difference(a, b, x, y)
  outputs_agree_by_difference(a, b, u, v)
  showing_is_linear(a, x, y)
  showing_is_linear(a, u, v)
  showing_is_one_to_one(a, x ^ y, u ^ v)
}

proof fn outputs_agree_by_difference(a: Crc, b: Crc, x: u64, y: u64) {
  require are_alike(a, b)
  claim (a.output(x) == b.output(y)) == (a.shown(x ^ y) == a.xorout ^ b.xorout)

  showing_is_linear(a, x, y)
  xor_cancels(a.shown(x), a.xorout, a.shown(y), b.xorout)
}

proof fn xor_cancels(x: u64, y: u64, u: u64, v: u64) { claim (x ^ y == u ^ v) == (x ^ u == y ^ v) }

proof fn showing_is_one_to_one(crc: Crc, x: u64, y: u64) {
  require ends_in_zeros(x, 64 - crc.generator.width), ends_in_zeros(y, 64 - crc.generator.width)
  claim (crc.shown(x) == crc.shown(y)) == (x == y)

  showing_is_linear(crc, x, y)
}

// The check before xorout is applied.
spec fn Crc.shown(self, register: u64) -> u64 {
  reflected_if(@reflects_out, register >> (64 - @generator.width), @generator.width)
}

proof fn showing_is_linear(crc: Crc, x: u64, y: u64) {
  claim crc.shown(x ^ y) == crc.shown(x) ^ crc.shown(y)
  claim if ends_in_zeros(x, 64 - crc.generator.width)
      and ends_in_zeros(y, 64 - crc.generator.width) {
    ends_in_zeros(x ^ y, 64 - crc.generator.width)
  }
}

spec fn ends_in_zeros(value: u64, count: Int) -> Bool {
  0 <= count < 64 and value & ((u64(1) << count) - 1) == 0
}

// A byte may reach below a narrow register, but its eight shifts bring it all back up.
proof fn register_stays_at_top(crc: Crc, bytes: [u8]) {
  claim ends_in_zeros(crc.register_after(bytes), 64 - crc.generator.width)

  last = bytes.last() else return
  spare = 64 - crc.generator.width
  register_stays_at_top(crc, bytes[..bytes.size - 1])
  loaded = crc.register_after(bytes[..bytes.size - 1]) ^ crc.placed(last)
  shifts_add_zeros(loaded, crc.at_top(crc.generator.poly), min(spare, 56), spare, 8)
}

proof fn shifts_add_zeros(register: u64, poly: u64, had: Size, spare: Size, count: Size) {
  require had <= spare, ends_in_zeros(register, had), ends_in_zeros(poly, spare)
  claim ends_in_zeros(shifted(register, poly, count), min(had + count, spare))

  if count == 0 { return }
  shifts_add_zeros(register, poly, had, spare, count - 1)
  shift_adds_a_zero(shifted(register, poly, count - 1), poly, min(had + count - 1, spare), spare)
}

proof fn shift_adds_a_zero(register: u64, poly: u64, had: Size, spare: Size) {
  require had <= spare < 64, ends_in_zeros(register, had), ends_in_zeros(poly, spare)
  claim ends_in_zeros(shift(register, poly), min(had + 1, spare))

  count = min(had + 1, spare)
  prove ends_in_zeros(register <<% 1, count) by bits
}
