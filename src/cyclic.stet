// Cyclic redundancy checks, with the parameters that CRC catalogs use (the Rocksoft model).
part proofs/cyclic

pub type Width = Int where 3 <= it <= 64

// The generator polynomial. `poly` leaves out its top term, x^width.
pub data Generator { width: Width, poly: u64 }

pub data Crc {
  generator: Generator,
  init: u64 = 0,
  reflects_in: Bool = false,   // Each byte is read low bit first.
  reflects_out: Bool = false,  // The register's bits are reversed before xorout is applied.
  xorout: u64 = 0,
}

pub fn Generator.ones(self) -> u64 { u64.max_value() >> (64 - @width) }

// One step of the shift register, which multiplies by x modulo the generator.
pub inline fn Generator.times_x(self, register: u64) -> u64 {
  top_bit = (register >> (@width - 1)) & 1
  ((register <<% 1) & @ones()) ^ (@poly *% top_bit)
}

// Multiplies modulo the generator.
pub fn Generator.times(self, a: u64, b: u64) -> u64 {
  var product = u64(0)
  for bit in reverse 0..b.bit_width() { product = @times_x(product) ^ (a *% ((b >> bit) & 1)) }
  product
}

// Returns x^n modulo the generator.
pub fn Generator.power_of_x(self, n: u64) -> u64 {
  var power = u64(1)
  for bit in reverse 0..n.bit_width() {
    power = @times(power, power)
    if (n >> bit) & 1 == 1 { power = @times_x(power) }
  }

  power
}

pub fn Generator.divides(self, other: Generator) -> Bool {
  var remainder = u64(1)
  for bit in reverse 0..other.width { remainder = @times_x(remainder) ^ ((other.poly >> bit) & 1) }
  remainder == 0
}

pub fn reflected_if(is_reflected: Bool, value: u64, width: Width) -> u64 {
  if is_reflected { value.reverse_bits() >> (64 - width) } else { value }
}

pub fn Crc.check(self, bytes: [u8]) -> u64 {
  claim result == @check_of(bytes)

  // The register is kept at the top of the word, so a whole byte can go in at any width.
  spare = 64 - @generator.width
  poly = @generator.poly << spare
  var register = @init << spare
  for at, byte in bytes {
    invariant register == @register_after(bytes[..at])

    register ^= @placed(byte)
    spec loaded = register
    for count in 0..8 {
      invariant register == shifted(loaded, poly, count)

      register = shift(register, poly)
    }
  }

  @output(register)
}

inline fn Crc.placed(self, byte: u8) -> u64 {
  u64(if @reflects_in { byte.reverse_bits() } else { byte }) << 56
}

inline fn shift(register: u64, poly: u64) -> u64 {
  (register <<% 1) ^ (poly & (u64(0) -% (register >> 63)))
}

fn Crc.output(self, register: u64) -> u64 {
  reflected_if(@reflects_out, register >> (64 - @generator.width), @generator.width) ^ @xorout
}

pub spec fn Crc.check_of(self, bytes: [u8]) -> u64 { @output(@register_after(bytes)) }

spec fn Crc.register_after(self, bytes: [u8]) -> u64 {
  last = bytes.last() else return @at_top(@init)
  shifted(@register_after(bytes[..bytes.size - 1]) ^ @placed(last), @at_top(@generator.poly), 8)
}

spec fn Crc.at_top(self, value: u64) -> u64 { value <<% (64 - @generator.width) }

spec fn shifted(register: u64, poly: u64, count: Int) -> u64 {
  if count <= 0 { register } else { shift(shifted(register, poly, count - 1), poly) }
}
