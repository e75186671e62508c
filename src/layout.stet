// Says where a message's check is, and which of its bytes the check covers:
//
//   | head | covered bytes | tail | check |
must only panic explicitly

pub const max_check_size = 8

pub type CheckSize = Int where 1 <= it <= max_check_size
pub type ByteOrder = high_first | low_first

pub data Layout { size: CheckSize, order: ByteOrder = :high_first, head: Size = 0, tail: Size = 0 }

// What one sample says under a layout: these bytes gave this number.
pub data Observation { covered: [u8], check: u64 }

// A solver's answer. The alternative has other starting values, fits the same observations, and
// gives another check for some message.
pub data Solved<T> { chosen: T, alternative: T? = none }

// The bytes of a message that aren't covered.
pub fn Layout.overhead(self) -> Int { @head + @tail + @size }

pub fn Layout.covered(self, message: [u8]) -> [u8] {
  require message.size >= @overhead()

  message[@head..message.size - @size - @tail]
}

// Returns the message with zeros for the bytes that are skipped.
pub fn Layout.blanked(self, message: [u8]) -> List<u8> {
  require message.size >= @overhead()
  claim result.size == message.size
  claim @covered(result) == @covered(message)
  claim result[message.size - @size..] == message[message.size - @size..]

  var blank = copy message
  blank[..@head].fill(0)
  blank[message.size - @size - @tail..message.size - @size].fill(0)
  blank
}

pub fn Layout.observe(self, message: [u8]) -> Observation {
  require message.size >= @overhead()

  check = number_from(message[message.size - @size..], @order)
  Observation { covered: @covered(message), check }
}

pub fn number_from(bytes: [u8], order: ByteOrder) -> u64 {
  require bytes.size <= 8

  var number = u64(0)
  for at, byte in bytes { number |= u64(byte) <<% shift_of(at, bytes.size, order) }
  number
}

// Returns the low `size` bytes of a number.
pub fn bytes_of(number: u64, size: CheckSize, order: ByteOrder) -> List<u8> {
  claim result.size == size

  var bytes = List<u8>()
  for at in 0..size { bytes.push(u8.wrap(number >> shift_of(at, size, order))) }
  bytes
}

fn shift_of(at: Size, size: Size, order: ByteOrder) -> Int {
  require at < size <= 8

  8 * if order is :low_first { at } else { size - 1 - at }
}

test "a layout picks out the covered bytes and the check" {
  message: List<u8> = [0xaa, 1, 2, 3, 0x12, 0x34]
  seen = Layout { size: 2, order: :low_first, head: 1, tail: 1 }.observe(message)
  expect seen.covered == [1, 2] and seen.check == 0x3412
  expect Layout { size: 2 }.observe(message).check == 0x1234
}

test "a number's bytes read back" (number: u64, size: CheckSize, order: ByteOrder) {
  expect number_from(bytes_of(number, size, order), order)
    == number & (u64.max_value() >> (64 - 8 * size))
}
