// The raw material of an invented message: a sample to build on, and the bytes that may go in it.
import random

// These are easy to read in a request, and are seldom a frame's delimiters.
const plain_bytes = "0123456789ABCDEFGHIJKLMNOPQRSTUVWXYZabcdefghijklmnopqrstuvwxyz"

// The bytes that a request may invent. A printable one adds half as much to a sum at most, so it
// takes a longer message to overflow.
pub table Alphabet | lowest: u8 | highest: u8 | stretches: List<Size> {
  printable        | ' '        | '~'         | [1, 2]
  every_byte       | 0          | 0xff        | [1]
}

pub fn Alphabet.has(self, byte: u8) -> Bool { @lowest <= byte <= @highest }

pub fn Alphabet.random_bytes(self, edit rng: random.Rng, count: Size) -> List<u8> {
  match self {
    :printable => rng.bytes(count).map(byte => plain_bytes[byte % plain_bytes.size])
    :every_byte => rng.bytes(count)
  }
}

// A sample to build on, and which of its bytes may be changed.
pub data Template { bytes: List<u8>, is_free: List<Bool> }

// Puts a digit in place of each free byte that isn't in the alphabet.
pub fn Template.within(self, alphabet: Alphabet) -> Template {
  filler = @bytes.map(byte => if alphabet.has(byte) { byte } else { u8('0') })
  Template { ..self, bytes: @filled(filler) }
}

pub fn Template.filled(self, filler: [u8]) -> List<u8> {
  List.filled_by(@bytes.size, at => if @is_free[at] { filler[at] } else { @bytes[at] })
}
