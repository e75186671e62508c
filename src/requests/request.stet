// A request is a message that the user is asked to capture.
import ../layout { CheckSize }
import ../recipe { Recipe }

// What to capture: a message that starts with the given bytes, and has `open_size` more. Those are
// left to the device. The predictions take any of them that are data from `message`.
pub data Request { message: List<u8>, open_size: CheckSize } where open_size <= message.size

pub fn Request.given(self) -> [u8] { @message[..@message.size - @open_size] }

// Either device can send what's asked for, and nothing that's asked for fits both.
pub spec fn Request.decides_between(self, a: Recipe, b: Recipe) -> Bool {
  max(a.layout.size, b.layout.size) <= @open_size and every capture: List<u8> {
    if capture.size == @message.size and capture.starts_with(@given()) {
      not (a.reproduces(capture) and b.reproduces(capture))
    }
  }
}
