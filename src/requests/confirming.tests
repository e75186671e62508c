import ../devices { capture, crc_16, xmodem }
import ./separating { separating_message }

pub fn confirming_for(samples: Samples, device: Recipe) -> Request {
  confirming_request(samples, Fit { recipe: device, alternative: none, spare_bits: 16 }, [device])
}

pub fn confirming_at_longest(samples: Samples, device: Recipe) -> Request {
  growth = samples.longest().size - samples.shortest().size
  unseen_request(samples, FrameFormat.of(samples, [device]), device, growth)
}

test "one recipe has nothing to be separated from, but can be confirmed at another length" {
  // Only the first has an unusual start.
  (device, size) = each((crc_16, 11), (xmodem, 9))
  samples = capture(device, [6, 6, 6])
  expect separating_message(samples, [device]) is none
  expect confirming_for(samples, device).message.size == size
}
