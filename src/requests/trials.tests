import ../devices { capture, internet, with_sync }
import ../layout { Layout }
import ../samples { Samples }

fn emptied_messages(samples: Samples, recipes: [Recipe]) -> List<List<u8>> {
  tried(FrameFormat.of(samples, recipes), recipes, :emptied, :every_byte)
}

test "no message is tried in which a longer check would replace a sync byte" {
  short = Recipe { layout: Layout { size: 1, head: 1 }, algorithm: :xor(0) }
  samples = with_sync(capture(short, [4, 5, 6], header: [0xaa]), [0xaa])
  expect emptied_messages(samples, [short]).size == 1
  expect emptied_messages(samples, [short, internet]).is_empty()
}
