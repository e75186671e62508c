// Builds the request "for more evidence", which is made when no message separates the recipes.
import random
import ../doubts { has_untested_start }
import ../fit { Fit }
import ../recipe { Recipe }
import ../samples { Samples }
import ./frame_format { FrameFormat }
import ./request { Request }
import ./template { Alphabet }

// `first` is the most plausible fit, and `recipes` are all that are listed, beginning with its own.
pub fn confirming_request(samples: Samples, first: Fit, recipes: [Recipe]) -> Request {
  format = FrameFormat.of(samples, recipes)
  unseen_request(samples, format, first.recipe, wanted_growth(samples, format, first))
}

// How much longer than the shortest sample the request should be. A start that rests on one length
// calls for a length that no sample has, and so do samples that all have one.
fn wanted_growth(samples: Samples, format: FrameFormat, first: Fit) -> Size {
  if has_untested_start(samples, first) {
    growth = unseen_length(samples) - samples.shortest().size
    if can_count(format, growth) { return growth }
  }

  if samples.have_one_length() { 1 } else { 0 }
}

// Returns the first length above the shortest sample's that no sample has.
fn unseen_length(samples: Samples) -> Size {
  seen = samples.lengths()
  var length = samples.shortest().size
  while seen.has(length) { length += 1 }
  length
}

// Returns a message that's no sample's. It grows further if it has to, while a length field allows.
fn unseen_request(samples: Samples, format: FrameFormat, recipe: Recipe, wanted: Size) -> Request {
  var rng = random.new(u64(samples.messages.size)), growth = wanted
  loop {
    template = format.template(growth)
    message = template.filled(alphabet_for(format).random_bytes(edit rng, template.bytes.size))
    if not can_count(format, growth + 1) or not samples.messages.has(recipe.signed(message)) {
      return Request { message, open_size: format.check_size }
    }

    growth += 1
  }
}

fn can_count(format: FrameFormat, growth: Size) -> Bool {
  format.countable_growth(growth, alphabet_for(format)) == growth
}

// Any data is evidence, so text never needs a byte that isn't printable.
fn alphabet_for(format: FrameFormat) -> Alphabet {
  if format.framing.is_text { :printable } else { :every_byte }
}
