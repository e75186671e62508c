// Picks the request "to separate them": a message on which the recipes that fit would disagree. It
// tries messages like the samples first, since a device can't be made to send just anything.
import ../recipe { Recipe }
import ../samples { Samples }
import ./frame_format { FrameFormat }
import ./request { Request }
import ./template { Alphabet }
import ./trials { Departure, tried }

pub data Suggestion {
  request: Request,
  departure: Departure,
  // If it isn't, a gentler message was passed over for not being printable.
  is_gentlest: Bool = true,
}

// Whichever of the two the device follows, what it sends doesn't fit the other. Different endings
// aren't enough for that, since a short check may fit the end of a longer one.
fn separates(message: [u8], a: Recipe, b: Recipe) -> Bool {
  claim if not result { agree_if_one_size(message, a, b) }

  not b.reproduces(a.signed(message)) and not a.reproduces(b.signed(message))
}

// Returns the gentlest kind of message that separates the first recipe from another. For text, any
// that's printable comes before any that isn't. Each recipe has to fit the samples.
pub fn separating_message(samples: Samples, recipes: [Recipe]) -> Suggestion? {
  claim if result is some(suggestion) {
    any other in recipes { suggestion.request.decides_between(recipes[0], other) }
  }

  // Whichever recipe's check is put in, the frame still begins with the sync bytes.
  claim if result is some(suggestion) {
    every recipe in recipes {
      samples.framing.has_sync_before(suggestion.request.message, recipe.layout.size)
    }
  }

  claim if result is some(suggestion) and suggestion.is_gentlest {
    if FrameFormat.of(samples, recipes) returns format {
      every gentler in Departure.all[..Int(suggestion.departure)] {
        agree_with_first(tried(format, recipes, gentler, format.alphabet), recipes)
      }
    }
  }

  format = FrameFormat.of(samples, recipes)
  printable = if samples.framing.is_text { gentlest(format, recipes, :printable) } else { none }
  suggestion = printable else return gentlest(format, recipes, :every_byte)
  if format.alphabet is :printable { return suggestion }

  other = gentlest(format, recipes, :every_byte) else return suggestion
  Suggestion { ..suggestion, is_gentlest: Int(suggestion.departure) <= Int(other.departure) }
}

fn gentlest(format: FrameFormat, recipes: [Recipe], alphabet: Alphabet) -> Suggestion? {
  claim if result is some(suggestion) {
    any other in recipes { suggestion.request.decides_between(recipes[0], other) }
  }

  claim if result is some(suggestion) {
    format.framing.has_sync_before(suggestion.request.message, format.check_size)
  }

  claim every way in Departure.all {
    if result is none or (result is some(suggestion) and Int(way) < Int(suggestion.departure)) {
      agree_with_first(tried(format, recipes, way, alphabet), recipes)
    }
  }

  for departure in Departure.all {
    request = best_request(tried(format, recipes, departure, alphabet), recipes) else continue
    return Suggestion { request, departure }
  }

  none
}

// Both have room in the message, and their checks are the same unless they differ in length.
spec fn agree_if_one_size(message: [u8], a: Recipe, b: Recipe) -> Bool {
  message.size >= max(a.layout.overhead(), b.layout.overhead())
    and if a.layout.size == b.layout.size { a.check_bytes(message) == b.check_bytes(message) }
}

pub spec fn agree_with_first(messages: [List<u8>], recipes: [Recipe]) -> Bool {
  every message in messages {
    every other in recipes { agree_if_one_size(message, recipes[0], other) }
  }
}

// Asks for the message that separates the first recipe from the most others.
fn best_request(messages: [List<u8>], recipes: [Recipe]) -> Request? {
  claim if result is some(request) {
    any other in recipes { request.decides_between(recipes[0], other) }
  }

  claim if result is some(request) { messages.has(request.message) }
  claim if result is none { agree_with_first(messages, recipes) }

  best = try messages.min_by(message => {
    separated = recipes.count(other => separates(message, recipes[0], other))
    (-separated, -ending_count(recipes, message))
  })

  // If more were left open than one of the pair's checks, the rest would be data, and other data
  // might not separate them.
  separated = recipes.filter(other => separates(best, recipes[0], other))
  widest = try separated.max_by(other => other.layout.size)
  request = Request { message: best, open_size: max(recipes[0].layout.size, widest.layout.size) }
  proof separation_decides(request, recipes[0], widest)
  request
}

// The longer check fills all that's open, so only one capture fits it, and the other refuses that.
proof fn separation_decides(request: Request, a: Recipe, b: Recipe) {
  require request.open_size == max(a.layout.size, b.layout.size)
  require request.message.size >= max(a.layout.overhead(), b.layout.overhead())
  require separates(request.message, a, b)
  claim request.decides_between(a, b)

  // The one capture that fits the longer check is the message as that recipe signs it.
  longer = if a.layout.size >= b.layout.size { a } else { b }
  prove every capture: List<u8> {
    if capture.size == request.message.size
        and capture.starts_with(request.given())
        and longer.reproduces(capture) {
      capture == longer.signed(request.message)
    }
  }
}

fn ending_count(recipes: [Recipe], message: [u8]) -> Size {
  Set.of(recipes.map(recipe => recipe.signed(message))).size
}
