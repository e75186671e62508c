// Looks for a further message on which the recipes that fit would disagree. It tries messages like
// the samples first, since a device can't be made to send just anything.
import random
import ./layout { CheckSize, bytes_of }
import ./recipe { Recipe }
import ./requests/frame_format { FrameFormat }
import ./requests/template { Alphabet, Template }
import ./samples { Samples }
import ./sums { Adder, Carry }

const random_tries = 24

// A 32-bit word that's solved for comes out printable about once in 50 tries.
const printable_word_tries = 1000

// The ways to depart from the samples, gentlest first. The first three keep to their form, and only
// differ in how the data is chosen. Some sums only overflow in a long message.
pub table Departure | growths: List<Size> | frees_constants: Bool {
  similar           | [0, 1]              | false
  swept             | [0]                 | false
  carried           | [0, 1]              | false
  longer            | [32, 300]           | false
  constants_changed | [0, 1]              | true
  emptied           | [0]                 | true
}

// What to capture: a message that starts with the given bytes, and has `open_size` more. Those are
// left to the device. The predictions take any of them that are data from `message`.
pub data Request { message: List<u8>, open_size: CheckSize } where open_size <= message.size

pub data Suggestion {
  request: Request,
  departure: Departure,
  // If it isn't, a gentler message was passed over for not being printable.
  is_gentlest: Bool = true,
}

pub fn Request.given(self) -> [u8] { @message[..@message.size - @open_size] }

// Either device can send what's asked for, and nothing that's asked for fits both.
spec fn Request.decides_between(self, a: Recipe, b: Recipe) -> Bool {
  max(a.layout.size, b.layout.size) <= @open_size and every capture: List<u8> {
    if capture.size == @message.size and capture.starts_with(@given()) {
      not (a.reproduces(capture) and b.reproduces(capture))
    }
  }
}

// Whichever of the two the device follows, what it sends doesn't fit the other. Different endings
// aren't enough for that, since a short check may fit the end of a longer one.
fn separates(message: [u8], a: Recipe, b: Recipe) -> Bool {
  claim if not result { agree_if_one_size(message, a, b) }

  not b.reproduces(a.signed(message)) and not a.reproduces(b.signed(message))
}

// Returns the gentlest kind of message that separates the first recipe from another. For text, any
// that's printable comes before any that isn't. Each recipe has to fit the samples.
pub fn separating_message(samples: Samples, recipes: [Recipe]) -> Suggestion? {
  claim if result is some(suggestion) {
    any other in recipes { suggestion.request.decides_between(recipes[0], other) }
  }

  // Whichever recipe's check is put in, the frame still begins with the sync bytes.
  claim if result is some(suggestion) {
    every recipe in recipes {
      samples.framing.has_sync_before(suggestion.request.message, recipe.layout.size)
    }
  }

  claim if result is some(suggestion) and suggestion.is_gentlest {
    if FrameFormat.of(samples, recipes) returns format {
      every gentler in Departure.all[..Int(suggestion.departure)] {
        agree_with_first(tried(format, recipes, gentler, format.alphabet), recipes)
      }
    }
  }

  format = FrameFormat.of(samples, recipes)
  printable = if samples.framing.is_text { gentlest(format, recipes, :printable) } else { none }
  suggestion = printable else return gentlest(format, recipes, :every_byte)
  if format.alphabet is :printable { return suggestion }

  other = gentlest(format, recipes, :every_byte) else return suggestion
  Suggestion { ..suggestion, is_gentlest: Int(suggestion.departure) <= Int(other.departure) }
}

fn gentlest(format: FrameFormat, recipes: [Recipe], alphabet: Alphabet) -> Suggestion? {
  claim if result is some(suggestion) {
    any other in recipes { suggestion.request.decides_between(recipes[0], other) }
  }

  claim if result is some(suggestion) {
    format.framing.has_sync_before(suggestion.request.message, format.check_size)
  }

  claim every way in Departure.all {
    if result is none or (result is some(suggestion) and Int(way) < Int(suggestion.departure)) {
      agree_with_first(tried(format, recipes, way, alphabet), recipes)
    }
  }

  for departure in Departure.all {
    request = best_request(tried(format, recipes, departure, alphabet), recipes) else continue
    return Suggestion { request, departure }
  }

  none
}

// Both have room in the message, and their checks are the same unless they differ in length.
spec fn agree_if_one_size(message: [u8], a: Recipe, b: Recipe) -> Bool {
  message.size >= max(a.layout.overhead(), b.layout.overhead())
    and if a.layout.size == b.layout.size { a.check_bytes(message) == b.check_bytes(message) }
}

spec fn agree_with_first(messages: [List<u8>], recipes: [Recipe]) -> Bool {
  every message in messages {
    every other in recipes { agree_if_one_size(message, recipes[0], other) }
  }
}

// The messages that are tried for one way of departing from the samples.
pub fn tried(
  format: FrameFormat,
  recipes: [Recipe],
  departure: Departure,
  alphabet: Alphabet,
) -> List<List<u8>> {
  claim every message in result { format.framing.has_sync_before(message, format.check_size) }

  stretches: List<Size> = if departure is :longer { alphabet.stretches } else { [1] }
  growths = departure.growths.flat_map(growth => stretches.map(stretch => growth * stretch))
  messages = growths.flat_map(wanted => {
    growth = format.countable_growth(wanted, alphabet)
    template = if departure.frees_constants {
      format.loose_template(growth)
    } else {
      format.template(growth)
    }

    base = template.within(alphabet)
    match departure {
      :similar => trials(base, recipes, alphabet)
      :swept => sweeps(base, recipes, alphabet)
      :carried => totals_of_zero(base, recipes, :added_back, alphabet)
      :longer | :constants_changed =>
        trials(base, recipes, alphabet) + totals_of_zero(base, recipes, :added_back, alphabet)
      :emptied => without_covered_bytes(format, recipes)
    }
  })

  // Leaving out the covered bytes may leave out sync bytes, or put a longer check over them.
  messages.filter(message => format.framing.has_sync_before(message, format.check_size))
}

// Asks for the message that separates the first recipe from the most others.
fn best_request(messages: [List<u8>], recipes: [Recipe]) -> Request? {
  claim if result is some(request) {
    any other in recipes { request.decides_between(recipes[0], other) }
  }

  claim if result is some(request) { messages.has(request.message) }
  claim if result is none { agree_with_first(messages, recipes) }

  best = try messages.min_by(message => {
    separated = recipes.count(other => separates(message, recipes[0], other))
    (-separated, -ending_count(recipes, message))
  })

  // If more were left open than one of the pair's checks, the rest would be data, and other data
  // might not separate them.
  separated = recipes.filter(other => separates(best, recipes[0], other))
  widest = try separated.max_by(other => other.layout.size)
  request = Request { message: best, open_size: max(recipes[0].layout.size, widest.layout.size) }
  proof separation_decides(request, recipes[0], widest)
  request
}

// The longer check fills all that's open, so only one capture fits it, and the other refuses that.
proof fn separation_decides(request: Request, a: Recipe, b: Recipe) {
  require request.open_size == max(a.layout.size, b.layout.size)
  require request.message.size >= max(a.layout.overhead(), b.layout.overhead())
  require separates(request.message, a, b)
  claim request.decides_between(a, b)

  // The one capture that fits the longer check is the message as that recipe signs it.
  longer = if a.layout.size >= b.layout.size { a } else { b }
  prove every capture: List<u8> {
    if capture.size == request.message.size
        and capture.starts_with(request.given())
        and longer.reproduces(capture) {
      capture == longer.signed(request.message)
    }
  }
}

// Returns a message that's no sample's, if its length field has room for one. Unless a length is
// wanted and can be counted, it's as long as the shortest, or longer if they all have one length.
pub fn confirming_message(samples: Samples, recipes: [Recipe], length: Size? = none) -> Request {
  format = FrameFormat.of(samples, recipes)
  var rng = random.new(u64(samples.messages.size)), growth = Int(samples.have_one_length())
  alphabet = if samples.framing.is_text { Alphabet.printable } else { Alphabet.every_byte }
  if length is some(wanted) {
    extra = wanted - samples.shortest().size
    if format.countable_growth(extra, alphabet) == extra { growth = extra }
  }

  loop {
    message = format.template(growth)
      .filled(alphabet.random_bytes(edit rng, samples.shortest().size + growth))
    is_longest = format.countable_growth(growth + 1, alphabet) == growth
    if is_longest or not samples.messages.has(recipes[0].signed(message)) {
      return Request { message, open_size: format.check_size }
    }

    growth += 1
  }
}

fn ending_count(recipes: [Recipe], message: [u8]) -> Size {
  Set.of(recipes.map(recipe => recipe.signed(message))).size
}

fn trials(template: Template, recipes: [Recipe], alphabet: Alphabet) -> List<List<u8>> {
  size = template.bytes.size
  var rng = random.new(1), messages: List<List<u8>> = [template.bytes]
  for _ in 0..random_tries {
    messages.push(template.filled(alphabet.random_bytes(edit rng, size)))
  }

  for byte in [alphabet.highest, alphabet.lowest] {
    messages.push(template.filled(List.filled(size, byte)))
  }

  messages + totals_of_zero(template, recipes, :remainder, alphabet)
}

// A longer check may imply an 8-bit sum with a carry for all but one value of its own last byte.
// This tries every value of each of the last two bytes that are free, to reach that one.
fn sweeps(template: Template, recipes: [Recipe], alphabet: Alphabet) -> List<List<u8>> {
  var messages = List<List<u8>>(), free = List<Size>()
  if not recipes.any(recipe => is_byte_sum_with_carry(recipe)) { return messages }
  for at, is_free in template.is_free {
    if is_free { free.push(at) }
  }

  for at in free.last_items(2) {
    var message = copy template.bytes
    for byte in alphabet.lowest..=alphabet.highest {
      message[at] = byte
      messages.push(message)
    }
  }

  messages
}

fn is_byte_sum_with_carry(recipe: Recipe) -> Bool {
  recipe.algorithm is :sum(sum) and sum.adder.bits == 8 and sum.adder.carry is not :dropped
}

// Some starts of a running sum only show when nothing is added to them. Every recipe needs room to
// make a prediction, so there may be no such message.
fn without_covered_bytes(format: FrameFormat, recipes: [Recipe]) -> List<List<u8>> {
  layout = recipes[0].layout
  if recipes.any(recipe => recipe.layout.overhead() > layout.overhead()) { return [] }

  message = format.emptied(layout) else return []
  [message]
}

// Two sums modulo 255 or 65535 may differ only where the total of one is a multiple of that, which
// a random message would seldom hit. This returns such a message for each recipe with this carry.
fn totals_of_zero(
  template: Template,
  recipes: [Recipe],
  carry: Carry,
  alphabet: Alphabet,
) -> List<List<u8>> {
  recipes.filter_map(recipe => with_total_of_zero(template, recipe, carry, alphabet))
}

// Sets one word to make up the total, and changes the other bytes until it's within the alphabet.
fn with_total_of_zero(
  template: Template,
  recipe: Recipe,
  carry: Carry,
  alphabet: Alphabet,
) -> List<u8>? {
  (adder, start) = match recipe.algorithm {
    :sum(sum) => (sum.adder, sum.start)
    :running(running) => (running.adder, running.first_start)
    :xor(_) | :crc(_) => return none
  }

  if adder.carry != carry { return none }

  (layout, size) = (recipe.layout, adder.word.size)
  word_count = layout.covered(template.bytes).size / size
  at = try List
    .filled_by(word_count, index => layout.head + index * size)
    .last_where(at => template.is_free[at..at + size].all(is_free => is_free))

  var rng = random.new(1), message = copy template.bytes
  for _ in 0..printable_word_tries {
    message[at..at + size].fill(0)
    missing = adder.modulus() - adder.total(start, layout.covered(message)) % adder.modulus()
    word = bytes_of(u64(missing), size, adder.word.order)
    message[at..at + size].copy_from(word)
    if word.all(byte => alphabet.has(byte)) { return message }
    message = template.filled(alphabet.random_bytes(edit rng, message.size))
  }

  none
}
