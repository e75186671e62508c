// Looks for a further message on which the recipes that fit would disagree. It tries messages like
// the samples first, since a device can't be made to send just anything.
import random
import ./layout { CheckSize, bytes_of }
import ./recipe { Recipe }
import ./samples { Samples }
import ./sums { Adder, Carry }

const random_tries = 24

// A 32-bit word that's solved for comes out printable about once in 50 tries.
const printable_word_tries = 1000

// These are easy to read in a request, and are seldom a frame's delimiters.
const plain_bytes = "0123456789ABCDEFGHIJKLMNOPQRSTUVWXYZabcdefghijklmnopqrstuvwxyz"

// The bytes that a request may invent. A printable one adds half as much to a sum at most, so it
// takes a longer message to overflow.
pub table Alphabet | lowest: u8 | highest: u8 | stretches: List<Size> {
  printable        | ' '        | '~'         | [1, 2]
  every_byte       | 0          | 0xff        | [1]
}

// The ways to depart from the samples, gentlest first. The first three keep to their form, and only
// differ in how the data is chosen. Some sums only overflow in a long message.
pub table Departure | growths: List<Size> | frees_constants: Bool {
  similar           | [0, 1]              | false
  swept             | [0]                 | false
  carried           | [0, 1]              | false
  longer            | [32, 300]           | false
  constants_changed | [0, 1]              | true
  emptied           | [0]                 | true
}

// What to capture: a message that starts with the given bytes, and has `open_size` more. Those are
// left to the device. The predictions take any of them that are data from `message`.
pub data Request { message: List<u8>, open_size: CheckSize } where open_size <= message.size

pub data Suggestion {
  request: Request,
  departure: Departure,
  // If it isn't, a gentler message was passed over for not being printable.
  is_gentlest: Bool = true,
}

pub fn Request.given(self) -> [u8] { @message[..@message.size - @open_size] }

// Either device can send what's asked for, and nothing that's asked for fits both.
spec fn Request.decides_between(self, a: Recipe, b: Recipe) -> Bool {
  max(a.layout.size, b.layout.size) <= @open_size and every capture: List<u8> {
    if capture.size == @message.size and capture.starts_with(@given()) {
      not (a.reproduces(capture) and b.reproduces(capture))
    }
  }
}

// A sample to build on, and which of its bytes may be changed.
data Template { bytes: List<u8>, is_free: List<Bool> }

// A byte that goes up by one as the samples' length does. `at` is its place in the shortest sample,
// and it keeps its distance from the check if it follows the data, or else from the start.
data LengthField { at: Size, follows_data: Bool }

// Whichever of the two the device follows, what it sends doesn't fit the other. Different endings
// aren't enough for that, since a short check may fit the end of a longer one.
fn separates(message: [u8], a: Recipe, b: Recipe) -> Bool {
  claim if not result { agree_if_one_size(message, a, b) }

  not b.reproduces(a.signed(message)) and not a.reproduces(b.signed(message))
}

// Returns the gentlest kind of message that separates the first recipe from another. For text, any
// that's printable comes before any that isn't. Each recipe has to fit the samples.
pub fn separating_message(samples: Samples, recipes: [Recipe]) -> Suggestion? {
  claim if result is some(suggestion) {
    any other in recipes { suggestion.request.decides_between(recipes[0], other) }
  }

  // Whichever recipe's check is put in, the frame still begins with the sync bytes.
  claim if result is some(suggestion) {
    every recipe in recipes {
      samples.framing.has_sync_before(suggestion.request.message, recipe.layout.size)
    }
  }

  claim if result is some(suggestion) and suggestion.is_gentlest {
    every gentler in Departure.all[..Int(suggestion.departure)] {
      agree_with_first(tried(samples, recipes, gentler, data_alphabet(samples, recipes)), recipes)
    }
  }

  printable = if samples.framing.is_text { gentlest(samples, recipes, :printable) } else { none }
  suggestion = printable else return gentlest(samples, recipes, :every_byte)
  if data_alphabet(samples, recipes) is :printable { return suggestion }

  other = gentlest(samples, recipes, :every_byte) else return suggestion
  Suggestion { ..suggestion, is_gentlest: Int(suggestion.departure) <= Int(other.departure) }
}

fn gentlest(samples: Samples, recipes: [Recipe], alphabet: Alphabet) -> Suggestion? {
  claim if result is some(suggestion) {
    any other in recipes { suggestion.request.decides_between(recipes[0], other) }
  }

  claim if result is some(suggestion) {
    samples.framing.has_sync_before(suggestion.request.message, widest_check(recipes))
  }

  claim every way in Departure.all {
    if result is none or (result is some(suggestion) and Int(way) < Int(suggestion.departure)) {
      agree_with_first(tried(samples, recipes, way, alphabet), recipes)
    }
  }

  for departure in Departure.all {
    request = best_request(tried(samples, recipes, departure, alphabet), recipes) else continue
    return Suggestion { request, departure }
  }

  none
}

// What a message that's like the samples may have in it. Text may have control bytes that are
// fixed.
pub fn data_alphabet(samples: Samples, recipes: [Recipe]) -> Alphabet {
  if not samples.framing.is_text { return :every_byte }

  check_size = widest_check(recipes)
  base = template(samples, recipes, 0, false)
  var fixed = Set<u8>()
  for at in 0..base.bytes.size - check_size {
    if not base.is_free[at] { fixed.add(base.bytes[at]) }
  }

  has_only_text = samples.messages.all(message => {
    message[..message.size - check_size].all(
      byte => Alphabet.printable.has(byte) or fixed.has(byte)
    )
  })

  if has_only_text { :printable } else { :every_byte }
}

// Both have room in the message, and their checks are the same unless they differ in length.
spec fn agree_if_one_size(message: [u8], a: Recipe, b: Recipe) -> Bool {
  message.size >= max(a.layout.overhead(), b.layout.overhead())
    and if a.layout.size == b.layout.size { a.check_bytes(message) == b.check_bytes(message) }
}

spec fn agree_with_first(messages: [List<u8>], recipes: [Recipe]) -> Bool {
  every message in messages {
    every other in recipes { agree_if_one_size(message, recipes[0], other) }
  }
}

// The messages that are tried for one way of departing from the samples.
pub fn tried(
  samples: Samples,
  recipes: [Recipe],
  departure: Departure,
  alphabet: Alphabet,
) -> List<List<u8>> {
  claim every message in result {
    samples.framing.has_sync_before(message, widest_check(recipes))
  }

  stretches: List<Size> = if departure is :longer { alphabet.stretches } else { [1] }
  growths = departure.growths.flat_map(growth => stretches.map(stretch => growth * stretch))
  messages = growths.flat_map(wanted => {
    growth = countable_growth(samples, recipes, wanted, alphabet)
    base = template(samples, recipes, growth, departure.frees_constants).within(alphabet)
    match departure {
      :similar => trials(base, recipes, alphabet)
      :swept => sweeps(base, recipes, alphabet)
      :carried => totals_of_zero(base, recipes, :added_back, alphabet)
      :longer | :constants_changed =>
        trials(base, recipes, alphabet) + totals_of_zero(base, recipes, :added_back, alphabet)
      :emptied => without_covered_bytes(samples, recipes)
    }
  })

  // Leaving out the covered bytes may leave out sync bytes, or put a longer check over them.
  messages.filter(message => samples.framing.has_sync_before(message, widest_check(recipes)))
}

// Asks for the message that separates the first recipe from the most others.
fn best_request(messages: [List<u8>], recipes: [Recipe]) -> Request? {
  claim if result is some(request) {
    any other in recipes { request.decides_between(recipes[0], other) }
  }

  claim if result is some(request) { messages.has(request.message) }
  claim if result is none { agree_with_first(messages, recipes) }

  best = try messages.min_by(message => {
    separated = recipes.count(other => separates(message, recipes[0], other))
    (-separated, -ending_count(recipes, message))
  })

  // If more were left open than one of the pair's checks, the rest would be data, and other data
  // might not separate them.
  separated = recipes.filter(other => separates(best, recipes[0], other))
  widest = try separated.max_by(other => other.layout.size)
  request = Request { message: best, open_size: max(recipes[0].layout.size, widest.layout.size) }
  proof separation_decides(request, recipes[0], widest)
  request
}

// The longer check fills all that's open, so only one capture fits it, and the other refuses that.
proof fn separation_decides(request: Request, a: Recipe, b: Recipe) {
  require request.open_size == max(a.layout.size, b.layout.size)
  require request.message.size >= max(a.layout.overhead(), b.layout.overhead())
  require separates(request.message, a, b)
  claim request.decides_between(a, b)

  // The one capture that fits the longer check is the message as that recipe signs it.
  longer = if a.layout.size >= b.layout.size { a } else { b }
  prove every capture: List<u8> {
    if capture.size == request.message.size
        and capture.starts_with(request.given())
        and longer.reproduces(capture) {
      capture == longer.signed(request.message)
    }
  }
}

// Returns a message that's no sample's, if its length field has room for one. Unless a length is
// wanted and can be counted, it's as long as the shortest, or longer if they all have one length.
pub fn confirming_message(samples: Samples, recipes: [Recipe], length: Size? = none) -> Request {
  var rng = random.new(u64(samples.messages.size)), growth = Int(samples.have_one_length())
  alphabet = if samples.framing.is_text { Alphabet.printable } else { Alphabet.every_byte }
  if length is some(wanted) {
    extra = wanted - samples.shortest().size
    if countable_growth(samples, recipes, extra, alphabet) == extra { growth = extra }
  }

  loop {
    message = template(samples, recipes, growth, false)
      .filled(alphabet.random_bytes(edit rng, samples.shortest().size + growth))
    is_longest = countable_growth(samples, recipes, growth + 1, alphabet) == growth
    if is_longest or not samples.messages.has(recipes[0].signed(message)) {
      return Request { message, open_size: widest_check(recipes) }
    }

    growth += 1
  }
}

pub fn widest_check(recipes: [Recipe]) -> CheckSize {
  recipes.map(recipe => recipe.layout.size).max() else panic("there's a recipe")
}

fn ending_count(recipes: [Recipe], message: [u8]) -> Size {
  Set.of(recipes.map(recipe => recipe.signed(message))).size
}

// Lengthens the shortest sample. A byte that's fixed keeps its distance from the start, from the
// end or from both, whichever the samples show, and a length field is kept right. The sync
// bytes are never free, since a frame without them would be refused.
fn template(samples: Samples, recipes: [Recipe], growth: Size, frees_constants: Bool) -> Template {
  (shortest, check_size) = (samples.shortest(), widest_check(recipes))
  data_size = shortest.size - check_size
  from_start = List.filled_by(shortest.size, at => samples.agree_at(at))
  from_end = List.filled_by(shortest.size, at => samples.agree_before_last(shortest.size - 1 - at))

  // Samples of one length don't show where they'd grow, so it's taken to be after what varies.
  is_gap_guessed = samples.have_one_length()
  last_varying = from_start[..data_size].find_last_where(is_fixed => not is_fixed)
  gap = last_varying.map(at => at + 1) else data_size

  // Checks may agree by chance, as a sum's top bytes do, and those bytes mustn't end up in text.
  reach = samples.longest().size - if samples.framing.is_text { check_size } else { 0 }

  var fixed = Map<Size, u8>()
  for at, byte in shortest {
    if from_end[at] and not (is_gap_guessed and at < gap) { fixed[at + growth] = byte }
    if from_start[at] and at < reach and not (is_gap_guessed and at >= gap) { fixed[at] = byte }
  }

  for field in length_fields(samples, recipes) {
    if field.follows_data or field.at < reach {
      fixed[field.place(growth)] = u8(shortest[field.at] + growth)
    }
  }

  grown = concat([shortest[..gap], List.filled(growth, u8(0)), shortest[gap..]])
  Template {
    bytes: List.filled_by(grown.size, at => fixed.get(at) else grown[at]),
    is_free: List.filled_by(grown.size, at => {
      samples.framing.sync.size <= at < data_size + growth
        and (frees_constants or not fixed.has(at))
    }),
  }
}

// Returns where it is in a message that's this much longer than the shortest sample.
fn LengthField.place(self, growth: Int) -> Size {
  if @follows_data { @at + growth } else { @at }
}

fn LengthField.is_right_in(self, samples: Samples) -> Bool {
  shortest = samples.shortest()
  samples.messages.all(message => {
    growth = message.size - shortest.size
    Int(message[@place(growth)]) == shortest[@at] + growth
  })
}

// A request leaves at least the first recipe's check open, so a field may be any byte before that.
fn length_fields(samples: Samples, recipes: [Recipe]) -> List<LengthField> {
  if samples.have_one_length() { return [] }

  size = samples.shortest().size
  data_size = size - recipes[0].layout.size
  var fields = List.filled_by(size, at => LengthField { at, follows_data: false })
  fields.retain(field => field.is_right_in(samples))
  for at in samples.framing.sync.size..data_size {
    field = LengthField { at, follows_data: true }
    if not field.is_right_in(samples) { continue }

    in_longest = field.place(samples.longest().size - size)
    if in_longest < data_size and are_header_bytes(samples, [at, in_longest]) { continue }
    fields.push(field)
  }

  fields
}

// A header such as 01 02, or 01 and a length, can seem to be a length field after the data.
fn are_header_bytes(samples: Samples, places: [Size]) -> Bool {
  places.any(at => samples.agree_at(at)) and places.all(at => {
    samples.agree_at(at) or LengthField { at, follows_data: false }.is_right_in(samples)
  })
}

// Returns as much of the growth as every length field can count. One that's within the alphabet in
// every sample stays there.
fn countable_growth(samples: Samples, recipes: [Recipe], wanted: Size, alphabet: Alphabet) -> Size {
  (shortest, longest) = (samples.shortest(), samples.longest())
  var growth = wanted
  for field in length_fields(samples, recipes) {
    (least, most) = (shortest[field.at], longest[field.place(longest.size - shortest.size)])
    limit = if alphabet.has(least) and alphabet.has(most) { alphabet.highest } else { 255 }
    growth = min(growth, limit - least)
  }

  growth
}

fn Alphabet.has(self, byte: u8) -> Bool { @lowest <= byte <= @highest }

fn Alphabet.random_bytes(self, edit rng: random.Rng, count: Size) -> List<u8> {
  match self {
    :printable => rng.bytes(count).map(byte => plain_bytes[byte % plain_bytes.size])
    :every_byte => rng.bytes(count)
  }
}

fn Template.within(self, alphabet: Alphabet) -> Template {
  filler = @bytes.map(byte => if alphabet.has(byte) { byte } else { u8('0') })
  Template { ..self, bytes: @filled(filler) }
}

fn Template.filled(self, filler: [u8]) -> List<u8> {
  List.filled_by(@bytes.size, at => if @is_free[at] { filler[at] } else { @bytes[at] })
}

fn trials(template: Template, recipes: [Recipe], alphabet: Alphabet) -> List<List<u8>> {
  size = template.bytes.size
  var rng = random.new(1), messages: List<List<u8>> = [template.bytes]
  for _ in 0..random_tries {
    messages.push(template.filled(alphabet.random_bytes(edit rng, size)))
  }

  for byte in [alphabet.highest, alphabet.lowest] {
    messages.push(template.filled(List.filled(size, byte)))
  }

  messages + totals_of_zero(template, recipes, :remainder, alphabet)
}

// A longer check may imply an 8-bit sum with a carry for all but one value of its own last byte.
// This tries every value of each of the last two bytes that are free, to reach that one.
fn sweeps(template: Template, recipes: [Recipe], alphabet: Alphabet) -> List<List<u8>> {
  var messages = List<List<u8>>(), free = List<Size>()
  if not recipes.any(recipe => is_byte_sum_with_carry(recipe)) { return messages }
  for at, is_free in template.is_free {
    if is_free { free.push(at) }
  }

  for at in free.last_items(2) {
    var message = copy template.bytes
    for byte in alphabet.lowest..=alphabet.highest {
      message[at] = byte
      messages.push(message)
    }
  }

  messages
}

fn is_byte_sum_with_carry(recipe: Recipe) -> Bool {
  recipe.algorithm is :sum(sum) and sum.adder.bits == 8 and sum.adder.carry is not :dropped
}

// Some starts of a running sum only show when nothing is added to them. Every recipe needs room to
// make a prediction, and a length field can't go below 0, so there may be no such message.
fn without_covered_bytes(samples: Samples, recipes: [Recipe]) -> List<List<u8>> {
  layout = recipes[0].layout
  if recipes.any(recipe => recipe.layout.overhead() > layout.overhead()) { return [] }

  shortest = samples.shortest()
  var message = concat([shortest[..layout.head], shortest.last_items(layout.tail + layout.size)])
  removed = layout.covered(shortest).size
  for field in length_fields(samples, recipes) {
    is_left = if field.follows_data {
      field.at >= layout.head + removed
    } else {
      field.at < layout.head
    }

    if is_left {
      message[field.place(-removed)] = u8.of(shortest[field.at] - removed) else return []
    }
  }

  [message]
}

// Two sums modulo 255 or 65535 may differ only where the total of one is a multiple of that, which
// a random message would seldom hit. This returns such a message for each recipe with this carry.
fn totals_of_zero(
  template: Template,
  recipes: [Recipe],
  carry: Carry,
  alphabet: Alphabet,
) -> List<List<u8>> {
  recipes.filter_map(recipe => with_total_of_zero(template, recipe, carry, alphabet))
}

// Sets one word to make up the total, and changes the other bytes until it's within the alphabet.
fn with_total_of_zero(
  template: Template,
  recipe: Recipe,
  carry: Carry,
  alphabet: Alphabet,
) -> List<u8>? {
  (adder, start) = match recipe.algorithm {
    :sum(sum) => (sum.adder, sum.start)
    :running(running) => (running.adder, running.first_start)
    :xor(_) | :crc(_) => return none
  }

  if adder.carry != carry { return none }

  (layout, size) = (recipe.layout, adder.word.size)
  word_count = layout.covered(template.bytes).size / size
  at = try List
    .filled_by(word_count, index => layout.head + index * size)
    .last_where(at => template.is_free[at..at + size].all(is_free => is_free))

  var rng = random.new(1), message = copy template.bytes
  for _ in 0..printable_word_tries {
    message[at..at + size].fill(0)
    missing = adder.modulus() - adder.total(start, layout.covered(message)) % adder.modulus()
    word = bytes_of(u64(missing), size, adder.word.order)
    message[at..at + size].copy_from(word)
    if word.all(byte => alphabet.has(byte)) { return message }
    message = template.filled(alphabet.random_bytes(edit rng, message.size))
  }

  none
}
