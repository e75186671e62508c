// Infers what the samples say of the device's frames, since it can't be made to send just anything:
// which bytes are fixed, which count the length, and where a frame grows.
import ../framing { Framing }
import ../layout { CheckSize, Layout }
import ../recipe { Recipe }
import ../samples { Samples }
import ./template { Alphabet, Template }

// Each place is one in the shortest sample. A growth is how much longer than that a message is.
pub type FrameFormat {
  pub readonly framing: Framing,
  pub readonly check_size: CheckSize,  // The longest of the recipes' checks.
  pub readonly alphabet: Alphabet,     // What the samples have in the bytes that aren't fixed.
  shortest: List<u8>,
  longest: List<u8>,
  gap: Size,    // Where a longer message has its extra bytes.
  reach: Size,  // No byte from here on is held by its distance from the start.
  fixed_from_start: List<Size>,
  fixed_from_end: List<Size>,
  length_fields: List<LengthField>,
}

// A byte that goes up by one as the samples' length does. `at` is its place in the shortest sample,
// and it keeps its distance from the check if it follows the data, or else from the start.
data LengthField { at: Size, follows_data: Bool }

// A byte that's fixed keeps its distance from the start, from the end or from both, whichever the
// samples show. Each recipe has to fit the samples, and the most plausible comes first.
pub fn FrameFormat.of(samples: Samples, recipes: [Recipe]) -> FrameFormat {
  claim result.framing == samples.framing and result.check_size == widest_check(recipes)

  (shortest, check_size) = (samples.shortest(), widest_check(recipes))
  data_size = shortest.size - check_size
  places = List.filled_by(shortest.size, at => Size(at))

  // Samples of one length don't show where they'd grow, so it's taken to be after what varies.
  is_gap_guessed = samples.have_one_length()
  last_varying = places[..data_size].find_last_where(at => not samples.agree_at(at))
  gap = last_varying.map(at => at + 1) else data_size

  // Checks may agree by chance, as a sum's top bytes do, and those bytes mustn't end up in text.
  reach = samples.longest().size - if samples.framing.is_text { check_size } else { 0 }

  var format = FrameFormat {
    framing: samples.framing,
    check_size,
    alphabet: :every_byte,
    shortest,
    longest: samples.longest(),
    gap,
    reach,
    fixed_from_start: places.filter(at => {
      at < reach and (at < gap or not is_gap_guessed) and samples.agree_at(at)
    }),
    fixed_from_end: places.filter(at => {
      (at >= gap or not is_gap_guessed) and samples.agree_before_last(shortest.size - 1 - at)
    }),
    length_fields: length_fields(samples, recipes[0].layout.size),
  }

  if samples.framing.is_text and format.has_printable_data(samples) { format.alphabet = :printable }
  format
}

pub fn widest_check(recipes: [Recipe]) -> CheckSize {
  recipes.map(recipe => recipe.layout.size).max() else panic("there's a recipe")
}

// Text may still have control bytes that are fixed.
fn FrameFormat.has_printable_data(self, samples: Samples) -> Bool {
  base = @template(growth: 0)
  var fixed = Set<u8>()
  for at in 0..base.bytes.size - @check_size {
    if not base.is_free[at] { fixed.add(base.bytes[at]) }
  }

  samples.messages.all(message => {
    message[..message.size - @check_size].all(
      byte => Alphabet.printable.has(byte) or fixed.has(byte)
    )
  })
}

// Lengthens the shortest sample, and holds its fixed bytes and length fields.
pub fn FrameFormat.template(self, growth: Size) -> Template {
  var held = Map<Size, u8>()
  for at in @fixed_from_end { held[at + growth] = @shortest[at] }
  for at in @fixed_from_start { held[at] = @shortest[at] }
  for field in @length_fields {
    if field.follows_data or field.at < @reach {
      held[field.place(growth)] = u8(@shortest[field.at] + growth)
    }
  }

  grown = concat([@shortest[..@gap], List.filled(growth, u8(0)), @shortest[@gap..]])
  Template {
    bytes: List.filled_by(grown.size, at => held.get(at) else grown[at]),
    is_free: List.filled_by(grown.size, at => @may_change(at, growth) and not held.has(at)),
  }
}

// Lengthens the shortest sample, but lets its fixed bytes and length fields be changed too.
pub fn FrameFormat.loose_template(self, growth: Size) -> Template {
  bytes = @template(growth).bytes
  is_free = List.filled_by(bytes.size, at => @may_change(at, growth))
  Template { bytes, is_free }
}

// The sync bytes never do, since a frame without them would be refused.
fn FrameFormat.may_change(self, at: Size, growth: Size) -> Bool {
  @framing.sync.size <= at < @shortest.size + growth - @check_size
}

// Returns as much of the growth as every length field can count. One that's within the alphabet in
// every sample stays there.
pub fn FrameFormat.countable_growth(self, wanted: Size, alphabet: Alphabet) -> Size {
  var growth = wanted
  for field in @length_fields {
    (least, most) = (@shortest[field.at], @longest[field.place(@longest.size - @shortest.size)])
    limit = if alphabet.has(least) and alphabet.has(most) { alphabet.highest } else { 255 }
    growth = min(growth, limit - least)
  }

  growth
}

// Returns the shortest sample without the bytes that a layout covers, or none if that would take a
// length field below 0.
pub fn FrameFormat.emptied(self, layout: Layout) -> List<u8>? {
  var message = concat([@shortest[..layout.head], @shortest.last_items(layout.tail + layout.size)])
  removed = layout.covered(@shortest).size
  for field in @length_fields {
    is_left = if field.follows_data {
      field.at >= layout.head + removed
    } else {
      field.at < layout.head
    }

    if is_left {
      message[field.place(-removed)] = try u8.of(@shortest[field.at] - removed)
    }
  }

  message
}

// A request leaves at least the first recipe's check open, so a field may be any byte before that.
fn length_fields(samples: Samples, first_check_size: CheckSize) -> List<LengthField> {
  if samples.have_one_length() { return [] }

  size = samples.shortest().size
  data_size = size - first_check_size
  var fields = List.filled_by(size, at => LengthField { at, follows_data: false })
  fields.retain(field => field.is_right_in(samples))
  for at in samples.framing.sync.size..data_size {
    field = LengthField { at, follows_data: true }
    if not field.is_right_in(samples) { continue }

    in_longest = field.place(samples.longest().size - size)
    if in_longest < data_size and are_header_bytes(samples, [at, in_longest]) { continue }
    fields.push(field)
  }

  fields
}

// A header such as 01 02, or 01 and a length, can seem to be a length field after the data.
fn are_header_bytes(samples: Samples, places: [Size]) -> Bool {
  places.any(at => samples.agree_at(at)) and places.all(at => {
    samples.agree_at(at) or LengthField { at, follows_data: false }.is_right_in(samples)
  })
}

// Returns where it is in a message that's this much longer than the shortest sample.
fn LengthField.place(self, growth: Int) -> Size {
  if @follows_data { @at + growth } else { @at }
}

fn LengthField.is_right_in(self, samples: Samples) -> Bool {
  shortest = samples.shortest()
  samples.messages.all(message => {
    growth = message.size - shortest.size
    Int(message[@place(growth)]) == shortest[@at] + growth
  })
}
