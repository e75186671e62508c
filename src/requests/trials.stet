// Invents the messages that are tried on the recipes, in the hope that one separates them.
import random
import ../layout { bytes_of }
import ../recipe { Recipe }
import ../sums { Carry }
import ./frame_format { FrameFormat }
import ./template { Alphabet, Template }

const random_tries = 24

// A 32-bit word that's solved for comes out printable about once in 50 tries.
const printable_word_tries = 1000

// The ways to choose a message's data.
pub type Filling = varied | swept | total_of_zero(Carry) | no_covered_bytes

const usual: List<Filling> = [:varied, :total_of_zero(:remainder)]
const aimed_at_carry: List<Filling> = [:total_of_zero(:added_back)]

// The ways to depart from the samples, gentlest first. A request comes from the first that has a
// message which separates the recipes. Some sums only overflow in a long message.
//
// The first three keep to the samples' form. A sum with an end-around carry is usually listed with
// the same sum as a remainder, which `similar` aims at. So `carried` is only a fallback, for when
// --sync or --top has left that one out.
pub table Departure | growths: List<Size> | fillings: List<Filling> | frees_constants: Bool {
  similar           | [0, 1]              | usual                   | false
  swept             | [0]                 | [:swept]                | false
  carried           | [0, 1]              | aimed_at_carry          | false
  longer            | [32, 300]           | usual + aimed_at_carry  | false
  constants_changed | [0, 1]              | usual + aimed_at_carry  | true
  emptied           | [0]                 | [:no_covered_bytes]     | true
}

// The messages that are tried for one way of departing from the samples.
pub fn tried(
  format: FrameFormat,
  recipes: [Recipe],
  departure: Departure,
  alphabet: Alphabet,
) -> List<List<u8>> {
  claim every message in result { format.framing.has_sync_before(message, format.check_size) }

  messages = templates(format, departure, alphabet).flat_map(template => {
    departure.fillings.flat_map(filling => match filling {
      :varied => variations(template, alphabet)
      :swept => sweeps(template, recipes, alphabet)
      :total_of_zero(carry) =>
        recipes.filter_map(recipe => with_total_of_zero(template, recipe, carry, alphabet))
      :no_covered_bytes => without_covered_bytes(format, recipes)
    })
  })

  // Leaving out the covered bytes may leave out sync bytes, or put a longer check over them.
  messages.filter(message => format.framing.has_sync_before(message, format.check_size))
}

fn templates(format: FrameFormat, departure: Departure, alphabet: Alphabet) -> List<Template> {
  stretches: List<Size> = if departure is :longer { alphabet.stretches } else { [1] }
  growths = departure.growths.flat_map(growth => stretches.map(stretch => growth * stretch))
  growths.map(wanted => {
    growth = format.countable_growth(wanted, alphabet)
    if departure.frees_constants {
      format.loose_template(growth).within(alphabet)
    } else {
      format.template(growth).within(alphabet)
    }
  })
}

// The template as it is, with random bytes, and with the highest and the lowest.
fn variations(template: Template, alphabet: Alphabet) -> List<List<u8>> {
  size = template.bytes.size
  var rng = random.new(1), messages: List<List<u8>> = [template.bytes]
  for _ in 0..random_tries {
    messages.push(template.filled(alphabet.random_bytes(edit rng, size)))
  }

  for byte in [alphabet.highest, alphabet.lowest] {
    messages.push(template.filled(List.filled(size, byte)))
  }

  messages
}

// A longer check may imply an 8-bit sum with a carry for all but one value of its own last byte.
// This tries every value of each of the last two bytes that are free, to reach that one.
fn sweeps(template: Template, recipes: [Recipe], alphabet: Alphabet) -> List<List<u8>> {
  var messages = List<List<u8>>(), free = List<Size>()
  if not recipes.any(recipe => is_byte_sum_with_carry(recipe)) { return messages }
  for at, is_free in template.is_free {
    if is_free { free.push(at) }
  }

  for at in free.last_items(2) {
    var message = copy template.bytes
    for byte in alphabet.lowest..=alphabet.highest {
      message[at] = byte
      messages.push(message)
    }
  }

  messages
}

fn is_byte_sum_with_carry(recipe: Recipe) -> Bool {
  recipe.algorithm is :sum(sum) and sum.adder.bits == 8 and sum.adder.carry is not :dropped
}

// Two sums modulo 255 or 65535 may differ only where the total of one is a multiple of that, which
// a random message would seldom hit. If the recipe has this carry, one word is set to make up such
// a total, and the other bytes are changed until that word is within the alphabet.
fn with_total_of_zero(
  template: Template,
  recipe: Recipe,
  carry: Carry,
  alphabet: Alphabet,
) -> List<u8>? {
  (adder, start) = match recipe.algorithm {
    :sum(sum) => (sum.adder, sum.start)
    :running(running) => (running.adder, running.first_start)
    :xor(_) | :crc(_) => return none
  }

  if adder.carry != carry { return none }

  (layout, size) = (recipe.layout, adder.word.size)
  word_count = layout.covered(template.bytes).size / size
  at = try List
    .filled_by(word_count, index => layout.head + index * size)
    .last_where(at => template.is_free[at..at + size].all(is_free => is_free))

  var rng = random.new(1), message = copy template.bytes
  for _ in 0..printable_word_tries {
    message[at..at + size].fill(0)
    missing = adder.modulus() - adder.total(start, layout.covered(message)) % adder.modulus()
    word = bytes_of(u64(missing), size, adder.word.order)
    message[at..at + size].copy_from(word)
    if word.all(byte => alphabet.has(byte)) { return message }
    message = template.filled(alphabet.random_bytes(edit rng, message.size))
  }

  none
}

// Some starts of a running sum only show when nothing is added to them. Every recipe needs room to
// make a prediction, so there may be no such message.
fn without_covered_bytes(format: FrameFormat, recipes: [Recipe]) -> List<List<u8>> {
  layout = recipes[0].layout
  if recipes.any(recipe => recipe.layout.overhead() > layout.overhead()) { return [] }

  message = format.emptied(layout) else return []
  [message]
}
