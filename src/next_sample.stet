// The end of a report that isn't settled: what to capture next, and what each recipe predicts.
import ./escapes { escaped }
import ./fit { Fit }
import ./framing { Framing }
import ./recipe { Recipe }
import ./requests/confirming { confirming_request }
import ./requests/frame_format { FrameFormat, widest_check }
import ./requests/request { Request }
import ./requests/separating { Suggestion, agree_with_first, separating_message }
import ./requests/trials { Departure, tried }
import ./samples { Samples }
import ./wording { bytes_text, hex_pairs }

// A listed recipe or its alternative, with the number that the report gives it.
data Contender { label: Text, recipe: Recipe }

fn contenders_of(listed: [Fit]) -> List<Contender> {
  var found = List<Contender>()
  for index, fit in listed {
    found.push(Contender { label: "{index + 1}", recipe: fit.recipe })
    if fit.alternative is some(recipe) { found.push(Contender { label: "{index + 1}b", recipe }) }
  }

  found
}

pub fn next_sample_text(samples: Samples, listed: [Fit]) -> Text {
  contenders = contenders_of(listed)
  recipes = contenders.map(contender => contender.recipe)
  suggestion = separating_message(samples, recipes) else {
    request = confirming_request(samples, listed[0], recipes)
    var lead = ""
    if recipes.size > 1 {
      lead.add("No message that was tried separates the first recipe from the others.\n")
    }

    if not have_one_size(recipes) {
      lead.add("Their checks differ in length. If more samples don't settle it, give --size.\n")
    }

    return "{lead}For more evidence, {request_text(request, contenders, samples.framing)}"
  }

  asked = request_text(suggestion.request, contenders, samples.framing)
  "To separate them, {asked}{caution(suggestion, recipes)}"
}

// Says how a request is unlike the samples, and what's left if the device can't send it.
fn caution(suggestion: Suggestion, recipes: [Recipe]) -> Text {
  stand_ins = if suggestion.is_gentlest { interchangeable(recipes) } else { none }
  match suggestion.departure {
    :similar | :swept | :carried => ""
    :longer => "\nMessages as short as the samples didn't separate them."
    :emptied => {
      warning = "\nThat has no covered bytes."
      choice = stand_ins else return warning
      "{warning} If the device never sends such a message, {choice} may do."
    }
    :constants_changed => {
      warning = "\nThat changes bytes that are fixed in the samples. Nothing gentler that was tried\nseparates the recipes"
      choice = stand_ins else return "{warning}."
      "{warning}, so if the device never changes them, {choice} may do."
    }
  }
}

// Names the recipes that can stand in for the first where no message separates them. A shorter
// check may explain only part of the first's, and the first may explain only part of a longer one.
fn interchangeable(recipes: [Recipe]) -> Text? {
  size = recipes[0].layout.size
  if recipes.any(recipe => recipe.layout.size > size) { return none }
  if have_one_size(recipes) { "any of these" } else { "any with a check of {bytes_text(size)}" }
}

fn have_one_size(recipes: [Recipe]) -> Bool {
  recipes.all(recipe => recipe.layout.size == recipes[0].layout.size)
}

spec fn says_may_do(text: Str, recipe: Recipe) -> Bool {
  text.ends_with("any of these may do.")
    or text.ends_with("any with a check of {bytes_text(recipe.layout.size)} may do.")
}

// The harm to rule out is an engineer who picks a recipe that may do, and has frames refused.
pub proof fn what_may_do_agrees(
  samples: Samples,
  recipes: [Recipe],
  format: FrameFormat,
  picked: Recipe,
  way: Departure,
  message: List<u8>,
) {
  require recipes.has(picked), not way.frees_constants
  require separating_message(samples, recipes) is some(suggestion)
    and says_may_do(caution(suggestion, recipes), picked)
  require format == FrameFormat.of(samples, recipes)
  require tried(format, recipes, way, format.alphabet).has(message)
  claim picked.check_bytes(message) == recipes[0].check_bytes(message)

  suggestion = separating_message(samples, recipes) else return
  promise_is_spelled(caution(suggestion, recipes), picked)
  prove suggestion.is_gentlest
  prove suggestion.departure.frees_constants and picked.layout.size == recipes[0].layout.size
  prove Departure.all[..Int(suggestion.departure)].has(way)

  // This step only makes the proof quicker.
  prove agree_with_first(tried(format, recipes, way, format.alphabet), recipes)
}

// One letter is enough to tell which promise a text ends in: the t of "these", or the digit.
proof fn promise_is_spelled(text: Str, recipe: Recipe) {
  require says_may_do(text, recipe)
  claim text[text.size - 13] == 't'
    or text[text.size - 13 - min(recipe.layout.size, 2)] == '0' + recipe.layout.size
}

fn request_text(request: Request, contenders: [Contender], framing: Framing) -> Text {
  size = request.message.size + framing.added_size()
  var text = "capture a message of {bytes_text(size)}, such as:\n"
  text.add(
    "  {pattern_text(request, framing)}\n{predictions(request.message, contenders, framing)}"
  )
  if contenders.any(contender => contender.recipe.layout.size < request.open_size) {
    text.add(
      "\nBytes before the brackets are data, and a prediction only holds if they're as shown."
    )
  }

  if contenders.any(contender => contender.recipe.layout.size > request.open_size) {
    text.add("\nA check that's longer than the ?? would replace the bytes before them too.")
  }

  text
}

// The harm to rule out is an engineer who captures just what was predicted, and has it refused.
pub proof fn prediction_is_accepted(recipe: Recipe, message: [u8], framing: Framing, frame: [u8]) {
  require message.size >= recipe.layout.overhead()
  require framing.has_sync_before(message, recipe.layout.size)
  require framing.digits is none or framing.spelled_size() == recipe.layout.size
  require frame
    == message[..message.size - recipe.layout.size]
      + framing.sent_check(recipe.check_bytes(message))
      + framing.end
  claim framing.message_in(frame) succeeds
  claim framing.message_in(frame) returns read and recipe.reproduces(read)
}

fn pattern_text(request: Request, framing: Framing) -> Text {
  count = request.open_size + framing.spelled_size()
  open = if framing.is_text { "?".repeat(count) } else { List.filled(count, "??").join(" ") }
  in_frame(request.given(), open, framing)
}

fn predictions(message: [u8], contenders: [Contender], framing: Framing) -> Text {
  ending_size = widest_check(contenders.map(contender => contender.recipe))
  var labels_by_ending = Map<Text, List<Text>>()
  for contender in contenders {
    sent = contender.recipe.signed(message)
    ending = ending_text(sent.last_items(ending_size), contender.recipe.layout.size, framing)
    labels_by_ending.get_or_insert(ending, []).push(contender.label)
  }

  var text = "Its ending would be as follows, with the check in brackets:"
  for ending, labels in labels_by_ending { text.add("\n  {ending}  by {labels.join(", ")}") }
  text
}

// A recipe with a shorter check than the others' reads the first of these bytes as data.
fn ending_text(ending: [u8], check_size: Size, framing: Framing) -> Text {
  data_size = ending.size - check_size
  check = shown(framing.sent_check(ending[data_size..]), framing)
  in_frame(ending[..data_size], "[{check}]", framing)
}

// Shows the data before what stands for a check, and the terminator after it.
fn in_frame(data: [u8], check: Str, framing: Framing) -> Text {
  parts: List<Text> = [shown(data, framing), check, shown(framing.end, framing)]
  parts.filter(part => not part.is_empty()).join(if framing.is_text { "" } else { " " })
}

fn shown(bytes: [u8], framing: Framing) -> Text {
  if framing.is_text { escaped(bytes) } else { hex_pairs(bytes).join(" ") }
}

test "an ending marks the check" {
  expect ending_text([0x0a, 0xb1, 0xff], 3, Framing {}) == "[0A B1 FF]"
  expect ending_text([0x0a, 0xb1, 0xff], 1, Framing {}) == "0A B1 [FF]"
  expect ending_text([0x0a, 0xb1, 0xff], 1, Framing { end: [13, 10] }) == "0A B1 [FF] 0D 0A"
}
