// The end of a report that isn't settled: what to capture next, and what each recipe predicts.
import ./doubts { untested_length }
import ./recipe { Recipe }
import ./samples { Samples }
import ./search { Fit }
import ./suggest { Request, confirming_message, separating_message, widest_check }
import ./wording { bytes_text }

// A listed recipe or its rival, with the number that the report gives it.
data Contender { label: Text, recipe: Recipe }

fn contenders(listed: [Fit]) -> List<Contender> {
  var found = List<Contender>()
  for index, fit in listed {
    found.push(Contender { label: "{index + 1}", recipe: fit.recipe })
    if fit.rival is some(recipe) { found.push(Contender { label: "{index + 1}b", recipe }) }
  }

  found
}

pub fn next_sample_text(samples: Samples, listed: [Fit]) -> Text {
  field = contenders(listed)
  recipes = field.map(contender => contender.recipe)
  suggestion = separating_message(samples, recipes) else {
    request = confirming_message(samples, recipes, untested_length(samples, listed[0]))
    lead = if recipes.size == 1 {
      ""
    } else {
      "No message that was tried separates the first recipe from the others.\n"
    }

    return "{lead}For more evidence, {request_text(request, field)}"
  }

  caution = match suggestion.departure {
    :similar | :swept => ""
    :longer => "\nMessages as short as the samples didn't separate them."
    :emptied =>
      "\nThat has no covered bytes. If the device never sends such a message, any of these may do."
    :constants_changed => "\nThat changes bytes that are fixed in the samples. Nothing gentler that was tried\nseparates the recipes, so if the device never changes them, any of these may do."
  }

  "To separate them, {request_text(suggestion.request, field)}{caution}"
}

fn request_text(request: Request, field: [Contender]) -> Text {
  pattern = hex_pairs(request.given()) + List.filled(request.open_size, "??")
  var text = "capture a message of {bytes_text(request.message.size)}, such as:\n"
  text.add("  {pattern.join(" ")}\n{predictions(request.message, field)}")
  if field.any(contender => contender.recipe.layout.size < request.open_size) {
    text.add(
      "\nBytes before the brackets are data, and a prediction only holds if they're as shown."
    )
  }

  if field.any(contender => contender.recipe.layout.size > request.open_size) {
    text.add("\nA check that's longer than the ?? would replace the bytes before them too.")
  }

  text
}

fn predictions(message: [u8], field: [Contender]) -> Text {
  ending_size = widest_check(field.map(contender => contender.recipe))
  var labels_by_ending = Map<Text, List<Text>>()
  for contender in field {
    sent = contender.recipe.signed(message)
    ending = ending_text(sent.last_items(ending_size), contender.recipe.layout.size)
    labels_by_ending.get_or_insert(ending, []).push(contender.label)
  }

  var text = "Its ending would be as follows, with the check in brackets:"
  for ending, labels in labels_by_ending { text.add("\n  {ending}  by {labels.join(", ")}") }
  text
}

// A recipe with a shorter check than the others' reads the first of these bytes as data.
fn ending_text(ending: [u8], check_size: Size) -> Text {
  data_size = ending.size - check_size
  (hex_pairs(ending[..data_size]) + ["[{hex_pairs(ending[data_size..]).join(" ")}]"]).join(" ")
}

fn hex_pairs(bytes: [u8]) -> List<Text> { bytes.map(byte => u64(byte).hex(2).upper_ascii()) }

test "an ending marks the check" {
  expect ending_text([0x0a, 0xb1, 0xff], 3) == "[0A B1 FF]"
  expect ending_text([0x0a, 0xb1, 0xff], 1) == "0A B1 [FF]"
}
