// The end of a report that isn't settled: what to capture next, and what each recipe predicts.
import ./recipe { Recipe }
import ./samples { Samples }
import ./search { Fit }
import ./suggest { confirming_message, separating_message, widest_check }
import ./wording { bytes_text }

// A listed recipe or its rival, with the number that the report gives it.
data Contender { label: Text, recipe: Recipe }

fn contenders(listed: [Fit]) -> List<Contender> {
  var found = List<Contender>()
  for index, fit in listed {
    found.push(Contender { label: "{index + 1}", recipe: fit.recipe })
    if fit.rival is some(recipe) { found.push(Contender { label: "{index + 1}b", recipe }) }
  }

  found
}

pub fn next_sample_text(samples: Samples, listed: [Fit]) -> Text {
  field = contenders(listed)
  recipes = field.map(contender => contender.recipe)
  suggestion = separating_message(samples, recipes) else {
    message = confirming_message(samples, recipes)
    lead = if recipes.size == 1 {
      ""
    } else {
      "No message that was tried separates the first recipe from the others.\n"
    }

    return "{lead}For more evidence, {request(message, field)}"
  }

  caution = match suggestion.departure {
    :similar => ""
    :longer => "\nMessages as short as the samples didn't separate them."
    :constants_changed => "\nThat changes bytes that are fixed in the samples. Nothing gentler that was tried\nseparates the recipes, so if the device never changes them, any of these may do."
  }

  "To separate them, {request(suggestion.message, field)}{caution}"
}

fn request(message: [u8], field: [Contender]) -> Text {
  open_size = widest_check(field.map(contender => contender.recipe))
  given_size = message.size - open_size
  var labels_by_ending = Map<Text, List<Text>>()
  for contender in field {
    ending =
      ending_text(contender.recipe.signed(message)[given_size..], contender.recipe.layout.size)
    labels_by_ending.get_or_insert(ending, []).push(contender.label)
  }

  var text = "capture a message of {bytes_text(message.size)}, such as:\n"
  text.add("  {(hex_pairs(message[..given_size]) + List.filled(open_size, "??")).join(" ")}\n")
  text.add("Its ending would be as follows, with the check in brackets:")
  for ending, labels in labels_by_ending { text.add("\n  {ending}  by {labels.join(", ")}") }
  text
}

// A recipe with a shorter check than the others' reads the first of these bytes as data.
fn ending_text(ending: [u8], check_size: Size) -> Text {
  data_size = ending.size - check_size
  (hex_pairs(ending[..data_size]) + ["[{hex_pairs(ending[data_size..]).join(" ")}]"]).join(" ")
}

fn hex_pairs(bytes: [u8]) -> List<Text> { bytes.map(byte => u64(byte).hex(2).upper_ascii()) }

test "an ending marks the check" {
  expect ending_text([0x0a, 0xb1, 0xff], 3) == "[0A B1 FF]"
  expect ending_text([0x0a, 0xb1, 0xff], 1) == "0A B1 [FF]"
}
