// Words the results for the engineer who ran the command.
import ./layout { max_check_size }
import ./samples { Samples }
import ./search { Findings, Scope }
import ./wording { bytes_text, coverage_text, method_text, position_text, start_text }

const nothing_fits = """
  No recipe fits every sample.
  One damaged or unrelated sample is enough for that, and so is a terminator after the check.
  If more bytes may be left out of the check, raise --max-head or --max-tail.
  """

pub fn report(samples: Samples, scope: Scope, findings: Findings) -> Text {
  var sections: List<Text> = ["{describe_samples(samples)}\n{describe_scope(scope)}"]
  if findings.fits.is_empty() { sections.push(nothing_fits) }
  for index, fit in findings.fits {
    recipe = fit.recipe
    sections.push("""
      {index + 1}. {method_text(recipe.algorithm)}
         Stored in {position_text(recipe.layout)}.
         {start_text(recipe.algorithm)}, {coverage_text(recipe.layout)}
      """)
  }

  sections.join("\n\n") + "\n"
}

fn describe_samples(samples: Samples) -> Text {
  count = samples.messages.size.with_noun("sample", "samples")
  longest = bytes_text(samples.longest().size)
  if samples.have_one_length() { return "Read {count} of {longest}." }
  "Read {count} of {samples.shortest().size} to {longest}."
}

fn describe_scope(scope: Scope) -> Text {
  sizes = if scope.size is some(size) { bytes_text(size) } else { "1 to {max_check_size} bytes" }
  skipped = "{bytes_text(scope.max_head)} at the start and {scope.max_tail} before the check"
  "Tried checks of {sizes}, skipping up to {skipped}."
}
