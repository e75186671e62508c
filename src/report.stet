// Words the results for the engineer who ran the command.
part proofs/report

import ./doubts { Doubt, ListSize, doubts, is_settled }
import ./fit { Fit }
import ./framing { Framing }
import ./implication { implies, is_implied_check }
import ./layout { Layout, max_check_size }
import ./next_sample { next_sample_text }
import ./recipe { Recipe }
import ./samples { Samples }
import ./search { Findings, Scope, search, solve_layout }
import ./starts { equivalent_pairs }
import ./sync { counts_as }
import ./wording { bytes_text, coverage_text, hex_pairs, method_text, start_text, storage_text }

const nothing_fits = """
  No recipe was found that fits every sample.
  One damaged or unrelated sample is enough for that, and so is a terminator after the check.
  If more bytes may be left out of the check, raise --max-head or --max-tail.
  """

pub fn report(samples: Samples, scope: Scope, findings: Findings, top: ListSize) -> Text
    uses nothing {
  claim result.ends_with("\n\n{conclusion(samples, scope, findings, top)}\n")

  "{describe_samples(samples)}\n{describe_scope(scope)}\n\n{conclusion(samples, scope, findings, top)}\n"
}

// What follows the report if other options would help.
pub fn hint_text(to_try: Framing?) -> Text {
  framing = to_try else return ""
  var options = ""
  if not framing.end.is_empty() { options.add(" --end {hex_pairs(framing.end).join("")}") }
  if framing.digits is some(count) { options.add(" --digits {count}") }
  "\nTry{options}: a recipe fits that way.\n"
}

// The verdict, and all that follows it.
fn conclusion(samples: Samples, scope: Scope, findings: Findings, top: ListSize) -> Text {
  claim result.starts_with("Settled") == is_settled(samples, scope, findings)

  open = doubts(samples, scope, findings, top)
  verdict(findings.fits.size, open) + details(samples, findings, top, open)
}

fn details(samples: Samples, findings: Findings, top: ListSize, open: [Doubt]) -> Text {
  listed = findings.fits.first_items(top)
  var sections = List<Text>()
  if listed.is_empty() {
    if open.has(:incomplete_search) { sections.push(explain(:incomplete_search)) }
  } else {
    sections.append(recipe_groups(listed, samples.framing))
    sections.append(omissions(findings, listed.size))
    if not open.is_empty() {
      sections.extend([describe_doubts(open), next_sample_text(samples, listed)])
    }
  }

  sections.map(section => "\n\n" + section).join("")
}

fn describe_samples(samples: Samples) -> Text {
  count = samples.messages.size.with_noun("sample", "samples")
  added = samples.framing.added_size()
  var sizes = bytes_text(samples.longest().size + added)
  if not samples.have_one_length() {
    sizes = "{(samples.shortest().size + added).with_commas()} to {sizes}"
  }

  sync = samples.framing.sync
  beginning = if sync.is_empty() { "" } else { ", beginning with {hex_pairs(sync).join(" ")}" }
  "Read {count} of {sizes}{beginning}."
}

fn describe_scope(scope: Scope) -> Text {
  sizes = if scope.size is some(size) { bytes_text(size) } else { "1 to {max_check_size} bytes" }
  skipped = "{bytes_text(scope.max_head)} at the start and {scope.max_tail} before the check"
  "Tried checks of {sizes}, skipping up to {skipped}."
}

fn verdict(count: Size, open: [Doubt]) -> Text {
  if count == 0 { return nothing_fits }
  if open.is_empty() {
    return "Settled: of all that were tried, one recipe fits every sample."
  }

  if count == 1 {
    return "Not settled: one recipe fits every sample, but see what's open below."
  }

  "Not settled: {count} recipes fit every sample. They're numbered from the most plausible."
}

// Recipes that differ only in their coverage and starting values share a heading.
fn recipe_groups(listed: [Fit], framing: Framing) -> List<Text> {
  var groups = Map<Text, Text>()
  for index, fit in listed {
    groups.get_or_insert(heading(fit, framing), "").add(entry(index + 1, fit))
  }

  groups.map((title, entries) => title + entries)
}

fn heading(fit: Fit, framing: Framing) -> Text {
  algorithm = fit.recipe.algorithm
  var text = "{method_text(algorithm)}\n{storage_text(fit.recipe.layout, framing)}"
  if algorithm is :crc(crc) and equivalent_pairs(crc.generator) > 1 {
    count = equivalent_pairs(crc.generator)
    text.add(
      "\nPairs of init and xorout come in sets of {count} that agree on every message. One is shown."
    )
  }

  text
}

fn entry(number: Int, fit: Fit) -> Text {
  var text = "\n  {number}. {coverage_text(fit.recipe.layout)}: {start_text(fit.recipe.algorithm)}"
  if fit.could_be_luck() { text.add(" [could be luck]") }
  if fit.alternative is some(alternative) {
    text.add("\n     {number}b. or {start_text(alternative.algorithm)}")
  }

  text
}

fn omissions(findings: Findings, listed_count: Size) -> List<Text> {
  var lines = List<Text>()
  unlisted = findings.fits.size - listed_count
  if unlisted > 0 {
    lines.push("Not listed: {unlisted} more. Raise --top to see them.")
  }

  if findings.implied_count > 0 {
    count = findings.implied_count.with_noun("shorter check", "shorter checks")
    lines.push("Not counted: {count} that a longer one implies. Give --size to see them.")
  }

  lines
}

fn describe_doubts(open: [Doubt]) -> Text {
  "What's open:" + open.map(doubt => "\n- " + explain(doubt).replace("\n", "\n  ")).join("")
}

fn explain(doubt: Doubt) -> Text {
  match doubt {
    :several_fit => "The samples can't tell these recipes apart."
    :incomplete_search => """
      The samples are too few or too alike to solve for every CRC polynomial. Where they fell
      short, only well-known ones were tried, so others may fit too.
      """
    :could_be_luck => """
      A recipe that "could be luck" has enough freedom to be bent to this many samples.
      Almost any further sample will test it.
      """
    :one_length => """
      All the samples have one length, so they can't show what happens at any other.
      """
    :open_crc_start => """
      The samples' lengths can't separate a CRC's init from its xorout. The pairs that are shown
      are only examples. Every pair that fits gives the same checks at these lengths.
      """
    :untested_crc_start => """
      The first recipe's init and xorout were solved from the samples' lengths, and none is left to
      test them. They can be bent to fit a stray line, or a length byte that isn't covered.
      """
    :open_sum_start => """
      With an end-around carry, a sum can start from 0 or from all ones. That only matters when
      every covered byte is 0, or a message has none.
      """
    :constant_bytes => """
      Some bytes are the same in every sample, so they may be covered or not: another starting
      value makes up the difference. That only matters if those bytes can change.
      """
    :possible_terminator(sum_size) => {
      warning = """
        Every sample ends in the same byte. If that's a terminator and not part of the check, what's
        shown is wrong: add it to --end, and try again.
        """
      size = sum_size else return warning
      "{warning}\nIf it's the top byte of this sum, give --size {size}."
    }
    :open_letter_case => """
      No check has a letter in it, so the device may write them in upper or lower case.
      """
  }
}
