// Looks for the --end and --digits that the samples call for, when neither was given.
import ./doubts { leaves_no_doubt }
import ./evidence { convincing_bits, predicted_bits }
import ./framing { DigitCount, Framing }
import ./layout { Observation, max_check_size, number_from }
import ./samples { Samples }
import ./search { Findings, Scope, search }

const max_end_size = 4

// Returns the framing whose first recipe has the most bits to spare, if it's worth a try. `samples`
// were read from `input`, which is read again just as it would be with those options.
pub fn framing_to_try(input: [u8], samples: Samples, scope: Scope, findings: Findings) -> Framing?
    uses nothing {
  // The options agree with those that were given.
  claim if result is some(framing) {
    scope.allows(framing)
      and framing.is_text == samples.framing.is_text
      and framing.sync == samples.framing.sync
  }

  // The input is accepted with them, and its first recipe isn't luck, or worse than the report's.
  claim if result is some(framing) {
    Samples.parse(input, framing) returns reread
      and search(reread, scope.under(framing)).fits.first() is some(first)
      and not first.could_be_luck()
      and if findings.fits.first() is some(own) { first.spare_bits >= own.spare_bits }
  }

  if not samples.framing.is_bare() or leaves_no_doubt(samples, scope, findings) { return none }

  var best: Framing? = none, wanted_bits = findings.fits.first()?.spare_bits else 0
  for framing in candidates(samples) {
    invariant if findings.fits.first() is some(own) { wanted_bits >= own.spare_bits }

    if framing.is_bare() or not scope.allows(framing) { continue }
    reread = Samples.parse(input, framing) catch _ { continue }
    if most_bits(reread, scope.under(framing)) < max(wanted_bits, convincing_bits) { continue }

    found = search(reread, scope.under(framing))
    first = found.fits.first() else continue
    if first.could_be_luck() or first.spare_bits < wanted_bits { continue }
    best = framing
    wanted_bits = first.spare_bits + 1
  }

  best
}

// They come in the order that breaks a tie: the shortest terminator, and then the fewest digits.
fn candidates(samples: Samples) -> List<Framing> {
  claim every framing in result {
    framing.is_text == samples.framing.is_text and framing.sync == samples.framing.sync
  }

  given = Framing { sync: samples.framing.sync, is_text: samples.framing.is_text }
  var found = List<Framing>()
  for end_size in 0..=min(max_end_size, samples.shortest().size) {
    raw = Framing { ..copy given, end: samples.shortest().last_items(end_size) }
    found.push(raw)
    for size in 1..=max_check_size { found.push(Framing { ..raw, digits: 2 * size }) }
  }

  found
}

// No fit has more bits to spare than the longest check would predict if it saw every difference.
// A long log of padded frames is slow to search, and this shows that there's no need.
fn most_bits(samples: Samples, scope: Scope) -> Int {
  size = min(scope.size else max_check_size, samples.shortest().size)
  predicted_bits(samples.messages.map(message => {
    Observation { covered: message, check: number_from(message.last_items(size), :high_first) }
  }))
}
