// Decides what the samples leave open. A recipe is only called settled if there's nothing.
import ./catalog
import ./fit { Fit }
import ./layout { CheckSize }
import ./samples { Samples }
import ./search { Findings, Scope }
import ./starts { lengths_fix_init }

pub type ListSize = Int where 1 <= it

pub type Doubt =
  | several_fit
  | incomplete_search
  | could_be_luck
  | one_length
  | open_crc_start
  | untested_crc_start
  | open_sum_start
  | constant_bytes
  | possible_terminator(sum_size: CheckSize?)  // It may be the top byte of a sum of that size.
  | open_letter_case

pub spec fn is_settled(samples: Samples, scope: Scope, findings: Findings) -> Bool {
  findings.fits.size == 1
    and findings.is_complete
    and findings.fits[0].alternative is none
    and not has_untested_start(samples, findings.fits[0])
    and not may_end_in_terminator(samples, scope, findings.fits[0])
    and not samples.framing.has_open_case()
    and findings.fits[0].spare_bits >= 16
    and any message in samples.messages { message.size != samples.messages[0].size }
}

// Returns the doubts about the search as a whole, and about the `top` fits that are listed.
pub fn doubts(samples: Samples, scope: Scope, findings: Findings, top: ListSize) -> List<Doubt> {
  claim if findings.fits.size > 0 { result.is_empty() == is_settled(samples, scope, findings) }
  claim result.has(:incomplete_search) == not findings.is_complete
  claim result.has(:one_length) == samples.have_one_length()

  listed = findings.fits.first_items(top)
  var found = List<Doubt>()
  if findings.fits.size > 1 { found.push(:several_fit) }
  if not findings.is_complete { found.push(:incomplete_search) }
  if listed.any(fit => fit.could_be_luck()) { found.push(:could_be_luck) }
  if samples.have_one_length() { found.push(:one_length) }
  if listed.any(fit => fit.alternative is not none and is_crc(fit)) { found.push(:open_crc_start) }
  if listed.first() is some(first) and has_untested_start(samples, first) {
    found.push(:untested_crc_start)
  }

  if listed.any(fit => fit.alternative is not none and not is_crc(fit)) {
    found.push(:open_sum_start)
  }

  if listed.any(a => listed.any(b => skips_a_constant(a, b, samples))) {
    found.push(:constant_bytes)
  }

  if listed.first() is some(first) and may_end_in_terminator(samples, scope, first) {
    sum_size = if may_end_in_unreached_top(samples, first) {
      first.recipe.layout.size
    } else {
      none
    }

    found.push(:possible_terminator(sum_size))
  }

  if samples.framing.has_open_case() { found.push(:open_letter_case) }
  found
}

// Whether the report calls a recipe settled, however many it's asked to list.
pub fn leaves_no_doubt(samples: Samples, scope: Scope, findings: Findings) -> Bool {
  claim result == is_settled(samples, scope, findings)

  count = findings.fits.size
  count == 1 and doubts(samples, scope, findings, top: count).is_empty()
}

// Whether a CRC's init and xorout would be open without the samples of some one length. They were
// solved to fit those samples, which are thus no test of them, unless they came out as customary.
pub fn has_untested_start(samples: Samples, fit: Fit) -> Bool {
  :crc(crc) = fit.recipe.algorithm else return false
  if fit.alternative is not none or catalog.has_customary_start(crc) { return false }

  lengths = samples.lengths().keys()
  lengths.any(left_out => {
    not lengths_fix_init(crc.generator, lengths.filter(length => length != left_out))
  })
}

// Fixed bytes after a check can pass for its end, with another start or xorout. The samples can't
// tell one from a sum's unreached top byte, so that takes the user's word for the check's size.
fn may_end_in_terminator(samples: Samples, scope: Scope, fit: Fit) -> Bool {
  is_explained = scope.size is not none and may_end_in_unreached_top(samples, fit)
  samples.messages.size > 1 and samples.agree_before_last(0) and not is_explained
}

// The top byte of a sum that's wider than its words stays at 0, or at FF if it's negated.
fn may_end_in_unreached_top(samples: Samples, fit: Fit) -> Bool {
  layout = fit.recipe.layout
  fit.recipe.algorithm is :sum(sum)
    and sum.adder.word.size < layout.size
    and layout.order is :low_first
    and samples.shortest().last() is some(0 | 0xff)
}

fn is_crc(fit: Fit) -> Bool { fit.recipe.algorithm is :crc(_) }

// Whether b leaves out a byte that a covers, and that's the same in every sample.
fn skips_a_constant(a: Fit, b: Fit, samples: Samples) -> Bool {
  (covering, skipping) = (a.recipe.layout, b.recipe.layout)
  if covering.size != skipping.size { return false }
  (covering.head < skipping.head and samples.agree_at(covering.head))
    or (covering.tail < skipping.tail and samples.agree_before_last(covering.size + covering.tail))
}
