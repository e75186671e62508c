// Decides what the samples leave open. A recipe is only called settled if there's nothing.
import ./samples { Samples }
import ./search { Findings, Fit }

pub type ListSize = Int where 1 <= it

pub type Doubt =
  | several_fit
  | incomplete_search
  | could_be_luck
  | one_length
  | open_crc_start
  | open_sum_start
  | constant_bytes

pub spec fn is_settled(samples: Samples, findings: Findings) -> Bool {
  findings.fits.size == 1
    and findings.is_complete
    and findings.fits[0].rival is none
    and findings.fits[0].spare_bits >= 16
    and any message in samples.messages { message.size != samples.messages[0].size }
}

// Returns the doubts about the search as a whole, and about the `top` fits that are listed.
pub fn doubts(samples: Samples, findings: Findings, top: ListSize) -> List<Doubt> {
  claim if findings.fits.size > 0 { result.is_empty() == is_settled(samples, findings) }
  claim result.has(:incomplete_search) == not findings.is_complete
  claim result.has(:one_length) == samples.have_one_length()

  listed = findings.fits.first_items(top)
  var found = List<Doubt>()
  if findings.fits.size > 1 { found.push(:several_fit) }
  if not findings.is_complete { found.push(:incomplete_search) }
  if listed.any(fit => fit.could_be_luck()) { found.push(:could_be_luck) }
  if samples.have_one_length() { found.push(:one_length) }
  if listed.any(fit => fit.rival is not none and is_crc(fit)) { found.push(:open_crc_start) }
  if listed.any(fit => fit.rival is not none and not is_crc(fit)) { found.push(:open_sum_start) }
  if listed.any(a => listed.any(b => skips_a_constant(a, b, samples))) {
    found.push(:constant_bytes)
  }

  found
}

fn is_crc(fit: Fit) -> Bool { fit.recipe.algorithm is :crc(_) }

// Whether b leaves out a byte that a covers, and that's the same in every sample.
fn skips_a_constant(a: Fit, b: Fit, samples: Samples) -> Bool {
  (covering, skipping) = (a.recipe.layout, b.recipe.layout)
  if covering.size != skipping.size { return false }
  (covering.head < skipping.head and samples.agree_at(covering.head))
    or (covering.tail < skipping.tail and samples.agree_before_last(covering.size + covering.tail))
}
