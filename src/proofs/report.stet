// What a reader of the report can rely on.
part of report

// An engineer mustn't be led to trust a recipe while the samples allow another.
pub proof fn settled_leaves_no_other(
  samples: Samples,
  scope: Scope,
  top: ListSize,
  layout: Layout,
) {
  require scope.includes(layout, samples)
  claim if search(samples, scope) returns findings {
    if conclusion(samples, scope, findings, top).starts_with("Settled") {
      solve_layout(samples, layout).is_complete
        and every fit in solve_layout(samples, layout).fits {
          (fit.alternative is none
              and (fit == findings.fits[0] or implies(findings.fits[0].recipe, fit.recipe)))
            or any whole: Fit {
              counts_as(whole, findings.fits[0], samples.framing.sync)
                and (fit == whole or is_implied_check(fit, whole))
            }
        }
    }
  }
}

// A recipe that has taken a terminator for the end of the check mustn't be called settled.
pub proof fn settled_has_no_fixed_ending(samples: Samples, scope: Scope, top: ListSize) {
  require scope.size is none
  claim if search(samples, scope) returns findings {
    if conclusion(samples, scope, findings, top).starts_with("Settled") {
      any message in samples.messages { message.last() != samples.messages[0].last() }
    }
  }
}

// Whoever builds frames by a recipe that's shown has to get at least those that the device sent.
// `Samples.parse` claims that every frame that was read is sent for one of the messages.
pub proof fn recipes_rebuild_frames(
  samples: Samples,
  scope: Scope,
  fit: Fit,
  message: List<u8>,
  frame: [u8],
) {
  require samples.messages.has(message) and samples.framing.sends(message, frame)
  require search(samples, scope.under(samples.framing)).fits.has(fit)
  require fit.holds_for(samples) returns _
  claim rebuilds(fit.recipe, samples.framing, message, frame)
  claim if fit.alternative is some(alternative) {
    rebuilds(alternative, samples.framing, message, frame)
  }
}

// The frame is the message's data, the recipe's whole check as it's sent, and the terminator.
spec fn rebuilds(recipe: Recipe, framing: Framing, message: [u8], frame: [u8]) -> Bool {
  message.size >= recipe.layout.overhead()
    and frame
      == message[..message.size - recipe.layout.size]
        + framing.sent_check(recipe.check_bytes(message))
        + framing.end
}
