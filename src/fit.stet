// A fit is a recipe that reproduces every sample, and how convincingly it does so.
import ./evidence { convincing_bits }
import ./layout { CheckSize }
import ./recipe { Recipe }
import ./samples { Samples }

// The alternative is the recipe with another start that fits the samples just as well. The report
// shows it as "1b".
pub data Fit { recipe: Recipe, alternative: Recipe?, spare_bits: Int }

pub fn Fit.could_be_luck(self) -> Bool { @spare_bits < convincing_bits }

pub fn Fit.recipes(self) -> List<Recipe> {
  if @alternative is some(alternative) { [@recipe, alternative] } else { [@recipe] }
}

pub spec fn Fit.has_size(self, size: CheckSize?) -> Bool {
  (size is none or size == @recipe.layout.size)
    and if @alternative is some(alternative) { alternative.layout == @recipe.layout }
}

pub fn reproduces_all(recipe: Recipe, samples: Samples) -> Bool {
  samples.messages.all(message => recipe.reproduces(message))
}

pub fn Fit.holds_for(self, samples: Samples) -> Bool {
  claim result == every message in samples.messages {
    @recipe.reproduces(message)
      and if @alternative is some(alternative) { alternative.reproduces(message) }
  }

  if @alternative is some(alternative) and not reproduces_all(alternative, samples) { return false }
  reproduces_all(@recipe, samples)
}
