// Runs each solver on each layout, and keeps the recipes that reproduce every sample.
import parallel
import ./crc_search { solve_crcs }
import ./layout { ByteOrder, CheckSize, Layout, Observation, Solved, max_check_size }
import ./recipe { Algorithm, Recipe }
import ./running { solve_running }
import ./samples { Samples }
import ./sums

// Which layouts to try.
pub data Scope { size: CheckSize? = none, max_head: Size = 8, max_tail: Size = 2 }

// The rival has other starting values, which fit the samples just as well.
pub data Fit { recipe: Recipe, rival: Recipe? }

// If the search isn't complete, CRCs that aren't among the fits may fit too.
pub data Findings { fits: List<Fit>, is_complete: Bool }

fn reproduces_all(recipe: Recipe, samples: Samples) -> Bool {
  samples.messages.all(message => recipe.reproduces(message))
}

pub fn Fit.holds_for(self, samples: Samples) -> Bool {
  claim result == every message in samples.messages {
    @recipe.reproduces(message) and if @rival is some(rival) { rival.reproduces(message) }
  }

  if @rival is some(rival) and not reproduces_all(rival, samples) { return false }
  reproduces_all(@recipe, samples)
}

pub fn search(samples: Samples, scope: Scope) -> Findings {
  claim every fit in result.fits { fit.holds_for(samples) }

  parts = parallel.map(layouts(samples, scope), layout => solve_layout(samples, layout))
  fits = parts.flat_map(part => part.fits)

  // The solvers' algebra isn't trusted: each recipe is run on the whole messages.
  if not fits.all(fit => fit.holds_for(samples)) { panic("a solver's recipe doesn't fit") }
  Findings { fits, is_complete: parts.all(part => part.is_complete) }
}

// Every sample must have room for the layout, and at least one must have a byte that it covers.
fn layouts(samples: Samples, scope: Scope) -> List<Layout> {
  room = min(samples.shortest().size, samples.longest().size - 1)
  var layouts = List<Layout>()
  for size in 1..=min(max_check_size, room) {
    if scope.size is some(wanted) and size != wanted { continue }
    for tail in 0..=min(scope.max_tail, room - size) {
      for head in 0..=min(scope.max_head, room - size - tail) {
        layouts.push(Layout { size, order: :high_first, head, tail })
        if size > 1 { layouts.push(Layout { size, order: :low_first, head, tail }) }
      }
    }
  }

  layouts
}

fn solve_layout(samples: Samples, layout: Layout) -> Findings {
  seen = samples.messages.map(message => layout.observe(message))
  var fits = List<Fit>()
  if layout.size == 1 and sums.solve_xor(seen) is some(start) {
    fits.push(Fit { recipe: Recipe { layout, algorithm: :xor(start) }, rival: none })
  }

  for solved in sums.solve_sums(seen, layout.size) {
    fits.push(fit_of(layout, solved, sum => :sum(sum)))
  }

  for solved in solve_running(seen, layout.size) {
    fits.push(fit_of(layout, solved, running => :running(running)))
  }

  crcs = solve_crcs(seen, layout.size)
  for solved in crcs.solved { fits.push(fit_of(layout, solved, crc => :crc(crc))) }

  Findings { fits, is_complete: crcs.is_complete }
}

fn fit_of<T: Copy>(layout: Layout, solved: Solved<T>, algorithm: fn(T) -> Algorithm) -> Fit {
  Fit {
    recipe: Recipe { layout, algorithm: algorithm(solved.chosen) },
    rival: solved.rival.map(rival => Recipe { layout, algorithm: algorithm(rival) }),
  }
}
