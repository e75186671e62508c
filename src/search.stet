// Runs each solver on each layout, and keeps the recipes that reproduce every sample.
import parallel
import ./crc_search { solve_crcs }
import ./evidence { description_bits, predicted_bits }
import ./fit { Fit }
import ./framing { Framing }
import ./implication { is_implied_check, without_implied }
import ./layout { CheckSize, Layout, Solved, max_check_size }
import ./recipe { Algorithm, Recipe, skipped_bytes_are_ignored }
import ./running { solve_running }
import ./samples { Samples }
import ./sums
import ./sync { counted_once, is_counted }

pub const default_max_head = 8
pub const default_max_tail = 2

const screening_count = 32

// Which layouts to try.
pub data Scope {
  size: CheckSize? = none,
  max_head: Size = default_max_head,
  max_tail: Size = default_max_tail,
}

// Whether --size, if it's given, agrees with --digits.
pub fn Scope.allows(self, framing: Framing) -> Bool {
  @size is none or framing.digits is none or @size == framing.spelled_size()
}

// A number of digits counts as giving the check's size.
pub fn Scope.under(self, framing: Framing) -> Scope {
  count = framing.digits else return self
  Scope { ..self, size: count / 2 }
}

pub data Findings {
  fits: List<Fit>,          // The most plausible comes first.
  is_complete: Bool,        // If it isn't, CRCs that weren't tried may fit too.
  implied_count: Size = 0,  // How many more fit only because a longer check implies them.
}

// The layouts that the report says were tried, so far as the samples have room for them. A single
// byte has no order.
pub spec fn Scope.includes(self, layout: Layout, samples: Samples) -> Bool {
  (@size is none or @size == layout.size)
    and layout.head <= @max_head
    and layout.tail <= @max_tail
    and (layout.size > 1 or layout.order is :high_first)
    and (every message in samples.messages { message.size >= layout.overhead() })
    and (every message in samples.messages {
      message.size >= samples.framing.sync.size + layout.size
    })
    and any message in samples.messages { message.size > layout.overhead() }
}

// Each fit that was solved for is counted or is implied by one that is, and no gap goes
// unmentioned.
pub spec fn Findings.accounts_for(self, solved: Findings, sync: [u8]) -> Bool {
  (solved.is_complete or not @is_complete) and every fit in solved.fits {
    is_counted(fit, @fits, sync) or any whole: Fit {
      is_counted(whole, @fits, sync) and is_implied_check(fit, whole)
    }
  }
}

// It may use no port, so neither a clock nor chance can change what it finds.
pub fn search(samples: Samples, scope: Scope) -> Findings uses nothing {
  claim every fit in result.fits {
    if fit.holds_for(samples) returns holds { holds }
  }

  claim every fit in result.fits { fit.has_size(scope.size) }

  claim every layout: Layout {
    if scope.includes(layout, samples) {
      result.accounts_for(solve_layout(samples, layout), samples.framing.sync)
    }
  }

  parts = parallel.map(layouts(samples, scope), layout => solve_layout(samples, layout))
  merged(parts, samples.framing.sync)
}

// Ranks the fits of all the layouts, and sets aside the implied checks and those that count as
// others.
fn merged(parts: [Findings], sync: [u8]) -> Findings {
  claim every part in parts { result.accounts_for(part, sync) }
  claim every fit in result.fits {
    any part in parts { part.fits.has(fit) }
  }

  var found = parts.flat_map(part => part.fits)
  found.sort_by_int(fit => -fit.spare_bits)
  wholes = without_implied(found)
  implied_count = found.size - wholes.size
  Findings {
    fits: counted_once(wholes, sync),
    is_complete: parts.all(part => part.is_complete),
    implied_count,
  }
}

// Every sample must have room for the layout, with its check after the sync bytes, and at least one
// must have a byte that it covers.
fn layouts(samples: Samples, scope: Scope) -> List<Layout> {
  claim every layout: Layout {
    if scope.includes(layout, samples) { result.has(layout) }
  }

  claim every layout in result { scope.size is none or scope.size == layout.size }

  room = min(samples.shortest().size, samples.longest().size - 1)
  check_room = min(room, samples.shortest().size - samples.framing.sync.size)
  var layouts = List<Layout>()
  for size in 1..min(max_check_size, check_room) + 1 {
    if scope.size is some(wanted) and size != wanted { continue }
    for tail in 0..min(scope.max_tail, room - size) + 1 {
      for head in 0..min(scope.max_head, room - size - tail) + 1 {
        invariant every layout: Layout {
          if scope.includes(layout, samples) and comes_before(layout, size, tail, head) {
            layouts.has(layout)
          }
        }

        layouts.push(Layout { size, order: :high_first, head, tail })
        if size > 1 { layouts.push(Layout { size, order: :low_first, head, tail }) }
      }
    }
  }

  layouts
}

spec fn comes_before(layout: Layout, size: Int, tail: Int, head: Int) -> Bool {
  layout.size < size
    or (layout.size == size
      and (layout.tail < tail or (layout.tail == tail and layout.head < head)))
}

// All that the solvers find for one layout.
pub fn solve_layout(samples: Samples, layout: Layout) -> Findings {
  claim every fit in result.fits {
    if fit.holds_for(samples) returns holds { holds }
  }

  claim every fit in result.fits { fit.has_size(layout.size) }

  // A few samples rule out most layouts, which saves going through a long capture for each.
  if samples.messages.size > screening_count {
    screened = run_solvers(samples.messages[..screening_count], layout)
    if screened.fits.is_empty() and screened.is_complete { return screened }
  }

  // A log may repeat one frame with a new timestamp each time, and thousands of recipes fit that.
  different = Samples.of(samples.messages.map(message => layout.blanked(message))) catch _ {
    panic("there's a sample")
  }

  findings = run_solvers(different.messages, layout)

  // The solvers' algebra isn't trusted: each recipe is run on the messages.
  if not findings.fits.all(fit => fit.holds_for(different)) {
    panic("a solver's recipe doesn't fit")
  }

  prove every fit in findings.fits {
    if fit.holds_for(samples) returns holds { holds }
  } by {
    holds_without_blanks(fit, samples, different)
  }

  findings
}

proof fn holds_without_blanks(fit: Fit, samples: Samples, blanked: Samples) {
  require if fit.alternative is some(alternative) { alternative.layout == fit.recipe.layout }
  require every message in samples.messages {
    message.size >= fit.recipe.layout.overhead()
      and blanked.messages.has(fit.recipe.layout.blanked(message))
  }

  require fit.holds_for(blanked)
  claim if fit.holds_for(samples) returns holds { holds }

  prove every message in samples.messages { fit.recipe.reproduces(message) } by {
    skipped_bytes_are_ignored(fit.recipe, message)
  }
}

// The messages come shortest first.
fn run_solvers(messages: [List<u8>], layout: Layout) -> Findings {
  claim every fit in result.fits {
    fit.recipe.layout == layout
      and if fit.alternative is some(alternative) { alternative.layout == layout }
  }

  seen = messages.map(message => layout.observe(message))
  var solutions = List<Solved<Algorithm>>()
  if layout.size == 1 and sums.solve_xor(seen) is some(start) {
    solutions.push(Solved { chosen: :xor(start) })
  }

  add_solutions(edit solutions, sums.solve_sums(seen, layout.size), sum => :sum(sum))
  add_solutions(edit solutions, solve_running(seen, layout.size), running => :running(running))
  crcs = solve_crcs(seen, layout.size)
  add_solutions(edit solutions, crcs.solved, crc => :crc(crc))
  if solutions.is_empty() { return Findings { fits: [], is_complete: crcs.is_complete } }

  predicted = predicted_bits(seen)
  fits = solutions.map(solved => {
    recipe = Recipe { layout, algorithm: solved.chosen }
    alternative = solved.alternative.map(algorithm => Recipe { layout, algorithm })
    Fit { recipe, alternative, spare_bits: predicted - description_bits(recipe) }
  })

  Findings { fits, is_complete: crcs.is_complete }
}

fn add_solutions<T: Copy>(
  edit solutions: List<Solved<Algorithm>>,
  more: [Solved<T>],
  wrap: fn(T) -> Algorithm,
) {
  for solved in more {
    solutions.push(Solved {
      chosen: wrap(solved.chosen),
      alternative: solved.alternative.map(alternative => wrap(alternative)),
    })
  }
}
