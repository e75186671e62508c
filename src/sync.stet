// Counts recipes as one if they agree on every frame that begins with the sync bytes. Covering
// those bytes only changes the state in which the rest is begun, and so does another start.
//
// A wrong match would hide a recipe that some frame could tell apart. A missed one only lists it.
import ./cyclic { Crc, crcs_keep_agreeing }
import ./fit { Fit }
import ./layout { Layout }
import ./recipe { Algorithm, Recipe }
import ./running { Running, running_sums_keep_agreeing }
import ./sums { sums_keep_agreeing, xors_keep_agreeing }

// Keeps the first of the fits that count as one.
pub fn counted_once(take found: List<Fit>, sync: [u8]) -> List<Fit> {
  claim every fit in old found { is_counted(fit, result, sync) }
  claim every fit in result { (old found).has(fit) }
  claim result.first() == (old found).first()

  if sync.is_empty() { return found }

  // Thousands may fit a few samples, so each is only compared with its own family.
  var kept = List<Fit>(), families = Map<Recipe, List<Fit>>()
  for at, fit in found {
    invariant every _, relatives in families {
      every first in relatives { kept.has(first) }
    }

    invariant every earlier in found[..at] { is_counted(earlier, kept, sync) }

    if family(fit.recipe, sync) is some(key) {
      edit relatives = families.get_or_insert(key, [])
      if relatives.any(first => counts_as(fit, first, sync)) { continue }
      relatives.push(fit)
    }

    kept.push(fit)
  }

  kept
}

pub spec fn is_counted(fit: Fit, kept: [Fit], sync: [u8]) -> Bool {
  kept.has(fit) or any first in kept { counts_as(fit, first, sync) }
}

// Whether `first` can stand for a fit that only skips another number of sync bytes.
pub fn counts_as(fit: Fit, first: Fit, sync: [u8]) -> Bool {
  claim if result {
    not sync.is_empty()
      and max(fit.recipe.layout.head, first.recipe.layout.head) <= sync.size
      and fit.recipe.layout == Layout { ..first.recipe.layout, head: fit.recipe.layout.head }
  }

  claim if result and first.alternative is none {
    agree_after_sync(fit.recipe, first.recipe, sync)
      and if fit.alternative is some(alternative) {
        agree_after_sync(alternative, first.recipe, sync)
      }
  }

  if sync.is_empty() or not are_related(fit.recipe, first.recipe, sync) { return false }

  // An open start stands for all that fit the samples, and not just the two that are shown. Any
  // start can be carried forward over sync bytes, and a CRC's can be carried back. One of 0 with an
  // end-around carry may not be, since that total never returns to 0.
  can_be_carried =
    fit.recipe.layout.head < first.recipe.layout.head or fit.recipe.algorithm is :crc(_)
  if first.alternative is not none and can_be_carried { return true }

  fit.recipes().all(recipe => first.recipes().any(other => agree_after_sync(recipe, other, sync)))
}

// Returns what's left of a recipe without its starts, and the whole words of sync bytes that it
// skips. It's none if the recipe skips more than the sync bytes.
fn family(recipe: Recipe, sync: [u8]) -> Recipe? {
  if recipe.layout.head > sync.size { return none }
  Recipe {
    layout: Layout { ..recipe.layout, head: recipe.layout.head % word_size(recipe.algorithm) },
    algorithm: without_starts(recipe.algorithm),
  }
}

fn word_size(algorithm: Algorithm) -> Size {
  match algorithm {
    :sum(sum) => sum.adder.word.size
    :running(running) => running.adder.word.size
    :xor(_) | :crc(_) => 1
  }
}

fn without_starts(algorithm: Algorithm) -> Algorithm {
  match algorithm {
    :xor(_) => :xor(0)
    :sum(sum) => :sum(sum.kind())
    :running(running) => :running(Running { adder: running.adder })
    :crc(crc) => :crc(Crc { ..crc, init: 0, xorout: 0 })
  }
}

fn are_related(a: Recipe, b: Recipe, sync: [u8]) -> Bool {
  family(a, sync) is some(shared) and family(b, sync) == shared
}

// Whether they're of one family, and give the same check on every frame that both have room for.
//
// A sum's check shows all of its state, so the shortest frame decides. Two CRCs may differ in a way
// that xorout makes up for, and if it still does after one more byte, it always will.
pub fn agree_after_sync(a: Recipe, b: Recipe, sync: [u8]) -> Bool {
  if not are_related(a, b, sync) { return false }

  // In a short frame, the bytes that are skipped before the check may be sync bytes.
  shortest = sync[..max(max(a.layout.head, b.layout.head), sync.size - a.layout.tail)]
  agree_on(a, b, shortest) and agree_on(a, b, concat([shortest, [0]]))
}

// The bytes are a frame's, up to the last that's covered.
fn agree_on(a: Recipe, b: Recipe, bytes: [u8]) -> Bool {
  a.algorithm.check(bytes[a.layout.head..]) == b.algorithm.check(bytes[b.layout.head..])
}

// It reads a byte at a time, and its starts are ones that its totals can hold.
pub spec fn is_bytewise(algorithm: Algorithm) -> Bool {
  match algorithm {
    :sum(sum) => sum.adder.word is :byte and sum.adder.holds(sum.start)
    :running(running) => running.adder.word is :byte and running.is_in_range()
    :xor(_) | :crc(_) => true
  }
}

// The harm to rule out is an engineer who builds frames by the recipe that's kept, and has one
// refused by a device that follows the other.
pub proof fn agreement_holds(a: Recipe, b: Recipe, sync: [u8], message: [u8]) {
  require is_bytewise(a.algorithm), is_bytewise(b.algorithm), agree_after_sync(a, b, sync)
  require message.starts_with(sync), message.size >= sync.size + a.layout.size
  require message.size >= max(a.layout.overhead(), b.layout.overhead())
  claim if a.check_bytes(message) returns first and b.check_bytes(message) returns second {
    first == second
  }

  end = max(max(a.layout.head, b.layout.head), sync.size - a.layout.tail)
  (p, q) = (sync[a.layout.head..end], sync[b.layout.head..end])
  rest = message[end..message.size - a.layout.size - a.layout.tail]
  prove a.layout.covered(message) == p + rest and b.layout.covered(message) == q + rest

  // The second thing that was compared is each of those with one more byte.
  prove concat([sync[..end], [0]])[a.layout.head..] == p + [0]
  prove concat([sync[..end], [0]])[b.layout.head..] == q + [0]
  match (a.algorithm, b.algorithm) {
    (:xor(x), :xor(y)) => xors_keep_agreeing(x, y, p, q, rest)
    (:sum(x), :sum(y)) => sums_keep_agreeing(x, y, p, q, rest)
    (:running(x), :running(y)) => running_sums_keep_agreeing(x, y, p, q, rest)
    (:crc(x), :crc(y)) => crcs_keep_agreeing(x, y, p, q, rest)
    else => {}
  }
}
