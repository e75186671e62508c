// Tries every kind of sum that README.md promises. The kinds are written out from its words, and
// their checks are worked out in plain arithmetic, so that neither comes from the solvers.
import random
import ./devices { contenders }
import ./fit { Fit }
import ./layout { ByteOrder }
import ./recipe { Recipe }
import ./requests/separating { separating_message }
import ./samples { Samples }
import ./search { Scope, search }

type Reduction = modulo(Int) | end_around(bits: Int)
type Ending = plain | negated | inverted | running(second_start: Int)

data Device {
  size: Int,
  order: ByteOrder,
  word_size: Int,
  word_order: ByteOrder,
  reduction: Reduction,
  ending: Ending,
  start: Int = 0,
}

fn Reduction.of(self, total: Int) -> Int {
  match self {
    :modulo(modulus) => total % modulus
    :end_around(bits) => {
      var folded = total
      while folded >> bits > 0 { folded = (folded >> bits) + folded % (1 << bits) }
      folded
    }
  }
}

fn Reduction.largest(self) -> Int {
  match self {
    :modulo(modulus) => modulus - 1
    :end_around(bits) => (1 << bits) - 1
  }
}

fn written(number: Int, size: Int, order: ByteOrder) -> List<u8> {
  bytes = List.filled_by(size, at => u8.wrap(number >> (8 * at)))
  if order is :low_first { bytes } else { bytes.reversed() }
}

fn Device.words(self, body: [u8]) -> List<Int> {
  padded = concat([body, List.filled((-body.size).floor_mod(@word_size), u8(0))])
  padded.chunks(@word_size).map(chunk => {
    var word = 0
    for at, byte in chunk {
      word += Int(byte) << (8 * if @word_order is :low_first { at } else { @word_size - 1 - at })
    }

    word
  })
}

fn Device.send(self, body: [u8]) -> List<u8> {
  words = @words(body)
  total = @reduction.of(@start + words.sum())
  high_first = match @ending {
    :plain => written(total, @size, :high_first)
    :negated => written(-total, @size, :high_first)
    :inverted => written(~total, @size, :high_first)
    :running(second_start) => {
      var second = second_start + words.size * @start
      for at, word in words { second += (words.size - at) * word }
      written(@reduction.of(second), @size / 2, :high_first)
        + written(total, @size / 2, :high_first)
    }
  }

  concat([body, if @order is :high_first { high_first } else { high_first.reversed() }])
}

fn ways_to_carry(bits: Int) -> List<Reduction> {
  [:modulo(1 << bits), :modulo((1 << bits) - 1), :end_around(bits)]
}

fn devices(size: Int, word_size: Int, reductions: [Reduction], ending: Ending) -> List<Device> {
  var found = List<Device>()
  for order in ByteOrder.all.first_items(size) {
    for word_order in ByteOrder.all.first_items(word_size) {
      for reduction in reductions {
        found.push(Device { size, order, word_size, word_order, reduction, ending })
      }
    }
  }

  found
}

fn additive_kinds() -> List<Device> {
  var kinds = List<Device>()
  for ending in [Ending.plain, Ending.negated, Ending.inverted] {
    for (size, word_size) in [(2, 1), (3, 1), (3, 2), (4, 1), (4, 2), (4, 4)] {
      kinds.append(devices(size, word_size, [:modulo(1 << (8 * size))], ending))
    }

    for size in [1, 2] {
      kinds.append(devices(size, size, ways_to_carry(8 * size), ending))
    }
  }

  kinds
}

fn running_kinds() -> List<Device> {
  fletcher =
    [1, 2, 4].flat_map(half => devices(2 * half, half, ways_to_carry(8 * half), :running(0)))
  fletcher + devices(4, 1, [:modulo(65521), :modulo(65536)], :running(0))
}

// Kinds that are alike differ on no data, on zeros, on a long message or where a byte wraps.
fn Device.telling_bodies(self) -> List<List<u8>> {
  var bodies: List<List<u8>> = [[], [0], List.filled(700, u8(0xff))]
  for total in [-256, 0, 256].flat_map(wrap => [wrap - 1, wrap, wrap + 1]) {
    word = (total - @start).floor_mod((1 << (8 * @word_size)) - 1)
    bodies.push(written(word, @word_size, @word_order))
  }

  bodies
}

fn random_bodies(seed: u64) -> List<List<u8>> {
  var rng = random.new(seed), bodies = List<List<u8>>()
  for size in [5, 5, 6, 7, 8, 8, 9, 12] { bodies.push(rng.bytes(size)) }
  bodies
}

fn Device.fits(self, bodies: [List<u8>]) -> List<Fit> {
  samples = Samples.of(bodies.map(body => @send(body)))
  search(samples, Scope { size: @size, max_head: 0, max_tail: 0 }).fits
}

fn Device.follows(self, recipe: Recipe) -> Bool {
  (@telling_bodies() + random_bodies(2)).all(body => recipe.reproduces(@send(body)))
}

// A few messages have to leave the device's recipe in the running, and telling ones only that.
fn expect_found(device: Device) {
  fits = device.fits(random_bodies(1))
  expect fits.any(
    fit => device.follows(fit.recipe) or device.follows(fit.alternative else fit.recipe)
  )

  told = device.fits(random_bodies(1) + device.telling_bodies())
  expect told.size == 1 and told[0].alternative is none and device.follows(told[0].recipe)
}

// Whichever of the telling messages are missing, a start that isn't called open has to be right.
fn expect_no_false_certainty(device: Device) {
  telling = device.telling_bodies()
  for first in 0..=telling.size {
    fits = device.fits(random_bodies(1) + telling[first..])
    if fits is [only] and only.alternative is none { expect device.follows(only.recipe) }
  }
}

test "every additive sum that's promised is found, and only once" {
  kind = each(additive_kinds())
  largest = kind.reduction.largest()
  for start in [0, 1, largest / 3, largest] { expect_found(Device { ..kind, start }) }
}

test "every running sum that's promised is found, and only once" {
  kind = each(running_kinds())
  largest = kind.reduction.largest()
  for (start, second) in [(0, 0), (1, 0), (largest / 3, largest / 5), (0, largest)] {
    expect_found(Device { ..kind, start, ending: :running(second) })
  }
}

test "a sum that's the only fit, with no alternative, gets every message right" {
  kind = each((additive_kinds() + running_kinds()).filter(kind => kind.size <= 2))
  largest = kind.reduction.largest()
  ending = if kind.ending is :running(_) { Ending.running(largest) } else { kind.ending }
  for start in [0, largest] { expect_no_false_certainty(Device { ..kind, start, ending }) }
}

test "following the suggestions leaves just the device's sum, if it has up to 16 bits" {
  kind = each((additive_kinds() + running_kinds()).filter(kind => kind.size <= 2))
  device = Device { ..kind, start: each(0, kind.reduction.largest() / 3) }
  var samples = Samples.of(random_bodies(1).map(body => device.send(body)))
  scope = Scope { max_head: 0 }
  for _ in 0..8 {
    asked = separating_message(samples, contenders(samples, scope, top: none))?.request else break
    expect asked.open_size >= device.size
    sent = device.send(asked.message[..asked.message.size - device.size])
    samples = Samples.of(samples.messages + [sent])
  }

  expect contenders(samples, scope, top: none) is [only] and device.follows(only)
}
