// Checks that an index takes no more memory than README.md says.

import besthomes { Home, Index, Rate }
import random { Rng }
import runtime
import tasks
import ../bench/support/cities { buildings }
import ../bench/support/markets { Market, homes_of }

const record_size = 24

// Each home takes its record, 4 bytes to find it by, and a bit.
const bytes_per_home = record_size + 4

// The heap grows in blocks, so a size is the mean of this many indexes.
const copies = 8

fn main() {
  var rng = random.new(1)
  for market in Market.all {
    for count in [1, 10, 100, 300, 700, 800, 1000, 1500, 3000, 10_000] {
      check_proportion(edit rng, market, count)
    }
  }

  check("10 homes", buildings(edit rng, 1)[..10], 2_000)
  check("a building", buildings(edit rng, 1), 2_000)
  check("a development", buildings(edit rng, 10), 40_000)
  check("a town", buildings(edit rng, 500), 400_000)

  curve = List.filled_by(1000, at => Home { unit: at, area: at, price: at * at })
  check("a curve", curve, 24_000)

  wide = List.filled_by(16_000, unit => Home { ..curve[unit % curve.size], unit })
  check("a wide front", wide, 560_000)

  widest = List.filled_by(124_000, unit => Home { unit, area: unit % 8000, price: unit % 8000 })
  check("the widest front", widest, 4_000_000)
  check("a curve that a bargain hides", hidden_curve(30_000), 1_100_000)

  huge = buildings(edit rng, 100).map(home => Home { ..home, price: home.price << 33 })
  check("no front", huge, 8_000)
}

// Whatever the homes are like, and whether or not sales have changed its front, an index is never
// much more than four times its records.
fn check_proportion(edit rng: Rng, market: Market, count: Size) {
  homes = homes_of(edit rng, market, count)
  for sales in [0, count / 2] {
    taken = bytes_taken(homes, sales)
    if taken > 4 * record_size * count + 2_000 {
      Log.line("{market.name}: {count} homes take {taken} bytes after {sales} sales")
      panic("the index is out of proportion to its records")
    }
  }
}

// Tracing the cheap side goes all along the curve, until it meets the bargains and drops it.
fn hidden_curve(count: Size) -> List<Home> {
  var homes = List.filled_by(count, at => Home {
    unit: at,
    area: at,
    price: 2 * count * count + (count - at) * (count - at),
  })

  for extra in 0..20 {
    homes.push(Home { unit: homes.size, area: count, price: extra })
    homes.push(Home { unit: homes.size, area: count + 1, price: 4 * count * count + extra })
  }

  homes
}

// `allowance` is for all that the index keeps beyond `bytes_per_home`.
fn check(name: Str, homes: [Home], allowance: Int) {
  extra = bytes_taken(homes, sales: 0) - bytes_per_home * homes.size
  Console.print("{name}: {homes.size} homes, and {extra} bytes more")
  if extra < 0 { panic("the index wasn't measured") }
  if extra > allowance { panic("the index has grown") }
}

// A task with a memory limit has a heap of its own, whose use the runtime counts.
fn bytes_taken(homes: [Home], sales: Size) -> Int {
  (taken, layers) = tasks.isolated(limits: tasks.Limits { memory: 1 << 28 }, () => {
    // The first index leaves the heap with the spare blocks that building needs.
    var indexes: List<Index> = [after_sales(homes, sales)]
    before = memory_left()
    for _ in 0..copies { indexes.push(after_sales(homes, sales)) }

    // An index is used after they're measured, so that they can't be freed before.
    ((before - memory_left()) / copies, indexes[copies].layer_count())
  })

  if layers != Index(homes).layer_count() { panic("one core and several found different layers") }
  taken
}

fn after_sales(homes: [Home], sales: Size) -> Index {
  var index = Index(homes)
  for home in index.best(Rate(50), sales) { index.sell(home.unit) }
  index
}

fn memory_left() -> Int {
  runtime.read(:memory_left) else panic("the task has a limit")
}
