// Checks that an index takes no more memory than README.md says.

import besthomes { Home, Index }
import random
import runtime
import tasks
import ../bench/seasons { buildings }

// Each home takes its record, 4 bytes to find it by, and a bit.
const bytes_per_home = 24 + 4

// The heap grows in blocks, so a size is the mean of this many indexes.
const copies = 8

fn main() {
  var rng = random.new(1)
  check("10 homes", buildings(edit rng, 1)[..10], 2_000)
  check("a building", buildings(edit rng, 1), 2_000)
  check("a development", buildings(edit rng, 10), 40_000)
  check("a town", buildings(edit rng, 500), 400_000)

  curve = List.filled_by(1000, at => Home { unit: at, area: at, price: at * at })
  check("a curve", curve, 24_000)
  check("a curve that a bargain hides", hidden_curve(30_000), 1_000_000)

  huge = buildings(edit rng, 100).map(home => Home { ..home, price: home.price << 30 })
  check("no front", huge, 8_000)
}

// Tracing the cheap side goes all along the curve, until it meets the bargains and drops it.
fn hidden_curve(count: Size) -> List<Home> {
  var homes = List.filled_by(count, at => Home {
    unit: at,
    area: at,
    price: 2 * count * count + (count - at) * (count - at),
  })

  for extra in 0..20 {
    homes.push(Home { unit: homes.size, area: count, price: extra })
    homes.push(Home { unit: homes.size, area: count + 1, price: 4 * count * count + extra })
  }

  homes
}

// `allowance` is for all that the index keeps beyond `bytes_per_home`.
fn check(name: Str, homes: [Home], allowance: Int) {
  extra = bytes_taken(homes) - bytes_per_home * homes.size
  Console.print("{name}: {homes.size} homes, and {extra} bytes more")
  if extra < 0 { panic("the index wasn't measured") }
  if extra > allowance { panic("the index has grown") }
}

// A task with a memory limit has a heap of its own, whose use the runtime counts.
fn bytes_taken(homes: [Home]) -> Int {
  (taken, layers) = tasks.isolated(limits: tasks.Limits { memory: 1 << 28 }, () => {
    // The first index leaves the heap with the spare blocks that building needs.
    var indexes: List<Index> = [Index(homes)]
    before = memory_left()
    for _ in 0..copies { indexes.push(Index(homes)) }

    // An index is used after they're measured, so that they can't be freed before.
    ((before - memory_left()) / copies, indexes[copies].layer_count())
  })

  if layers != Index(homes).layer_count() { panic("one core and several found different layers") }
  taken
}

fn memory_left() -> Int {
  runtime.read(:memory_left) else panic("the task has a limit")
}
