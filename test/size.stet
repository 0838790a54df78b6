// Checks that an index takes no more memory than README.md says.

import besthomes { Home, Index }
import random
import runtime
import tasks
import ../bench/seasons { buildings }

// Each home takes its record, 4 bytes to find it by, and a bit.
const bytes_per_home = 24 + 4

fn main() {
  var rng = random.new(1)
  check("10 homes", buildings(edit rng, 1)[..10], 24_000)
  check("a building", buildings(edit rng, 1), 40_000)
  check("a development", buildings(edit rng, 10), 48_000)
  check("a town", buildings(edit rng, 500), 560_000)

  curve = List.filled_by(1000, at => Home { unit: at, area: at, price: at * at })
  check("the widest front", curve, 520_000)

  huge = buildings(edit rng, 100).map(home => Home { ..home, price: home.price << 30 })
  check("no front", huge, 16_000)
}

// `allowance` is for all that the index keeps beyond `bytes_per_home`.
fn check(name: Str, homes: [Home], allowance: Int) {
  extra = bytes_taken(homes) - bytes_per_home * homes.size
  Console.print("{name}: {homes.size} homes, and {extra} bytes more")
  if extra < 0 { panic("the index wasn't measured") }
  if extra > allowance { panic("the index has grown") }
}

// A task with a memory limit has a heap of its own, whose use the runtime counts.
fn bytes_taken(homes: [Home]) -> Int {
  (taken, layers) = tasks.isolated(limits: tasks.Limits { memory: 1 << 28 }, () => {
    before = memory_left()
    index = Index(homes)

    // The index is used after it's measured, so that it can't be freed before.
    (before - memory_left(), index.layer_count())
  })

  if layers != Index(homes).layer_count() { panic("one core and several found different layers") }
  taken
}

fn memory_left() -> Int {
  runtime.read(:memory_left) else panic("the task has a limit")
}
