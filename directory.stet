// Finds a home by its unit number.

import parallel
import ./scoring { Home }
import ./sorting { Ranges, Repeated }

// Whether `positions` has each home's position once, in order of unit number, and no two homes have
// the same number.
pub spec fn is_directory(positions: [u32], homes: [Home]) -> Bool {
  positions.size == homes.size
    and (every at in positions { at < homes.size })
    and (every j in 0..positions.size {
      every i in 0..j { homes[positions[i]].unit < homes[positions[j]].unit }
    })
    and (every at in 0..homes.size {
      any rank in 0..positions.size { positions[rank] == at }
    })
    and has_distinct_units(homes)
}

pub spec fn has_distinct_units(homes: [Home]) -> Bool {
  every i in 0..homes.size {
    every j in 0..homes.size { i == j or homes[i].unit != homes[j].unit }
  }
}

// Whether more than one home has this unit number.
pub fn repeats(homes: [Home], unit: Int) -> Bool {
  claim result == any j in 0..homes.size {
    any i in 0..j { homes[i].unit == unit and homes[j].unit == unit }
  }

  first = homes.find_where(home => home.unit == unit) else return false
  homes[first + 1..].any(home => home.unit == unit)
}

// The sort isn't proved, so its answer is checked.
pub fn of(homes: [Home], ranges: Ranges) -> List<u32> fails Repeated {
  claim if succeeds { is_directory(result, homes) }

  positions = sorting.by_unit(homes, ranges)
  if not is_in_order(positions, homes) { panic("the homes weren't sorted by unit number") }
  positions
}

// How many positions a core checks at a time.
const share = 1 << 15

fn is_in_order(positions: [u32], homes: [Home]) -> Bool {
  claim if result { is_directory(positions, homes) }

  if positions.size != homes.size { return false }

  parts = parallel.filled_by(positions.size.ceil_div(share), part => {
    rises(positions, homes, part * share, min((part + 1) * share, positions.size))
  })

  if not parts.all(is_rising => is_rising) { return false }

  prove every rank in 0..positions.size { rises_at(positions, homes, rank) } by {
    prove parts[rank / share]
  }

  proof rising_units_make_a_directory(positions, homes)
  true
}

fn rises(positions: [u32], homes: [Home], start: Size, end: Size) -> Bool {
  claim if result {
    every rank in start..end { rises_at(positions, homes, rank) }
  }

  for rank in start..end {
    at = positions[rank]
    if at >= homes.size { return false }
    if rank > 0 and homes[positions[rank - 1]].unit >= homes[at].unit { return false }
  }

  true
}

spec fn rises_at(positions: [u32], homes: [Home], rank: Int) -> Bool {
  0 <= rank < positions.size
    and positions[rank] < homes.size
    and (rank == 0
      or (positions[rank - 1] < homes.size
        and homes[positions[rank - 1]].unit < homes[positions[rank]].unit))
}

proof fn rising_units_make_a_directory(positions: [u32], homes: [Home]) {
  require positions.size == homes.size
  require every rank in 0..positions.size { rises_at(positions, homes, rank) }
  claim is_directory(positions, homes)

  pigeonhole_in_range(positions, at => Int(at), 0, homes.size)
}

pub fn find(positions: [u32], homes: [Home], unit: Int) -> Size? {
  proved require is_directory(positions, homes)
  claim if result is some(at) { at < homes.size and homes[at].unit == unit }
  claim if result is none {
    every home in homes { home.unit != unit }
  }

  at = try positions.get(positions.partition_point(each => homes[each].unit < unit))
  if homes[at].unit == unit { at } else { none }
}

// If as many different homes were taken from a list as it has, then they're all of it.
pub proof fn none_is_lost(taken: [Home], given: [Home]) {
  require taken.size == given.size, has_distinct_units(taken)
  require every home in taken { given.has(home) }
  claim every home in given { taken.has(home) }
  claim has_distinct_units(given)

  pigeonhole(taken, home => home, given)
}
