// Why a walk down a column meets its unsold homes in order, and misses none.

part of catalog

// A run starts here that's the next in its column after the one before, or else the column's last.
spec fn Catalog.is_linked(self, homes: [Home], run: Int, end: Int) -> Bool {
  opaque

  0 <= run < end <= @runs.size and @runs[run] < homes.size and {
    home = homes[@runs[run]]
    (every at in 0..@runs[run] { not are_twins(homes[at], home) })
      and if run + 1 < end {
        @runs[run + 1] < homes.size and is_next_price(homes, home, homes[@runs[run + 1]])
      } else {
        every other in homes { other.area != home.area or other.price <= home.price }
      }
  }
}

spec fn is_next_price(homes: [Home], home: Home, next: Home) -> Bool {
  next.area == home.area and next.price > home.price and every other in homes {
    other.area != home.area or not (home.price < other.price < next.price)
  }
}

spec fn Catalog.is_column(self, homes: [Home], start: Int, end: Int) -> Bool {
  every run in start..end { @is_linked(homes, run, end) }
}

// The area of a column, unless it's empty.
spec fn Catalog.area_of(self, homes: [Home], column: Column) -> Int? {
  if column.start < column.end { homes.get(try @runs.get(column.start))?.area } else { none }
}

// Whether the column starts at this home's size, and at or below its price.
spec fn Catalog.reaches(self, homes: [Home], column: Column, home: Home) -> Bool {
  column.start < column.end
    and column.start < @runs.size
    and @runs[column.start] < homes.size
    and homes[@runs[column.start]].area == home.area
    and homes[@runs[column.start]].price <= home.price
}

spec fn Catalog.is_entry(self, layers: Layers, entry: Entry) -> Bool {
  layers.is_unsold(entry.at)
    and @is_column(layers.homes, entry.run, entry.end)
    and entry.run < entry.end <= @runs.size
    and @runs[entry.run] < layers.homes.size
    and are_twins(layers.homes[@runs[entry.run]], layers.homes[entry.at])
}

// `found` is the first unsold home that the column reaches, or none if there's no such home.
spec fn Catalog.is_first(self, layers: Layers, column: Column, found: Entry?) -> Bool {
  homes = layers.homes
  (if found is some(entry) {
    @is_entry(layers, entry)
      and entry.end == column.end
      and @reaches(homes, column, homes[entry.at])
  })
    and every at in 0..homes.size {
      if layers.is_unsold(at) and @reaches(homes, column, homes[at]) {
        found is some(entry) and stands_for(homes[entry.at], homes[at])
      }
    }
}

// Whether `a` is ahead of `b` in their column.
spec fn is_ahead(a: Home, b: Home) -> Bool { stands_for(a, b) and a != b }

// Each of `firsts` fits, and has its own size. Between them they stand for every home that fits.
spec fn Catalog.are_firsts(self, selection: Selection, firsts: [Entry]) -> Bool {
  homes = selection.layers.homes
  (every first in firsts { @is_entry(selection.layers, first) })
    and (every j in 0..firsts.size {
      every i in 0..j { homes[firsts[i].at].area != homes[firsts[j].at].area }
    })
    and every at in 0..homes.size {
      if selection.has(at) {
        any first in firsts { stands_for(homes[first.at], homes[at]) }
      }
    }
}

// The same, as far as the first `done` columns go.
spec fn Catalog.has_firsts_of(self, selection: Selection, done: Size, found: [Entry]) -> Bool {
  homes = selection.layers.homes
  done <= @columns.size
    and (every first in found {
      @is_entry(selection.layers, first)
        and any i in 0..done { @area_of(homes, @columns[i]) == homes[first.at].area }
    })
    and (every j in 0..found.size {
      every i in 0..j { homes[found[i].at].area != homes[found[j].at].area }
    })
    and every at in 0..homes.size {
      every i in 0..done {
        if selection.has(at) and @reaches(homes, @columns[i], homes[at]) {
          any first in found { stands_for(homes[first.at], homes[at]) }
        }
      }
    }
}

// The list has nothing that's behind this home in its column.
spec fn stops_at(list: Shortlist, last: Home) -> Bool {
  every home in list.homes { not is_ahead(last, home) }
}

// Each home that fits, from this one on down its column, has been kept or ruled out.
spec fn has_settled(list: Shortlist, selection: Selection, first: Home) -> Bool {
  homes = selection.layers.homes
  every at in 0..homes.size {
    if selection.has(at) and stands_for(first, homes[at]) { list.settles(homes[at]) }
  }
}

proof fn rules_out_all_behind(list: Shortlist, first: Home) {
  claim every home: Home {
    if list.is_above(first) and stands_for(first, home) { list.is_above(home) }
  }
}
