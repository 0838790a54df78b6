// The homes of each size from the cheapest up, which is a shortcut for a buyer who has limits.
//
// The layers are little help to such a buyer, whose favorite may be thousands of layers deep. But
// the homes of one size, a *column*, rank in the same order at every rate. So only a column's first
// unsold home can be a favorite or a stretch, whatever the budget is.

part proofs/catalog

import ../convexity { are_twins, cheaper_is_better, stands_for }
import ../directory { has_distinct_units }
import ../layers { Layers }
import ../scoring { Home, Rate }
import ../selection { Selection }
import ../shortlist { Shortlist }

pub type Catalog {
  // Where each run starts in the layers, in order of area and then of price.
  pub readonly runs: List<u32>,
  pub readonly columns: List<Column>,
}

// A column's part of `runs`, less some that have sold out at its cheap end.
pub data Column { start: u32, end: u32 }

// An unsold home, at the position `at`. It's in the run `run`, of a column that stops at `end`.
type Entry { at: u32, run: u32, end: u32 }

// Whether each column has the runs of one size in order of price, and every unsold home is in one.
// The searches are proved to be right if so, but that sorting leaves it so is only tested.
pub spec fn Catalog.is_of(self, layers: Layers) -> Bool {
  opaque

  homes = layers.homes
  layers.is_in_runs()
    and (every column in @columns { @is_column(homes, column.start, column.end) })
    and (every j in 0..@columns.size {
      every i in 0..j {
        @area_of(homes, @columns[i]) is none
          or @area_of(homes, @columns[i]) != @area_of(homes, @columns[j])
      }
    })
    and every at in 0..homes.size {
      if layers.is_unsold(at) {
        any column in @columns { @reaches(homes, column, homes[at]) }
      }
    }
}

// `column_ends` says where in `runs` each column stops.
pub fn Catalog.new(take runs: List<u32>, column_ends: [u32]) -> Catalog {
  columns = List.filled_by(column_ends.size, at => Column {
    start: if at == 0 { 0 } else { column_ends[at - 1] },
    end: column_ends[at],
  })

  Catalog { runs, columns }
}

// Drops the runs that have sold out at the cheap end of a column, so that searches needn't pass
// them. The answers are the same without this.
pub inline fn Catalog.trim(edit self, layers: Layers, number: Size) {
  claim if (old self).is_of(layers) { @is_of(layers) }

  column = @columns[number]
  @columns[number].start = @first_unsold(layers, column)?.run else column.end
}

// The positions of the columns' first unsold homes, where those fit.
pub fn Catalog.rivals(self, selection: Selection) -> List<u32> {
  claim every at in result { selection.has(at) }
  claim if @is_of(selection.layers) { selection.is_led_by(result) }

  @firsts(selection).map(first => first.at)
}

fn Catalog.firsts(self, selection: Selection) -> List<Entry> {
  claim every first in result { selection.has(first.at) }
  claim if @is_of(selection.layers) { @are_firsts(selection, result) }

  var found = List<Entry>()
  for done, column in @columns {
    invariant if @is_of(selection.layers) { @has_firsts_of(selection, done, found) }

    first = @first_unsold(selection.layers, column) else continue
    if selection.limits.admit(selection.layers.homes[first.at]) { found.push(first) }
  }

  found
}

// The `count` best homes that fit. Each column's first is tried before any other home, which rules
// out all but `count` of the columns.
pub fn Catalog.best(self, selection: Selection, rate: Rate, count: Size) -> List<Home> {
  spec is_valid = @is_of(selection.layers) and has_distinct_units(selection.layers.homes)
  claim selection.offers_all(result)
  claim if is_valid { selection.is_best(result, rate, count) }

  if count == 0 { return [] }

  (homes, firsts) = (selection.layers.homes, @firsts(selection))
  var list = Shortlist(rate, count)
  for done, first in firsts {
    invariant every home in list.homes {
      any i in 0..done { homes[firsts[i].at] == home }
    }

    invariant if is_valid {
      list.is_valid() and every i in 0..done { list.settles(homes[firsts[i].at]) }
    }

    _ = list.offer(homes[first.at])
  }

  list.cut()
  for done, first in firsts {
    invariant if is_valid {
      list.is_valid()
        and (every each in firsts { list.settles(homes[each.at]) })
        and (every i in 0..done { has_settled(list, selection, homes[firsts[i].at]) })
        and every i in done..firsts.size { stops_at(list, homes[firsts[i].at]) }
    }

    proof rules_out_all_behind(list, homes[first.at])
    if not list.rules_out(homes[first.at]) { @offer_rest(selection, first, edit list) }
  }

  list.finish()
}

// Offers the homes behind a column's first, until one is too dear or isn't good enough.
fn Catalog.offer_rest(self, selection: Selection, first: Entry, edit list: Shortlist) {
  proved require selection.has(first.at)

  spec layers = selection.layers
  spec homes = layers.homes
  spec is_valid = layers.is_in_runs()
    and has_distinct_units(homes)
    and @is_entry(layers, first)
    and selection.offers_all((old list).homes)
    and (old list).is_valid()
    and (old list).settles(homes[first.at])
    and stops_at(old list, homes[first.at])
  claim list.rate == (old list).rate and list.count == (old list).count
  claim if selection.offers_all((old list).homes) { selection.offers_all(list.homes) }
  claim if is_valid {
    list.keeps_up(old list)
      and has_settled(list, selection, homes[first.at])
      and every home in list.homes {
        (old list).homes.has(home) or home.area == homes[first.at].area
      }
  }

  var entry = first
  while @next_unsold(selection.layers, entry) is some(next) {
    invariant if selection.offers_all((old list).homes) { selection.offers_all(list.homes) }
    invariant if is_valid {
      @is_entry(layers, entry)
        and stands_for(homes[first.at], homes[entry.at])
        and list.keeps_up(old list)
        and stops_at(list, homes[entry.at])
        and (every home in list.homes {
          (old list).homes.has(home) or home.area == homes[first.at].area
        })
        and every at in 0..homes.size {
          if selection.has(at)
              and stands_for(homes[first.at], homes[at])
              and stands_for(homes[at], homes[entry.at]) {
            list.settles(homes[at])
          }
        }
    }

    home = selection.layers.homes[next.at]
    if not selection.limits.admit(home) { break }
    if not list.offer(home) {
      proof rules_out_all_behind(list, home)
      break
    }

    entry = next
  }
}

inline fn Catalog.first_unsold(self, layers: Layers, column: Column) -> Entry? {
  spec homes = layers.homes
  spec is_valid = layers.is_in_runs() and @is_column(homes, column.start, column.end)
  claim if result is some(entry) { entry.at >= homes.size or layers.is_unsold(entry.at) }
  claim if is_valid { @is_first(layers, column, result) }

  for run in column.start..column.end {
    invariant if is_valid and run < column.end {
      @runs[run] < homes.size and @reaches(homes, column, homes[@runs[run]])
    }

    invariant every at in 0..homes.size {
      if is_valid and layers.is_unsold(at) and @reaches(homes, column, homes[at]) {
        run < column.end and homes[at].price >= homes[@runs[run]].price
      }
    }

    at = layers.unsold_twin(@runs[run]) else continue
    return Entry { at: u32(at), run: u32(run), end: column.end }
  }

  none
}

// The unsold home that follows this one in its column.
fn Catalog.next_unsold(self, layers: Layers, entry: Entry) -> Entry? {
  spec homes = layers.homes
  spec is_valid = layers.is_in_runs() and @is_entry(layers, entry)
  claim if result is some(found) { found.at >= homes.size or layers.is_unsold(found.at) }
  claim if is_valid and result is some(found) {
    @is_entry(layers, found) and is_ahead(homes[entry.at], homes[found.at])
  }

  claim every at in 0..homes.size {
    if is_valid and layers.is_unsold(at) and is_ahead(homes[entry.at], homes[at]) {
      result is some(found) and stands_for(homes[found.at], homes[at])
    }
  }

  if layers.homes.get(entry.at + 1) is some(next)
      and next.has_figures_of(layers.homes[entry.at])
      and layers.unsold_twin(entry.at + 1) is some(at) {
    return Entry { ..entry, at: u32(at) }
  }

  @first_unsold(layers, Column { start: entry.run + 1, end: entry.end })
}
