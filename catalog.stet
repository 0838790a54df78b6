// The homes of each size from the cheapest up, which is a shortcut for a buyer who has limits.
//
// The layers are little help to such a buyer, whose favorite may be thousands of layers deep. But
// the homes of one size, a *column*, rank in the same order at every rate. So only a column's first
// unsold home can be a favorite or a stretch, whatever the budget is.

import ./layers { Layers }
import ./scoring { Home, Rate }
import ./selection { Selection }
import ./shortlist { Shortlist }

pub type Catalog {
  // Where each run starts in the layers, in order of area and then of price.
  pub readonly runs: List<u32>,
  pub readonly columns: List<Column>,
}

// A column's part of `runs`, less some that have sold out at its cheap end.
pub data Column { start: u32, end: u32 }

// An unsold home, at the position `at`. It's in the run `run`, of a column that stops at `end`.
type Entry { at: u32, run: u32, end: u32 }

// `column_ends` says where in `runs` each column stops.
pub fn Catalog.new(take runs: List<u32>, column_ends: [u32]) -> Catalog {
  columns = List.filled_by(column_ends.size, at => Column {
    start: if at == 0 { 0 } else { column_ends[at - 1] },
    end: column_ends[at],
  })

  Catalog { runs, columns }
}

// Drops the runs that have sold out at the cheap end of a column, so that searches needn't pass
// them. The answers are the same without this.
pub inline fn Catalog.trim(edit self, layers: Layers, number: Size) {
  column = @columns[number]
  @columns[number].start = @first_unsold(layers, column)?.run else column.end
}

// The positions of the columns' first unsold homes, where those fit.
pub fn Catalog.rivals(self, selection: Selection) -> List<u32> {
  @firsts(selection).map(first => first.at)
}

fn Catalog.firsts(self, selection: Selection) -> List<Entry> {
  var found = List<Entry>()
  for column in @columns {
    first = @first_unsold(selection.layers, column) else continue
    if selection.limits.admit(selection.layers.homes[first.at]) { found.push(first) }
  }

  found
}

// The `count` best homes that fit. Each column's first is tried before any other home, which rules
// out all but `count` of the columns.
pub fn Catalog.best(self, selection: Selection, rate: Rate, count: Size) -> List<Home> {
  if count == 0 { return [] }

  (homes, firsts) = (selection.layers.homes, @firsts(selection))
  var list = Shortlist(rate, count)
  for first in firsts { _ = list.offer(homes[first.at]) }
  list.cut()
  for first in firsts {
    if not list.rules_out(homes[first.at]) { @offer_rest(selection, first, edit list) }
  }

  list.finish()
}

// Offers the homes behind a column's first, until one is too dear or isn't good enough.
fn Catalog.offer_rest(self, selection: Selection, first: Entry, edit list: Shortlist) {
  var entry = first
  while @next_unsold(selection.layers, entry) is some(next) {
    home = selection.layers.homes[next.at]
    if not selection.limits.admit(home) or not list.offer(home) { break }
    entry = next
  }
}

inline fn Catalog.first_unsold(self, layers: Layers, column: Column) -> Entry? {
  for run in column.start..column.end {
    at = layers.unsold_twin(@runs[run]) else continue
    return Entry { at: u32(at), run: u32(run), end: column.end }
  }

  none
}

// The unsold home that follows this one in its column.
fn Catalog.next_unsold(self, layers: Layers, entry: Entry) -> Entry? {
  if layers.homes.get(entry.at + 1) is some(next)
      and next.has_figures_of(layers.homes[entry.at])
      and layers.unsold_twin(entry.at + 1) is some(at) {
    return Entry { ..entry, at: u32(at) }
  }

  @first_unsold(layers, Column { start: entry.run + 1, end: entry.end })
}
