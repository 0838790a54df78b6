// Lists the best homes from the front, moving inward only as needed.

import ../layers { Layers }
import ../scoring { Home, Rate, outranks }
import ./rows { Place, Rows, depth_count }

// The front seldom has more of the best homes than this.
pub const max_count = 64

// Walks out from each layer's peak in turn, while its homes are good enough for the list. It's none
// if the front can't be sure of so many.
pub fn best(rows: Rows, layers: Layers, rate: Rate, count: Size) -> List<Home>? {
  claim if result is some(homes) { layers.offers_all(homes) }

  if count == 0 { return [] }
  if count > max_count { return none }

  var list = Standings { rate, count, homes: [] }
  list.homes.reserve_exact(count + 1)
  for depth in 0..depth_count {
    peak = rows.peak_at(depth, rate)
    if rows.is_stop(peak) { return list.homes }

    var left = peak, right = peak + 1
    while list.offer(rows, layers, left) { left -= 1 }
    while list.offer(rows, layers, right) { right += 1 }

    // The next layer is strictly inside this one, so it can't even tie with the peak.
    if list.bar >= rate.score(layers.homes[rows.spots[peak].first]) { return list.homes }
  }

  none
}

// The best homes so far, in order. Once there are `count` of them, `bar` is the last one's score.
// A `Shortlist` suits long lists, but raises its bar only now and then, which would prolong the
// walk.
type Standings { rate: Rate, count: Size, homes: List<Home>, bar: i128 = i128.min_value() }

// Adds those of a point's homes that belong in the list. It's false if the point is below the bar.
inline fn Standings.offer(edit self, rows: Rows, layers: Layers, at: Place) -> Bool {
  claim if layers.offers_all(old @homes) { layers.offers_all(@homes) }

  if rows.is_stop(at) { return false }

  first = rows.spots[at].first
  score = @rate.score(layers.homes[first])
  if score < @bar { return false }

  var rest = layers.run_from(first)
  while layers.first_unsold(rest) is some(position) {
    home = layers.homes[position]
    rank = @homes.partition_point(other => outranks(other, @rate.score(other), home, score))
    if rank == @count { break }
    @homes.insert(rank, home)
    @homes.truncate(@count)
    rest = rest.after(position)
  }

  if @homes.size == @count { @bar = @rate.score(@homes[@count - 1]) }
  true
}
