// Visits unsold homes from the highest score down, and opens an inner layer only when it might
// matter.

import ./layers { Arc, Layers, Span }
import ./scoring { Home, Rate }

// The `count` best unsold homes, by score and then by unit number.
pub fn best(layers: Layers, rate: Rate, count: Size) -> List<Home> {
  claim layers.offers_all(result)

  var descent = Descent(layers, rate), ranked = List<Home>(), tied = Heap<Home>()
  while ranked.size < count and descent.top_score() is some(score) {
    invariant layers.offers_all(ranked) and tied.is_empty()

    while descent.next_run(score) is some(run) {
      invariant layers.offers_all(tied.items())

      keep_lowest_units(layers, run, count - ranked.size, edit tied)
    }

    move_in_order(edit tied, edit ranked)
  }

  ranked
}

// More homes may tie than there's room for, so this keeps those with the lowest unit numbers.
inline fn keep_lowest_units(layers: Layers, run: Span, room: Size, edit tied: Heap<Home>) {
  claim if layers.offers_all((old tied).items()) { layers.offers_all(tied.items()) }

  var rest = run
  while layers.first_unsold(rest) is some(at) {
    rest.start = at + 1
    home = layers.homes[at]
    if tied.size < room {
      tied.push(home, has_higher_unit)
    } else if tied.peek() is some(last) and has_higher_unit(last, home) {
      tied.replace_first(home, has_higher_unit)
    } else {
      break
    }
  }
}

inline fn move_in_order(edit tied: Heap<Home>, edit ranked: List<Home>) {
  claim tied.is_empty()
  claim every home in ranked { (old ranked).has(home) or (old tied).items().has(home) }

  first_tied = ranked.size
  while tied.pop(has_higher_unit) is some(home) { ranked.push(home) }
  ranked[first_tied..].reverse()
}

fn has_higher_unit(a: Home, b: Home) -> Bool { a.unit > b.unit }

// A search in progress at one rate.
pub type Descent {
  layers: read Layers,
  rate: Rate,
  // What's left of each layer that has been opened.
  arcs: Heap<Arc>,
  opened: Size,
  // Every home in a layer that isn't open yet scores less than this.
  ceiling: i128,
}

pub fn Descent.new(layers: Layers, rate: Rate) -> Descent {
  Descent { layers, rate, arcs: Heap(), opened: 0, ceiling: i128.max_value() }
}

// The highest score of the unsold homes that haven't been visited, if there are any.
pub fn Descent.top_score(edit self) -> i128? {
  while @opened < @layers.count() and not (@arcs.peek() is some(arc) and arc.score >= @ceiling) {
    @open_layer()
  }

  @arcs.peek()?.score
}

// Visits one of the runs that have the top score and an unsold home, if any is left.
pub inline fn Descent.next_run(edit self, top_score: i128) -> Span? {
  arc = try @arcs.peek()
  if arc.score != top_score { return none }

  run = @layers.run_around(arc.layer, arc.best_end)
  if @layers.arc_without(arc, run, @rate) is some(rest) {
    @arcs.replace_first(rest, scores_higher)
  } else {
    @arcs.pop(scores_higher)
  }

  run
}

fn Descent.open_layer(edit self) {
  layer = @layers.span(@opened)
  peak = @layers.peak(layer, @rate)
  @opened += 1

  // The next layer is strictly inside this one, so it can't even tie with the peak. That holds if
  // the peak is sold too, whereas the best unsold home here says nothing about the next layer.
  @ceiling = @rate.score(@layers.homes[peak])
  if @layers.unsold_arc(layer, peak, @rate) is some(arc) { @arcs.push(arc, scores_higher) }
}

fn scores_higher(a: Arc, b: Arc) -> Bool { a.score > b.score }
