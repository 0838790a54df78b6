// Visits unsold homes from the highest score down, and opens an inner layer only when it might
// matter.

import ./layers { Arc, Layers, Span }
import ./scoring { Home, Rate }

// The `count` best unsold homes, by score and then by unit number.
pub fn best(layers: Layers, rate: Rate, count: Size) -> List<Home> {
  var descent = Descent(layers, rate), ranked = List<Home>(), tied = Heap<Home>()
  while ranked.size < count {
    // More homes may tie than there's room for, so this keeps those with the lowest unit numbers.
    room = count - ranked.size
    descent.next_tie(run => {
      var rest = run
      while layers.first_unsold(rest) is some(at) {
        rest.start = at + 1
        home = layers.homes[at]
        if tied.size < room {
          tied.push(home, has_higher_unit)
        } else if tied.peek() is some(last) and has_higher_unit(last, home) {
          tied.replace_first(home, has_higher_unit)
        } else {
          break
        }
      }
    })

    if tied.is_empty() { break }
    first_tied = ranked.size
    while tied.pop(has_higher_unit) is some(home) { ranked.push(home) }
    ranked[first_tied..].reverse()
  }

  ranked
}

fn has_higher_unit(a: Home, b: Home) -> Bool { a.unit > b.unit }

// A search in progress at one rate.
pub type Descent {
  layers: read Layers,
  rate: Rate,
  // What's left of each layer that has been opened.
  arcs: Heap<Arc>,
  opened: Size,
  // Every home in a layer that isn't open yet scores less than this.
  ceiling: i128,
}

pub fn Descent.new(layers: Layers, rate: Rate) -> Descent {
  Descent { layers, rate, arcs: Heap(), opened: 0, ceiling: i128.max_value() }
}

// Of the runs that are left and have an unsold home, visits all that have the highest score, in no
// particular order. It visits nothing once they've run out.
pub fn Descent.next_tie(edit self, visit: fn(Span)) {
  while @opened < @layers.count() and not (@arcs.peek() is some(arc) and arc.score >= @ceiling) {
    @open_layer()
  }

  top_score = @arcs.peek()?.score else return
  while @arcs.peek() is some(arc) and arc.score == top_score {
    run = @layers.run_around(arc.layer, arc.best_end)
    visit(run)
    if @layers.arc_without(arc, run, @rate) is some(rest) {
      @arcs.replace_first(rest, scores_higher)
    } else {
      @arcs.pop(scores_higher)
    }
  }
}

fn Descent.open_layer(edit self) {
  layer = @layers.span(@opened)
  peak = @layers.peak(layer, @rate)
  @opened += 1

  // The next layer is strictly inside this one, so it can't even tie with the peak. That holds if
  // the peak is sold too, whereas the best unsold home here says nothing about the next layer.
  @ceiling = @rate.score(@layers.homes[peak])
  if @layers.unsold_arc(layer, peak, @rate) is some(arc) { @arcs.push(arc, scores_higher) }
}

fn scores_higher(a: Arc, b: Arc) -> Bool { a.score > b.score }
