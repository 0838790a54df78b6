// Visits unsold homes from the highest score down, and opens an inner layer only when it might
// matter.

import ./layers { Layers, Span }
import ./scoring { Home, Rate }

// The `count` best unsold homes, by score and then by unit number.
pub fn best(layers: Layers, rate: Rate, count: Size) -> List<Home> {
  var descent = Descent(layers, rate), ranked = List<Home>(), tied = Heap<Home>()
  while ranked.size < count {
    // More homes may tie than there's room for, so this keeps those with the lowest unit numbers.
    room = count - ranked.size
    descent.next_tie(run => {
      var rest = run
      while layers.first_unsold(rest) is some(at) {
        rest.start = at + 1
        home = layers.homes[at]
        if tied.size < room {
          tied.push(home, has_higher_unit)
        } else if tied.peek() is some(last) and has_higher_unit(last, home) {
          tied.replace_first(home, has_higher_unit)
        } else {
          break
        }
      }
    })

    if tied.is_empty() { break }
    first_tied = ranked.size
    while tied.pop(has_higher_unit) is some(home) { ranked.push(home) }
    ranked[first_tied..].reverse()
  }

  ranked
}

fn has_higher_unit(a: Home, b: Home) -> Bool { a.unit > b.unit }

// A search in progress at one rate.
pub type Descent {
  layers: read Layers,
  rate: Rate,
  // What's left of each layer that has been opened.
  arcs: Heap<Arc>,
  opened: Size,
  // Every home in a layer that isn't open yet scores less than this.
  ceiling: i128,
}

pub fn Descent.new(layers: Layers, rate: Rate) -> Descent {
  Descent { layers, rate, arcs: Heap(), opened: 0, ceiling: i128.max_value() }
}

// Of the runs that are left and have an unsold home, visits all that have the highest score, in no
// particular order. It visits nothing once they've run out.
pub fn Descent.next_tie(edit self, visit: fn(Span)) {
  while @opened < @layers.count() and not (@arcs.peek() is some(arc) and arc.score >= @ceiling) {
    @open_layer()
  }

  top_score = @arcs.peek()?.score else return
  while @arcs.peek() is some(arc) and arc.score == top_score {
    run = @layers.run_around(arc.layer, arc.best_end)
    visit(run)
    if @without(arc, run) is some(rest) {
      @arcs.replace_first(rest, scores_higher)
    } else {
      @arcs.pop(scores_higher)
    }
  }
}

fn Descent.open_layer(edit self) {
  layer = @layers.span(@opened)
  peak = @layers.peak(layer, @rate)
  @opened += 1

  // The next layer is strictly inside this one, so it can't even tie with the peak. That holds if
  // the peak is sold too, whereas the best unsold home here says nothing about the next layer.
  @ceiling = @rate.score(@layers.homes[peak])
  if @layers.unsold_from(layer, peak) is some(front)
      and @layers.unsold_before(layer, peak) is some(back) {
    @arcs.push(@arc(layer, front, back), scores_higher)
  }
}

// The part of a layer that hasn't been visited. It goes counterclockwise from `front` to `back`,
// which are both in it and unsold. It's what remains around the far side from the peak, so its best
// home is at one of those ends.
type Arc { layer: Span, front: Size, back: Size, best_end: Size, score: i128 }

fn scores_higher(a: Arc, b: Arc) -> Bool { a.score > b.score }

fn Descent.arc(self, layer: Span, front: Size, back: Size) -> Arc {
  front_score = @rate.score(@layers.homes[front])
  back_score = @rate.score(@layers.homes[back])
  best_end = if front_score >= back_score { front } else { back }
  Arc { layer, front, back, best_end, score: max(front_score, back_score) }
}

// What's left of an arc without the run at its best end, if anything is.
fn Descent.without(self, arc: Arc, run: Span) -> Arc? {
  if @layers.homes[arc.front].has_figures_of(@layers.homes[arc.back]) { return none }

  if arc.best_end == arc.front {
    front = @layers.unsold_from(arc.layer, run.end) else panic("the arc's back is unsold")
    @arc(arc.layer, front, arc.back)
  } else {
    back = @layers.unsold_before(arc.layer, run.start) else panic("the arc's front is unsold")
    @arc(arc.layer, arc.front, back)
  }
}
