// Why the favorite stays until the stretch, and changes there.

part of stretching

spec fn beats(home: Home, favorite: Home?, rate: Rate) -> Bool {
  favorite is not some(held) or rate.prefers(home, held)
}

// If this home would replace the favorite, then `next` does so for less, or as well for as much.
spec fn yields(home: Home, favorite: Home?, next: Home?, rate: Rate) -> Bool {
  if beats(home, favorite, rate) {
    next is some(rival)
      and (rival.price < home.price
        or (rival.price == home.price and not rate.prefers(home, rival)))
  }
}

// If every rival yields, then so does every home of the right size.
proof fn rivals_decide(
  selection: Selection,
  rivals: [u32],
  favorite: Home?,
  next: Home?,
  rate: Rate,
) {
  spec homes = selection.layers.homes
  spec widest = selection.with_budget(Int.max_value())

  require has_distinct_units(homes), widest.is_led_by(rivals)
  require if favorite is some(held) { selection.offers(held) }
  require if next is some(home) {
    widest.offers(home) and home.price > selection.limits.budget and beats(home, favorite, rate)
  }

  require every at in rivals { at < homes.size and yields(homes[at], favorite, next, rate) }

  claim every budget: Amount {
    if budget >= selection.limits.budget and (next is not some(home) or budget < home.price) {
      every home: Home {
        is_favorite(selection.with_budget(budget), home, rate) == (favorite == home)
      }
    }
  }

  claim every home: Home { is_favorite(selection, home, rate) == (favorite == home) }
  claim if next is some(home) { is_favorite(selection.with_budget(home.price), home, rate) }

  prove every at in 0..homes.size {
    if widest.has(at) { yields(homes[at], favorite, next, rate) }
  }
}
