// Times a season of sales, as a sales suite would run it: the load that the package is tuned for.
// Two builds that give the same answers print the same checksum.

import besthomes { Change, Home, Index }
import random { Rng }
import ./support/buyers { any_rate, serve }
import ./support/cities { buildings, buildings_in_city }

fn main() { Console.print("checksum {run()}") }

// Times a city of a million homes, and then 50 developments that sell out. It returns the checksum.
pub fn run() -> Int {
  var rng = random.new(1)
  city = season(edit rng, "the city", indexes: 1, size: buildings_in_city, buyers: 100_000)
  mix(city, season(edit rng, "the developments", indexes: 50, size: 10, buyers: 10_000))
}

fn season(edit rng: Rng, name: Str, indexes: Size, size: Size, buyers: Size) -> Int {
  var checksum = 0, building = 0s, serving = 0s
  for _ in 0..indexes {
    homes = buildings(edit rng, size)
    start = Clock.monotonic()
    var index = Index(homes)
    built = Clock.monotonic()
    checksum = mix(checksum, serve_all(edit rng, edit index, buyers))
    building += built - start
    serving += Clock.monotonic() - built
  }

  Log.line("{name}: built in {building}, served in {serving}")
  checksum
}

// Serves the buyers in turn, and returns a checksum of all that they were told.
fn serve_all(edit rng: Rng, edit index: Index, buyers: Size) -> Int {
  var checksum = 0
  for buyer in 1..=buyers {
    rate = any_rate(edit rng)
    (best, found) = serve(edit rng, edit index, buyer, rate)
    for home in best { checksum = mix(checksum, home_sum(home)) }

    if found is some(favorite) {
      checksum = mix(checksum, home_sum(favorite.home))
      if favorite.lower is some(change) { checksum = mix(checksum, change_sum(change)) }
      if favorite.upper is some(change) { checksum = mix(checksum, -change_sum(change)) }
    }

    if buyer % 1000 == 0 {
      for change in index.changes() { checksum = mix(checksum, change_sum(change)) }
    }
  }

  checksum
}

fn mix(checksum: Int, n: Int) -> Int { checksum *% 31 +% n }

fn home_sum(home: Home) -> Int { home.unit +% home.price +% home.area }

fn change_sum(change: Change) -> Int {
  homes = mix(mix(home_sum(change.below), home_sum(change.at)), home_sum(change.above))
  mix(mix(homes, change.rate.price), change.rate.area)
}
