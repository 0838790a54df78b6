// Times calls, in microseconds.

const rounds = 5

// The clock can't time a round that's much shorter than this.
const least_round_micros = 100.0

// What a call returns, and how long it took.
pub fn timed<Answer: Owned, E>(call: fn() -> Answer fails E) -> (Answer, F64) fails E {
  start = Clock.monotonic()
  answer = call()
  (answer, (Clock.monotonic() - start).float_seconds() * 1e6)
}

// The mean time that an answer takes. It's from the quickest of a few rounds, so that other work on
// the machine counts for little. If a round is too short, each buyer asks several times.
pub fn micros<Asker: Copy + Owned, Answer: Owned>(
  buyers: [Asker],
  ask: fn(Asker) -> Answer,
) -> F64 {
  var askers = copy buyers
  loop {
    var least = F64.infinity()
    for _ in 0..rounds {
      least = min(least, timed(() => askers.map(asker => ask(asker))).1)
    }

    if least >= least_round_micros { return least / F64(askers.size) }
    askers.append(copy askers)
  }
}
