// Estimates the work of searching the layers, so that a slow search can give way to a scan.

part of favorites

// Work is counted in rough units of a nanosecond. test/favorites.stet checks the proportions.
const break_even_work = 100

// No search of the layers is much quicker than this.
const least_search_work = 1000

// The layers of more homes than this are seldom in the cache.
const max_cached = 1 << 17

// It's a binary search, each of whose steps may gallop past twins.
inline fn peak_work(layers: Layers, layer: Span) -> Int {
  probes = (layer.end - layer.start).bit_width().pow(2)
  35 + probes * if layers.homes.size > max_cached { 9 } else { 2 }
}

inline fn run_work(run: Span) -> Int { 10 + 5 * (run.end - run.start).bit_width() }
