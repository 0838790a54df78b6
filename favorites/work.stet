// Estimates the work of a search and of a scan, so that a slow search can give way to a scan.
//
// A unit of work is roughly a nanosecond. The figures come from timing, and only their proportions
// matter, which test/favorites.stet checks. A wrong one can slow an answer, but can't change it.

part of favorites

// No search of the layers is much quicker than this.
const least_search_work = 1000

// Working out the rate at which two homes tie, most of which is reducing it to lowest terms.
const break_even_work = 100

// What it takes to start on a layer, and then for each home that's probed in it.
const layer_work = 35
const cached_probe_work = 2
const uncached_probe_work = 9

// The layers of more homes than this are seldom in the cache.
const max_cached = 1 << 17

// Finding a layer's peak is a binary search, each of whose steps may gallop past twins.
inline fn peak_work(layers: Layers, layer: Span) -> Int {
  probes = (layer.end - layer.start).bit_width().pow(2)
  probe_work = if layers.homes.size > max_cached { uncached_probe_work } else { cached_probe_work }
  layer_work + probes * probe_work
}

// What it takes to visit a run, and then for each step of the gallop to its ends.
const visit_work = 10
const gallop_step_work = 5

inline fn run_work(run: Span) -> Int {
  visit_work + gallop_step_work * (run.end - run.start).bit_width()
}

// A scan glances at every home, and then passes over the unsold ones five times.
const glances_per_unit = 2
const five_passes_work = 16

inline fn scan_work(layers: Layers, unsold_count: Size) -> Int {
  layers.homes.size / glances_per_unit + five_passes_work * unsold_count
}
