// Runs the whole season of sales. The checksum is the one that the index gave before it had a
// front, when every answer came from searching its own layers.

import ../bench/season

fn main() {
  if season.run() != -900_359_146_063_089_950 { panic("the season's answers have changed") }
}
