// Times a season of sales. Two builds that give the same answers print the same checksum.

import ./seasons

fn main() { Console.print("checksum {seasons.run()}") }
