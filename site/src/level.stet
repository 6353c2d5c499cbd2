import ./ball { Extent, Grid }

// `max_effort` limits how many false alignments have to be seen through by looking ahead.
pub table Level | title: Str | balls: Size | smudges: Size | beats: Extent | keys: Extent
    | max_effort: Int {
  trio    | "Trio"    | 3 | 1 | 9  | 10 | 0
  quartet | "Quartet" | 4 | 2 | 11 | 11 | 1
  sextet  | "Sextet"  | 6 | 3 | 13 | 13 | 2
  octet   | "Octet"   | 8 | 4 | 15 | 15 | 5
}

pub fn Level.grid(self) -> Grid { Grid { beats: @beats, keys: @keys } }
