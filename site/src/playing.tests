// Helpers for the page tests. Most of those play Trio No. 1, which is this puzzle.
//
//             C4 D4 E4 F4 G4 A4 B4 C5 D5 E5
//     beat 1   .  .  .  .  .  .  .  a  .  .
//          2   .  .  .  . (a  ~) .  .  .  .     The smudge covers G4 and A4,
//          3   .  a  .  . (~  ~) .  .  .  .     on beats 2 and 3.
//          4   .  .  .  .  .  .  b  .  .  .
//          5   .  .  .  .  .  c  .  b  .  .
//          6   .  .  .  .  .  .  .  .  b  .
//          7   .  .  .  .  c  .  .  .  .  b
//          8   .  .  .  .  .  .  .  .  .  .
//          9   .  .  .  c  .  .  .  .  .  .
import test_tabs { css }

// The target for a note's button, as in note("C5", 1).
pub fn note(key: Str, beat: Int) -> Text { css(".note[aria-label='{key} on beat {beat}']") }
