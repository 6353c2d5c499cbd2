// Helpers for the page tests. Most of those play Trio No. 1, which is this puzzle.
//
//             C4 D4 E4 F4 G4 A4 B4 C5 D5 E5
//     beat 1   .  .  .  .  .  .  .  .  .  a
//          2   .  .  .  .  .  .  .  .  .  .
//          3   .  .  .  .  .  .  a  b  .  .
//          4   .  .  .  .  .  .  .  .  .  .
//          5   .  .  c (a  ~  ~) .  .  .  .     The smudge covers F4, G4 and A4.
//          6   .  .  .  .  b  .  .  .  .  .
//          7   a  .  .  .  .  c  .  .  .  .     The false alignment is E5, A4 and D4,
//          8   .  .  .  .  .  .  .  .  .  .     on beats 1, 5 and 9.
//          9   .  b  .  .  .  .  .  .  c  .
import test_tabs { css }

// The target for a note's button, as in note("E5", 1).
pub fn note(key: Str, beat: Int) -> Text { css(".note[aria-label='{key} on beat {beat}']") }
