// A small puzzle that was worked out by hand, for the tests of the rules.
//
//          key 0 1 2 3 4 5 6
//     beat 0   a . . . . . .
//          1   . . a . . . b
//          2   . . . . a . .
//          3   . . c . b . a
//          4   ~ c . . . . .     The smudge is on keys 0 and 1 of beat 4, and hides c.
//          5   c . b . . . .
import ./ball { Ball, Grid, Spot }
import ./sheet { Note, Sheet }

pub fn at(beat: Int, key: Int) -> Spot { Spot { beat, key } }

pub const ball_a = Ball { start: at(0, 0), stride: 2, wait: 1 }
pub const ball_b = Ball { start: at(1, 6), stride: -2, wait: 2 }
pub const ball_c = Ball { start: at(3, 2), stride: -1, wait: 1 }

// This false alignment takes a dot from each of b, a and c, and ends in the smudge.
pub const decoy = Ball { start: at(1, 6), stride: -2, wait: 1 }

pub fn sheet_of(grid: Grid, dots: [Spot]) -> Sheet {
  Sheet { grid, notes: dots.map(spot => Note.dot(spot)) }
}

pub fn sample() -> Sheet {
  var sheet = sheet_of(Grid { beats: 6, keys: 7 }, [
    at(0, 0), at(1, 2), at(1, 6), at(2, 4), at(3, 2), at(3, 4), at(3, 6), at(5, 0), at(5, 2),
  ])
  sheet.notes.push(Note { spots: [at(4, 0), at(4, 1)] })
  sheet
}
