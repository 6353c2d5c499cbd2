import ./ball { Grid }
import ./samples { at, ball_a, ball_b, ball_c, sample, sheet_of }

expect Puzzle.deduced(sample())?.balls == some([ball_a, ball_b, ball_c])

test "a smudge that covers a dot makes no puzzle, though deduction would finish it" {
  var sheet = sample()
  sheet.notes[9].spots.push(at(5, 0))
  expect deduction.solve(sheet) is not none
  expect Puzzle.deduced(sheet) is none
}

test "a sheet on which the hints would get stuck makes no puzzle, though it has one solution" {
  sheet = sheet_of(Grid { beats: 7, keys: 5 }, [
    at(0, 2), at(0, 4), at(1, 3), at(2, 0), at(2, 2), at(2, 4), at(3, 1), at(3, 2), at(3, 3),
    at(4, 0), at(4, 2), at(4, 4), at(6, 0), at(6, 4),
  ])
  expect deduction.solve(sheet) is not none
  expect Puzzle.deduced(sheet) is none
}
