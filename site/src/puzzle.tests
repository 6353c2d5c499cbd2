import ./samples { at, ball_a, ball_b, ball_c, sample }

expect Puzzle.deduced(sample())?.balls == some([ball_a, ball_b, ball_c])

test "a smudge that covers a dot makes no puzzle, though deduction would finish it" {
  var sheet = sample()
  sheet.notes[9].spots.push(at(5, 0))
  expect deduction.solve(sheet) is not none
  expect Puzzle.deduced(sheet) is none
}
