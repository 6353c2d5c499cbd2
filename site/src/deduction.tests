import ./ball { Grid }
import ./samples { at, ball_a, ball_b, ball_c, decoy, sample, sheet_of }

test "the candidates are the true balls, two decoys, and the tails of those that bounce four times" {
  on_the_spot = Ball { start: at(1, 2), stride: 0, wait: 2 }
  decoy_tail = Ball { ..decoy, start: at(2, 4) }
  tail = Ball { ..ball_a, start: at(1, 2) }
  expect candidates.find(sample()).map(it => it.ball)
    == [ball_a, tail, on_the_spot, decoy, ball_b, decoy_tail, ball_c]
}

test "deduction rules out the false alignments" {
  expect solve(sample()) == some([ball_a, ball_b, ball_c])
}

test "a sheet with two solutions isn't solved" {
  // Six notes in a line are one quick ball, or two slow ones that take turns.
  line = List.filled_by(6, i => at(i, i))
  expect solve(sheet_of(Grid { beats: 6, keys: 6 }, line)) is none
}

test "a sheet with a note that no ball can reach isn't solved" {
  grid = Grid { beats: 3, keys: 3 }
  expect solve(sheet_of(grid, [at(0, 0), at(1, 1), at(2, 2)])) is not none
  expect solve(sheet_of(grid, [at(0, 0), at(1, 1), at(2, 2), at(2, 0)])) is none
}
