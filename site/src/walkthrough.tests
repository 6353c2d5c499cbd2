import ./ball { Grid }
import ./samples { at, ball_a, ball_b, ball_c, sample, sheet_of }

test "each step points to a note that only one ball can still play" {
  expect next_step(sample(), [], []) == Step { note: 0, ball: ball_a, rivals: [] }
  expect next_step(sample(), [ball_a], []) == Step { note: 2, ball: ball_b, rivals: [] }
  expect next_step(sample(), [ball_a, ball_b], []) == Step { note: 4, ball: ball_c, rivals: [] }
  expect next_step(sample(), [ball_a, ball_b, ball_c], []) is none
  expect effort(sample()) == 0
}

test "there's no way through a sheet with two solutions" {
  expect effort(sheet_of(Grid { beats: 6, keys: 6 }, List.filled_by(6, i => at(i, i)))) is none
}
