import ./samples { at, ball_a, ball_b, ball_c, decoy, sample, sheet_of }

test "a solution plays every note exactly once" {
  expect sample().is_solved_by([ball_c, ball_a, ball_b])
  expect not sample().is_solved_by([ball_a, ball_b])
  expect not sample().is_solved_by([ball_a, ball_b, ball_c, ball_c])
  expect not sample().is_solved_by([ball_a, ball_b, ball_c, decoy])
}

test "a false alignment looks like any other ball" {
  expect sample().allows(decoy)
  expect sample().played_by(decoy) == [2, 3, 4, 9]
}

test "two bounces are too few, and three are enough" {
  expect not sample().allows(Ball { ..ball_a, start: at(2, 4) })
  expect sample().allows(Ball { ..ball_a, start: at(1, 2) })
}

test "a ball can't stop while it's still on the grid" {
  dots = [at(0, 0), at(1, 1), at(2, 2)]
  diagonal = Ball { start: at(0, 0), stride: 1, wait: 1 }
  expect sheet_of(Grid { beats: 4, keys: 3 }, dots).allows(diagonal)
  expect not sheet_of(Grid { beats: 4, keys: 4 }, dots).allows(diagonal)
}

test "a ball can't land twice in one smudge" {
  notes: List<Note> = [Note.dot(at(0, 0)), Note { spots: [at(1, 1), at(2, 2)] }]
  smudged = Sheet { grid: Grid { beats: 3, keys: 3 }, notes }
  expect not smudged.allows(Ball { start: at(0, 0), stride: 1, wait: 1 })
}

test "balls that play every note once are no solution if one of them isn't allowed" {
  dots = [at(0, 0), at(1, 1), at(2, 2)]
  diagonal = Ball { start: at(0, 0), stride: 1, wait: 1 }
  expect sheet_of(Grid { beats: 4, keys: 3 }, dots).is_solved_by([diagonal])
  expect not sheet_of(Grid { beats: 4, keys: 4 }, dots).is_solved_by([diagonal])
}
