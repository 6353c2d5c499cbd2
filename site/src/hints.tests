import ./samples { at, ball_a, ball_b, ball_c, decoy, sample }

fn hint_after(balls: [Ball], marks: [Mark] = []) -> Hint? {
  var work = Coloring(sample(), marks: marks)
  for i, ball in balls { work.throw(ball, Color.all[i]) }

  find(Puzzle.deduced(sample()) else panic("the sample can be deduced"), work)
}

test "a false alignment is shown by the note that it strands" {
  expect hint_after([decoy]) == :false_alignment(:red, 0)
}

test "the tail of a true ball leads on to its first bounce" {
  expect hint_after([Ball { ..ball_a, start: at(1, 2) }])
    == :step(Step { note: 0, ball: ball_a, rivals: 0 })
}

test "wrong marks are pointed out" {
  first = Mark { spot: at(0, 0), color: :red }
  expect hint_after([], marks: [first, Mark { spot: at(4, 0), color: :blue }])
    == :misplaced(at(4, 0))
  expect hint_after([], marks: [first, Mark { spot: at(1, 6), color: :red }])
    == :different_balls(at(0, 0), at(1, 6))
  expect hint_after([], marks: [first, Mark { spot: at(1, 2), color: :blue }])
    == :same_ball(at(0, 0), at(1, 2))
}

expect hint_after([ball_a, ball_b, ball_c]) is none
