import ./samples { at, ball_a, ball_b, ball_c, decoy, sample }

test "a note has the color that it was given last, and a second tap rubs that out" {
  var coloring = Coloring(sample())
  coloring.toggle(Mark { spot: at(0, 0), color: :red })
  coloring.toggle(Mark { spot: at(0, 0), color: :blue })
  expect coloring.marks == [Mark { spot: at(0, 0), color: :blue }]
  coloring.toggle(Mark { spot: at(0, 0), color: :blue })
  expect coloring.marks.is_empty()
}

test "a smudge holds one note, and clean paper none" {
  marks = [at(4, 0), at(4, 1), at(4, 2), at(-1, 99)].map(spot => Mark { spot, color: :red })
  expect Coloring(sample(), marks).spots_of(:red) == [at(4, 1)]
}

test "a throw replaces its color's notes, and takes what it needs from other colors" {
  var coloring = Coloring(sample())
  coloring.throw(ball_a, :red)
  coloring.throw(ball_b, :blue)
  coloring.throw(decoy, :blue)
  expect coloring.trail(:blue) == :steady(decoy)
  expect coloring.trail(:red) == :unfinished(ball_a)
}

test "the sheet is solved only once the gap is restored in the right place" {
  var coloring = Coloring(sample())
  coloring.throw(ball_a, :gold)
  coloring.throw(ball_b, :red)
  for spot in [at(5, 0), at(3, 2), at(4, 0)] {
    coloring.paint(Mark { spot, color: :blue })
    expect not coloring.is_solved()
  }

  coloring.paint(Mark { spot: at(4, 1), color: :blue })
  expect coloring.is_solved()
  expect coloring.steady_balls() == [ball_b, ball_c, ball_a]
}

test "crossed-out balls are listed once each, by their first bounces and then their second" {
  (tail_a, tail_decoy) = (Ball { ..ball_a, start: at(1, 2) }, Ball { ..decoy, start: at(2, 4) })
  var coloring = Coloring(sample())
  for ball in [ball_c, ball_b, tail_decoy, decoy, ball_b, tail_a] { coloring.cross_out(ball) }

  expect coloring.crossed_out == [tail_a, decoy, ball_b, tail_decoy, ball_c]
  coloring.restore(decoy)
  coloring.restore(ball_a)
  expect coloring.crossed_out == [tail_a, ball_b, tail_decoy, ball_c]
}

test "a ball that the sheet doesn't allow is never listed" (ball: Ball) {
  listed = Coloring(sample(), crossed_out: [ball, decoy]).crossed_out
  expect listed == [decoy] or sample().allows(ball)
}
