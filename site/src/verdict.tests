import ./samples { at, ball_a, sample }

test "a throw is judged as a ball's first two bounces, though another ball may fit them" {
  expect judge(sample(), at(0, 0), at(1, 2)) == :accepted(ball_a)
  expect judge(sample(), at(2, 4), at(3, 6)) is :flawed(_, :too_short)
  expect judge(sample(), at(0, 0), at(2, 4)) is :flawed(_, :too_short)
  expect judge(sample(), at(1, 2), at(1, 6)) == :same_beat
}
