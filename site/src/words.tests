const start = Spot { beat: 0, key: 0 }

expect gait(Ball { start, stride: 1, wait: 1 }) == "1 key right every beat"
expect gait(Ball { start, stride: 0, wait: 2 }) == "On the spot every 2 beats"

test "a hint counts the true ball along with its rivals" {
  step = Step { note: 0, ball: Ball { start, stride: 1, wait: 1 }, rivals: 2 }
  expect lead(step, "it", false).starts_with("3 balls could play it, but all except one")
}
