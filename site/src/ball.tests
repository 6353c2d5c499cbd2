import ./samples { at }

const grid = Grid { beats: 8, keys: 6 }

test "a ball bounces until it runs out of keys, on either side" {
  rising = Ball { start: at(0, 1), stride: 2, wait: 1 }
  falling = Ball { start: at(2, 3), stride: -1, wait: 1 }
  expect rising.bounces(grid) == [at(0, 1), at(1, 3), at(2, 5)]
  expect falling.bounces(grid) == [at(2, 3), at(3, 2), at(4, 1), at(5, 0)]
}

test "a ball bounces until it runs out of beats" {
  expect Ball { start: at(1, 4), stride: 0, wait: 3 }.bounces(grid)
    == [at(1, 4), at(4, 4), at(7, 4)]
  expect Ball { start: at(2, 4), stride: 0, wait: 3 }.bounces(grid) == [at(2, 4), at(5, 4)]
}

test "no ball lands twice on one beat, or goes back in time" {
  expect Ball.through(at(2, 1), at(2, 3)) is none
  expect Ball.through(at(2, 1), at(1, 3)) is none
  expect Ball.through(at(2, 3), at(5, 1)) == Ball { start: at(2, 3), stride: -2, wait: 3 }
}
