import ./samples { at }

const grid = Grid { beats: 10, keys: 10 }
const thrown = Ball { start: at(2, 1), stride: 4, wait: 2 }

fn pose_at(time: F64) -> Pose? { pose(grid, thrown.bounces(grid), thrown, time) }

test "a ball leaves the hand, touches each key on its beat, and is highest in between" {
  expect pose_at(0.4) is none
  expect pose_at(0.5) == Pose { x: 50.0, height: 45.0 }
  expect pose_at(2.0) == Pose { x: 15.0, height: 0.0 }
  expect pose_at(3.0) == Pose { x: 35.0, height: 46.0 }
  expect pose_at(6.0) == Pose { x: 95.0, height: 0.0 }
  expect pose_at(7.0)?.x == 115.0
  expect pose_at(7.5) is none
}

test "a ball with two notes on one beat still gets back to the hand" {
  expect pose(grid, [at(1, 0), at(1, 5)], none, 2.5) == Pose { x: 50.0, height: 45.0 }
}
