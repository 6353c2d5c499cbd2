// Where a ball is in the air, at any moment of a performance.
import ./ball { Ball, Grid, Spot }
import ./layout

// A ball takes this long to reach its first bounce, and to fade after its last.
pub const flight_beats = 1.5

const hand_x = 50.0
const hand_height = 45.0

// `x` is in percent of the keyboard's width, and `height` in percent of the stage's.
pub data Pose { x: F64, height: F64, opacity: F64 = 1.0 }

// `spots` has to be in order of time. If they're all of a `steady` ball's, it bounces away in its
// stride, and otherwise it goes back to the juggler. The pose is none while he has the ball.
pub fn pose(grid: Grid, spots: [Spot], steady: Ball?, time: F64) -> Pose? {
  hand = Pose { x: hand_x, height: hand_height }
  last = spots.last_where(spot => F64(spot.beat) <= time) else {
    first = try spots.first()
    return arc(hand, on_key(grid, first), flight_beats, time - F64(first.beat) + flight_beats)
  }

  elapsed = time - F64(last.beat)
  if spots.first_where(spot => F64(spot.beat) > time) is some(next) {
    return arc(on_key(grid, last), on_key(grid, next), F64(next.beat - last.beat), elapsed)
  }

  ball = steady else return arc(on_key(grid, last), hand, flight_beats, elapsed)
  leaving = try arc(on_key(grid, last), on_key(grid, ball.after(last)), F64(ball.wait), elapsed)
  opacity = 1.0 - elapsed / min(F64(ball.wait), flight_beats)
  if opacity > 0.0 { Pose { ..leaving, opacity } } else { none }
}

fn on_key(grid: Grid, spot: Spot) -> Pose { Pose { x: layout.x(grid, spot.key), height: 0.0 } }

// A longer wait is a higher bounce, up to the top of the stage.
fn arc(from: Pose, to: Pose, beats: F64, elapsed: F64) -> Pose? {
  if not (0.0 <= elapsed <= beats) { return none }
  done = elapsed / beats
  lift = min(12.0 + 17.0 * beats, 80.0) * 4.0 * done * (1.0 - done)
  Pose {
    x: from.x + (to.x - from.x) * done,
    height: from.height + (to.height - from.height) * done + lift,
  }
}
