// Judges the spots that the player has given to one ball, by the rules and not by the answer.
import ./ball { Ball, Spot, are_in_line, bounces_are_in_line }
import ./flaw { Flaw }
import ./sheet { Sheet }

// Why no ball fits. The spots are on one beat, or are unevenly spaced, or point to a ball that the
// sheet doesn't allow.
pub type Fault = same_beat | uneven | flawed(Ball, Flaw)

// The state of one color. A dead end is unfinished too, but every ball that fits it has been
// crossed out.
pub type Trail = empty | started | unfinished(Ball) | dead_end | steady(Ball) | faulty(Fault)

// The sheet allows this ball, and it lands on all of these spots, wherever else it may land.
spec fn fits(sheet: Sheet, ball: Ball, spots: [Spot]) -> Bool {
  sheet.allows(ball) and every spot in spots { ball.bounces(sheet.grid).has(spot) }
}

// `spots` has to be in order of time.
pub fn judge(sheet: Sheet, spots: [Spot], crossed_out: [Ball] = []) -> Trail {
  claim (result is :empty) == spots.is_empty()
  claim (result is :empty | :started) == (spots.size < 2)
  claim if result is :steady(ball) { sheet.allows(ball) and ball.bounces(sheet.grid) == spots }
  claim if result is :unfinished(ball) { fits(sheet, ball, spots) and not crossed_out.has(ball) }
  claim if result is :dead_end {
    (any ball in crossed_out { fits(sheet, ball, spots) })
      and every ball: Ball { crossed_out.has(ball) or not fits(sheet, ball, spots) }
  }

  claim every ball: Ball {
    if fits(sheet, ball, spots) { result is not :faulty(_) }
  }

  claim every ball: Ball {
    if sheet.allows(ball) and ball.bounces(sheet.grid) == spots { result is :steady(_) }
  }

  // The ball that's shown has the fewest bounces, and on a tie it starts latest.
  claim if result is :unfinished(ball) {
    every other: Ball {
      (own, others) = (ball.bounces(sheet.grid).size, other.bounces(sheet.grid).size)
      if fits(sheet, other, spots) and not crossed_out.has(other) {
        own < others or (own == others and ball.start.beat >= other.start.beat)
      }
    }
  }

  if spots.is_empty() { return :empty }
  if spots.size == 1 { return :started }
  balls = fitting_balls(sheet, spots)
  if balls.first_where(it => it.bounces(sheet.grid) == spots) is some(ball) { return :steady(ball) }
  if balls.is_empty() { return :faulty(explain_misfit(sheet, spots)) }
  left = balls.filter(ball => not crossed_out.has(ball))
  shown = left.min_by(ball => (ball.bounces(sheet.grid).size, -ball.start.beat))
  if shown is some(ball) { :unfinished(ball) } else { :dead_end }
}

// A ball's first two bounces settle the rest, and are in line with any others. This runs many
// times for each move, so it tries only that line, where candidates.find would try the whole sheet.
fn fitting_balls(sheet: Sheet, spots: [Spot]) -> List<Ball> {
  require spots.size >= 2
  claim every ball: Ball { result.has(ball) == fits(sheet, ball, spots) }

  line = spots_in_line(sheet, spots[0], spots[1])
  balls = balls_through_pairs(line)
  prove every ball: Ball {
    if fits(sheet, ball, spots) { balls.has(ball) }
  } by {
    if fits(sheet, ball, spots) {
      (first, second) = (ball.bounces(sheet.grid)[0], ball.bounces(sheet.grid)[1])
      bounces_are_in_line(ball, sheet.grid, spots[0], spots[1], first)
      bounces_are_in_line(ball, sheet.grid, spots[0], spots[1], second)

      // The ball's first two bounces are on the line, so that pair is tried.
      prove line.has(first) and line.has(second)
    }
  }

  balls.filter(ball => sheet.allows(ball) and spots.all(it => ball.bounces(sheet.grid).has(it)))
}

fn spots_in_line(sheet: Sheet, a: Spot, b: Spot) -> List<Spot> {
  claim every note in sheet.notes {
    every spot in note.spots { result.has(spot) == are_in_line(a, b, spot) }
  }

  sheet.notes.flat_map(note => note.spots).filter(spot => are_in_line(a, b, spot))
}

fn balls_through_pairs(spots: [Spot]) -> List<Ball> {
  claim every first in spots {
    every second in spots {
      if Ball.through(first, second) is some(ball) { result.has(ball) }
    }
  }

  spots.flat_map(first => spots.filter_map(second => Ball.through(first, second)))
}

// When no ball fits, this says what's wrong with the one that would start on the earliest spot.
fn explain_misfit(sheet: Sheet, spots: [Spot]) -> Fault {
  ball = implied_ball(spots) else return :same_beat
  bounces = ball.bounces(sheet.grid)
  if not spots.all(spot => bounces.has(spot)) { return :uneven }
  :flawed(ball, flaw.find(sheet, ball))
}

// The player may color the bounces in any order, so the step is the shortest gap between them.
fn implied_ball(spots: [Spot]) -> Ball? {
  var steps = List<Ball>()
  for i in 1..spots.size { steps.push(try Ball.through(spots[i - 1], spots[i])) }
  shortest = try steps.min_by(step => step.wait)
  Ball { ..shortest, start: spots[0] }
}
