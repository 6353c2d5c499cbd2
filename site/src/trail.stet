// Judges the spots that the player has given to one ball, by the rules and not by the answer.
import ./ball { Ball, Spot, are_in_line, bounces_are_in_line, min_bounces }
import ./sheet { Sheet }

pub type Fault = same_beat | uneven | too_short | clean_paper(Spot) | same_smudge | crossed_out

// A dead end is unfinished too, but every ball that fits it has been crossed out.
pub type Trail = empty | started | unfinished(Ball) | dead_end | steady(Ball) | faulty(Fault, Ball?)

// The sheet allows this ball, and it lands on all of these spots, wherever else it may land.
spec fn fits(sheet: Sheet, ball: Ball, spots: [Spot]) -> Bool {
  sheet.allows(ball) and every spot in spots { ball.bounces(sheet.grid).has(spot) }
}

// `spots` has to be in order of time.
pub fn judge(sheet: Sheet, spots: [Spot], crossed_out: [Ball] = []) -> Trail {
  claim (result is :empty) == spots.is_empty()
  claim (result is :empty | :started) == (spots.size < 2)
  claim if result is :steady(ball) { sheet.allows(ball) and ball.bounces(sheet.grid) == spots }
  claim if result is :unfinished(ball) { fits(sheet, ball, spots) and not crossed_out.has(ball) }
  claim if result is :dead_end {
    (any ball in crossed_out { fits(sheet, ball, spots) })
      and every ball: Ball { crossed_out.has(ball) or not fits(sheet, ball, spots) }
  }

  claim every ball: Ball {
    if fits(sheet, ball, spots) { result is not :faulty(_, _) }
  }

  claim every ball: Ball {
    if sheet.allows(ball) and ball.bounces(sheet.grid) == spots { result is :steady(_) }
  }

  // The ball that's shown has the fewest bounces, and on a tie it starts latest.
  claim if result is :unfinished(ball) {
    every other: Ball {
      (own, others) = (ball.bounces(sheet.grid).size, other.bounces(sheet.grid).size)
      if fits(sheet, other, spots) and not crossed_out.has(other) {
        own < others or (own == others and ball.start.beat >= other.start.beat)
      }
    }
  }

  if spots.is_empty() { return :empty }
  if spots.size == 1 { return :started }
  balls = fitting_balls(sheet, spots)
  if balls.first_where(it => it.bounces(sheet.grid) == spots) is some(ball) { return :steady(ball) }
  if balls.is_empty() { return explain_misfit(sheet, spots) }
  left = balls.filter(ball => not crossed_out.has(ball))
  shown = left.min_by(ball => (ball.bounces(sheet.grid).size, -ball.start.beat))
  if shown is some(ball) { :unfinished(ball) } else { :dead_end }
}

// A throw names a ball's first bounce and its second, so no other ball will do.
pub fn judge_throw(sheet: Sheet, first: Spot, second: Spot, crossed_out: [Ball] = []) -> Trail {
  claim every ball: Ball {
    (result == :unfinished(ball))
      == (sheet.allows(ball) and Ball.through(first, second) == ball and not crossed_out.has(ball))
  }

  ball = Ball.through(first, second) else return :faulty(:same_beat, none)
  if crossed_out.has(ball) { return :faulty(:crossed_out, ball) }
  if sheet.allows(ball) { return :unfinished(ball) }
  :faulty(why_refused(sheet, ball.bounces(sheet.grid)), ball)
}

// A ball's first two bounces settle the rest, and are in line with any others. This runs on every
// frame of a tune, so it tries only that line, where candidates.find would try the whole sheet.
fn fitting_balls(sheet: Sheet, spots: [Spot]) -> List<Ball> {
  require spots.size >= 2
  claim every ball: Ball { result.has(ball) == fits(sheet, ball, spots) }

  line = spots_in_line(sheet, spots[0], spots[1])
  balls = balls_through_pairs(line)
  prove every ball: Ball {
    if fits(sheet, ball, spots) { balls.has(ball) }
  } by {
    if fits(sheet, ball, spots) {
      (first, second) = (ball.bounces(sheet.grid)[0], ball.bounces(sheet.grid)[1])
      bounces_are_in_line(ball, sheet.grid, spots[0], spots[1], first)
      bounces_are_in_line(ball, sheet.grid, spots[0], spots[1], second)

      // The ball's first two bounces are on the line, so that pair is tried.
      prove line.has(first) and line.has(second)
    }
  }

  balls.filter(ball => sheet.allows(ball) and spots.all(it => ball.bounces(sheet.grid).has(it)))
}

fn spots_in_line(sheet: Sheet, a: Spot, b: Spot) -> List<Spot> {
  claim every note in sheet.notes {
    every spot in note.spots { result.has(spot) == are_in_line(a, b, spot) }
  }

  sheet.notes.flat_map(note => note.spots).filter(spot => are_in_line(a, b, spot))
}

fn balls_through_pairs(spots: [Spot]) -> List<Ball> {
  claim every first in spots {
    every second in spots {
      if Ball.through(first, second) is some(ball) { result.has(ball) }
    }
  }

  spots.flat_map(first => spots.filter_map(second => Ball.through(first, second)))
}

// When no ball fits, this says what's wrong with the one that would start on the earliest spot.
fn explain_misfit(sheet: Sheet, spots: [Spot]) -> Trail {
  ball = implied_ball(spots) else return :faulty(:same_beat, none)
  bounces = ball.bounces(sheet.grid)
  if not spots.all(spot => bounces.has(spot)) { return :faulty(:uneven, none) }
  :faulty(why_refused(sheet, bounces), ball)
}

// The player may color the bounces in any order, so the step is the shortest gap between them.
fn implied_ball(spots: [Spot]) -> Ball? {
  var steps = List<Ball>()
  for i in 1..spots.size { steps.push(try Ball.through(spots[i - 1], spots[i])) }
  shortest = try steps.min_by(step => step.wait)
  Ball { ..shortest, start: spots[0] }
}

fn why_refused(sheet: Sheet, bounces: [Spot]) -> Fault {
  if bounces.size < min_bounces { return :too_short }
  missed = bounces.first_where(spot => sheet.note_at(spot) is none) else return :same_smudge
  :clean_paper(missed)
}

pub fn Trail.ball(self) -> Ball? {
  match self {
    :unfinished(ball) | :steady(ball) => ball
    :faulty(_, ball) => ball
    :empty | :started | :dead_end => none
  }
}

// Where the ball would land, as far as its first miss.
pub fn Trail.landings(self, sheet: Sheet) -> List<Spot> {
  ball = @ball() else return []
  bounces = ball.bounces(sheet.grid)
  :faulty(:clean_paper(missed), _) = self else return bounces
  bounces.filter(spot => spot.beat <= missed.beat)
}
