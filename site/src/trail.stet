// Judges the spots that the player has given to one ball, by the rules and not by the answer.
import ./ball { Ball, Spot, min_bounces }
import ./sheet { Sheet }

pub type Fault = same_beat | uneven | too_short | clean_paper(Spot) | same_smudge

pub type Trail = empty | started | unfinished(Ball) | steady(Ball) | faulty(Fault, Ball?)

// The sheet allows this ball, and it lands on all of these spots, wherever else it may land.
pub spec fn fits(sheet: Sheet, ball: Ball, spots: [Spot]) -> Bool {
  sheet.allows(ball) and every spot in spots { ball.bounces(sheet.grid).has(spot) }
}

// `spots` has to be in order of time.
pub fn judge(sheet: Sheet, spots: [Spot]) -> Trail {
  claim if result is :steady(ball) { sheet.allows(ball) and ball.bounces(sheet.grid) == spots }
  claim if result is :unfinished(ball) { fits(sheet, ball, spots) }
  claim every ball: Ball {
    if fits(sheet, ball, spots) { result is not :faulty(_, _) }
  }

  if spots.is_empty() { return :empty }
  if spots.size == 1 { return :started }
  ball = implied_ball(spots) else return :faulty(:same_beat, none)
  bounces = ball.bounces(sheet.grid)
  if not spots.all(spot => bounces.has(spot)) { return :faulty(:uneven, none) }
  if not sheet.allows(ball) { return :faulty(why_refused(sheet, bounces), ball) }
  if bounces == spots { :steady(ball) } else { :unfinished(ball) }
}

// The player may color the bounces in any order, so the step is the shortest gap between them.
fn implied_ball(spots: [Spot]) -> Ball? {
  var steps = List<Ball>()
  for i in 1..spots.size { steps.push(try Ball.through(spots[i - 1], spots[i])) }
  shortest = try steps.min_by(step => step.wait)
  Ball { ..shortest, start: spots[0] }
}

fn why_refused(sheet: Sheet, bounces: [Spot]) -> Fault {
  if bounces.size < min_bounces { return :too_short }
  missed = bounces.first_where(spot => sheet.note_at(spot) is none) else return :same_smudge
  :clean_paper(missed)
}

pub fn Trail.ball(self) -> Ball? {
  match self {
    :unfinished(ball) | :steady(ball) => ball
    :faulty(_, ball) => ball
    :empty | :started => none
  }
}

// Where the ball would land, as far as its first miss.
pub fn Trail.landings(self, sheet: Sheet) -> List<Spot> {
  ball = @ball() else return []
  bounces = ball.bounces(sheet.grid)
  :faulty(:clean_paper(missed), _) = self else return bounces
  bounces.filter(spot => spot.beat <= missed.beat)
}
