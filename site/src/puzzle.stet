// A sheet that's fit to be played. The page shows nothing but these.
import ./ball { Ball }
import ./deduction { is_only_solution }
import ./sheet {
  Sheet, explains, is_solution, no_note_is_shared_or_left_out, notes_are_apart,
  solutions_follow_the_rules,
}
import ./walkthrough {
  Step, are_among, are_not_among, follow_one_another, forced_balls_are_true, has_a_way_through,
  is_accurate, is_forced, some_ball_is_forced,
}

pub type Puzzle { pub readonly sheet: Sheet, pub readonly balls: List<Ball> }
  claim notes_are_apart(@sheet)
  claim is_only_solution(@sheet, @balls)
  claim has_a_way_through(@sheet)

// The balls come from deduction, so a setter's mistake can't make an unfair puzzle.
pub fn Puzzle.deduced(take sheet: Sheet) -> Puzzle? {
  claim if result is some(puzzle) { puzzle.sheet == sheet }

  if sheet.has_overlap() or walkthrough.effort(sheet) is none { return none }
  balls = try deduction.solve(sheet)
  Puzzle { sheet, balls }
}

// Someone who has found some of the answer's balls, in any order, can always deduce another, so
// long as they've crossed out none of the answer's.
pub fn Puzzle.next_step(self, found: [Ball], crossed_out: [Ball]) -> Step? {
  proved require are_among(found, @balls) and are_not_among(crossed_out, @balls)
  claim if result is none { are_among(@balls, found) }
  claim if result is some(step) {
    is_accurate(@sheet, found, crossed_out, step)
      and @balls.has(step.ball)
      and not found.has(step.ball)
  }

  step = walkthrough.next_step(@sheet, found, crossed_out) else {
    prove every order: List<Ball> {
      if is_solution(@sheet, order) and follow_one_another(@sheet, order) {
        are_among(@balls, found)
      }
    } by {
      is_the_answer(self, order)
      if not are_among(order, found) { some_ball_is_forced(@sheet, order, found, crossed_out) }
    }

    return none
  }

  proof forced_balls_are_true(@sheet, @balls, found, crossed_out, step.note, step.ball)
  step
}

// The answer keeps the rules as the player is told them, and no other set of balls does.
pub proof fn has_one_answer(puzzle: Puzzle, balls: List<Ball>) {
  claim explains(puzzle.sheet, puzzle.balls)
  claim if explains(puzzle.sheet, balls) {
    every ball: Ball { balls.has(ball) == puzzle.balls.has(ball) }
  }

  // Keeping the rules is the same as being a solution, for the answer and for its rival.
  solutions_follow_the_rules(puzzle.sheet, puzzle.balls)
  solutions_follow_the_rules(puzzle.sheet, balls)
  if explains(puzzle.sheet, balls) { is_the_answer(puzzle, balls) }
}

// A solution has no ball but the answer's, and to leave one out would leave its notes unplayed.
pub proof fn is_the_answer(puzzle: Puzzle, balls: List<Ball>) {
  require is_solution(puzzle.sheet, balls)
  claim every ball: Ball { balls.has(ball) == puzzle.balls.has(ball) }

  no_note_is_shared_or_left_out(puzzle.sheet, balls)
  no_note_is_shared_or_left_out(puzzle.sheet, puzzle.balls)
  prove every ball in balls { puzzle.balls.has(ball) }
  prove every ball in puzzle.balls { balls.has(ball) } by {
    if puzzle.sheet.note_at(ball.start) is some(note) {
      prove puzzle.sheet.played_by(ball).has(note)
    }
  }
}
