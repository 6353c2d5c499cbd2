// A sheet that's fit to be played. The page shows nothing but these.
import ./ball { Ball }
import ./deduction { is_only_solution }
import ./sheet {
  Sheet, explains, is_solution, no_note_is_shared_or_left_out, notes_are_apart,
  solutions_follow_the_rules,
}

pub type Puzzle { pub readonly sheet: Sheet, pub readonly balls: List<Ball> }
  claim notes_are_apart(@sheet)
  claim is_only_solution(@sheet, @balls)

// The balls come from deduction, so a setter's mistake can't make an unfair puzzle.
pub fn Puzzle.deduced(take sheet: Sheet) -> Puzzle? {
  claim if result is some(puzzle) { puzzle.sheet == sheet }

  if sheet.has_overlap() { return none }
  balls = try deduction.solve(sheet)
  Puzzle { sheet, balls }
}

// The answer keeps the rules as the player is told them, and no other set of balls does.
pub proof fn has_one_answer(puzzle: Puzzle, balls: List<Ball>) {
  claim explains(puzzle.sheet, puzzle.balls)
  claim if explains(puzzle.sheet, balls) {
    every ball: Ball { balls.has(ball) == puzzle.balls.has(ball) }
  }

  solutions_follow_the_rules(puzzle.sheet, puzzle.balls)
  solutions_follow_the_rules(puzzle.sheet, balls)
  if explains(puzzle.sheet, balls) { is_the_answer(puzzle, balls) }
}

pub proof fn is_the_answer(puzzle: Puzzle, balls: List<Ball>) {
  require is_solution(puzzle.sheet, balls)
  claim every ball: Ball { balls.has(ball) == puzzle.balls.has(ball) }

  no_note_is_shared_or_left_out(puzzle.sheet, balls)
  no_note_is_shared_or_left_out(puzzle.sheet, puzzle.balls)
  prove every ball in balls { puzzle.balls.has(ball) }
  prove every ball in puzzle.balls { balls.has(ball) } by {
    prove ball.bounces(puzzle.sheet.grid).has(ball.start)
    if puzzle.sheet.note_at(ball.start) is some(note) {
      prove puzzle.sheet.played_by(ball).has(note)
    }
  }
}
