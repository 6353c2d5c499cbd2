// A sheet that's fit to be played. The page shows nothing but these.
import ./ball { Ball }
import ./deduction { is_only_solution }
import ./sheet { Sheet }

pub type Puzzle { pub readonly sheet: Sheet, pub readonly balls: List<Ball> }
  claim is_only_solution(@sheet, @balls)

// The balls come from deduction, so a setter's mistake can't make an unfair puzzle.
pub fn Puzzle.deduced(take sheet: Sheet) -> Puzzle? {
  claim if result is some(puzzle) { puzzle.sheet == sheet }

  balls = try deduction.solve(sheet)
  Puzzle { sheet, balls }
}
