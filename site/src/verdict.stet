// Judges a throw. It names a ball's first bounce and its second, so no other ball will do.
import ./ball { Ball, Spot }
import ./flaw { Flaw }
import ./sheet { Sheet }

pub type Verdict = accepted(Ball) | same_beat | crossed_out(Ball) | flawed(Ball, Flaw)

pub fn judge(sheet: Sheet, first: Spot, second: Spot, crossed_out: [Ball] = []) -> Verdict {
  claim every ball: Ball {
    (result == :accepted(ball))
      == (sheet.allows(ball) and Ball.through(first, second) == ball and not crossed_out.has(ball))
  }

  ball = Ball.through(first, second) else return :same_beat
  if crossed_out.has(ball) { return :crossed_out(ball) }
  if sheet.allows(ball) { :accepted(ball) } else { :flawed(ball, flaw.find(sheet, ball)) }
}
