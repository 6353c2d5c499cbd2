// What's wrong with a ball that the sheet doesn't allow.
import ./ball { Ball, Spot, min_bounces }
import ./sheet { Sheet }

pub type Flaw = too_short | clean_paper(Spot) | same_smudge

// The ball has to be one that isn't allowed.
pub fn find(sheet: Sheet, ball: Ball) -> Flaw {
  bounces = ball.bounces(sheet.grid)
  if bounces.size < min_bounces { return :too_short }
  missed = bounces.first_where(spot => sheet.note_at(spot) is none) else return :same_smudge
  :clean_paper(missed)
}

// Where the ball would land, as far as its first miss.
pub fn Flaw.landings(self, sheet: Sheet, ball: Ball) -> List<Spot> {
  bounces = ball.bounces(sheet.grid)
  :clean_paper(missed) = self else return bounces
  bounces.filter(spot => spot.beat <= missed.beat)
}
