// How a hint is given out a little at a time, and what the roll shows for each part of it.
import ./ball { Ball, Spot }
import ./hints { Hint }
import ./sheet { Sheet }
import ./walkthrough { Rival, Step }

// The part of a hint that's being told. Only a step has more than its opening.
pub type Detail = opening | rival(Rival) | gait

// `presses` counts the times that the player has asked to be told more.
pub fn after_presses(hint: Hint, presses: Size) -> Detail {
  claim (result is :opening) == (presses == 0 or hint is not :step(_))

  // Each rival has a press of its own, and the gait waits until they've all been shown.
  claim if hint is :step(step) {
    (result is :gait) == (presses > step.rivals.size)
      and every i, rival in step.rivals { presses != i + 1 or result == :rival(rival) }
  }

  :step(step) = hint else return :opening
  if presses == 0 { return :opening }
  if step.rivals.get(presses - 1) is some(rival) { :rival(rival) } else { :gait }
}

// Each list of spots gets one loop drawn round it.
pub fn Detail.circled(self, hint: Hint, sheet: Sheet) -> List<List<Spot>> {
  if self is :rival(rival) { return [sheet.notes[rival.stranded].spots] }
  match hint {
    :false_alignment(_, some(note)) | :step(Step { note, .. }) => [sheet.notes[note].spots]
    :misplaced(spot) => [[spot]]
    :different_balls(a, b) | :same_ball(a, b) => [[a], [b]]
    :false_alignment(_, none) | :really_thrown(_) => []
  }
}

pub fn Detail.drawn(self, hint: Hint) -> Ball? {
  if self is :rival(rival) { return rival.ball }
  if hint is :really_thrown(ball) { ball } else { none }
}
