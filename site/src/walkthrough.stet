// Deduction at a person's pace, which finds one ball at a time and looks only one move ahead. The
// setter measures difficulty by it, and the hints follow it.
import ./ball { Ball }
import ./candidates { Candidate }
import ./deduction
import ./sheet { Sheet }

// `ball` has to be the one that plays `note`, since each of the note's other alignments, which
// `rivals` counts, would strand some note.
pub data Step { note: Int, ball: Ball, rivals: Int }

// The easiest step for someone who has found these balls.
pub fn next_step(sheet: Sheet, found: [Ball]) -> Step? {
  easiest_step(sheet, candidates.find(sheet), found)
}

// How many false alignments have to be seen through by looking ahead. It's none if that isn't
// enough to finish.
pub fn effort(sheet: Sheet) -> Int? {
  all = candidates.find(sheet)
  var found = List<Ball>(), rivals = 0
  while not sheet.is_solved_by(found) {
    step = try easiest_step(sheet, all, found)
    found.push(step.ball)
    rivals += step.rivals
  }

  rivals
}

fn easiest_step(sheet: Sheet, all: [Candidate], found: [Ball]) -> Step? {
  taken = found.flat_map(ball => sheet.played_by(ball))
  open = all.filter(it => found.has(it.ball) or not it.notes.any(note => taken.has(note)))
  survivors = deduction.narrow(sheet, open)
  var steps = List<Step>()
  for note in 0..sheet.notes.size {
    if taken.has(note) { continue }
    [only] = survivors.filter(it => it.notes.has(note)) else continue
    steps.push(Step { note, ball: only.ball, rivals: open.count(it => it.notes.has(note)) - 1 })
  }

  steps.min_by(step => step.rivals)
}
