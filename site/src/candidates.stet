// Finds every alignment on a sheet that could be a ball, whether it's true or false.
import ./ball { Ball, Spot }
import ./sheet { Sheet }

// A ball that the sheet allows, with the notes that it would play.
pub data Candidate { ball: Ball, notes: List<Int> }

pub fn Candidate.shares_a_note(self, other: Candidate) -> Bool {
  @notes.any(note => other.notes.has(note))
}

pub spec fn are_accurate(sheet: Sheet, candidates: [Candidate]) -> Bool {
  every candidate in candidates { candidate.notes == sheet.played_by(candidate.ball) }
}

pub spec fn includes(candidates: [Candidate], ball: Ball) -> Bool {
  any candidate in candidates { candidate.ball == ball }
}

// These are the balls that the sheet allows, all of them and no others.
pub spec fn are_all(sheet: Sheet, candidates: [Candidate]) -> Bool {
  are_accurate(sheet, candidates)
    and every ball: Ball { includes(candidates, ball) == sheet.allows(ball) }
}

// A ball's first two bounces settle the rest, so it's enough to try each pair of spots.
pub fn find(sheet: Sheet) -> List<Candidate> {
  claim are_all(sheet, result)

  spots = sheet.notes.flat_map(note => note.spots)
  var found = List<Candidate>()
  for i, first in spots {
    invariant every a in spots[..i] {
      every b in spots { has_tried(sheet, found, a, b) }
    }

    for j, second in spots {
      invariant are_accurate(sheet, found)
      invariant every candidate in found { sheet.allows(candidate.ball) }

      // Every pair before this one has been tried.
      invariant every b in spots[..j] { has_tried(sheet, found, first, b) }

      ball = Ball.through(first, second) else continue
      if sheet.allows(ball) { found.push(Candidate { ball, notes: sheet.played_by(ball) }) }
    }
  }

  prove every ball: Ball {
    if sheet.allows(ball) { includes(found, ball) }
  } by {
    if sheet.allows(ball) {
      starts_on_two_notes(sheet, ball)
      prove has_tried(sheet, found, ball.start, ball.after(ball.start))
    }
  }

  found
}

spec fn has_tried(sheet: Sheet, found: [Candidate], first: Spot, second: Spot) -> Bool {
  if Ball.through(first, second) is some(ball) and sheet.allows(ball) { includes(found, ball) }
}

proof fn starts_on_two_notes(sheet: Sheet, ball: Ball) {
  require sheet.allows(ball)
  claim sheet.notes.flat_map(note => note.spots).has(ball.start)
  claim sheet.notes.flat_map(note => note.spots).has(ball.after(ball.start))

  prove ball.bounces(sheet.grid)[0] == ball.start
}
