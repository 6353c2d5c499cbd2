// Solves a sheet without guessing. It knows one argument: a ball is false if it would strand a
// note, which is to leave no ball that could still play it.
import ./ball { Ball }
import ./candidates { Candidate, are_accurate, includes }
import ./sheet { Sheet, is_solution, no_note_is_shared_or_left_out }

pub fn strands(candidate: Candidate, note: Int, open: [Candidate]) -> Bool {
  not candidate.notes.has(note)
    and open.all(rival => not rival.notes.has(note) or rival.shares_a_note(candidate))
}

pub fn stranded_by(candidate: Candidate, sheet: Sheet, open: [Candidate]) -> Int? {
  claim if result is some(note) {
    0 <= note < sheet.notes.size
      and strands(candidate, note, open)
      and every earlier in 0..note { not strands(candidate, earlier, open) }
  }

  claim if result is none {
    every note in 0..sheet.notes.size { not strands(candidate, note, open) }
  }

  for note in 0..sheet.notes.size {
    if strands(candidate, note, open) { return note }
  }

  none
}

// No ball that's part of any solution is missing from `open`.
pub spec fn keeps_every_solution(sheet: Sheet, open: [Candidate]) -> Bool {
  every balls: List<Ball> {
    if is_solution(sheet, balls) {
      every ball in balls { includes(open, ball) }
    }
  }
}

// Makes one round of the argument, and returns the candidates that are still open after it.
pub fn narrow(sheet: Sheet, open: [Candidate]) -> List<Candidate> {
  claim every candidate: Candidate {
    result.has(candidate)
      == (open.has(candidate)
        and every note in 0..sheet.notes.size { not strands(candidate, note, open) })
  }

  claim if are_accurate(sheet, open) { are_accurate(sheet, result) }
  claim if are_accurate(sheet, open) and keeps_every_solution(sheet, open) {
    keeps_every_solution(sheet, result)
  }

  left = open.filter(candidate => stranded_by(candidate, sheet, open) is none)
  spec is_sound = are_accurate(sheet, open) and keeps_every_solution(sheet, open)
  prove every balls: List<Ball> {
    if is_sound and is_solution(sheet, balls) {
      every ball in balls { includes(left, ball) }
    }
  } by {
    if is_sound and is_solution(sheet, balls) { true_balls_stay(sheet, open, left, balls) }
  }

  left
}

proof fn true_balls_stay(sheet: Sheet, open: [Candidate], left: [Candidate], balls: [Ball]) {
  require are_accurate(sheet, open) and is_solution(sheet, balls)
  require every ball in balls { includes(open, ball) }
  require every candidate in open {
    left.has(candidate) or stranded_by(candidate, sheet, open) is not none
  }

  claim every ball in balls { includes(left, ball) }

  prove every candidate in open {
    if balls.has(candidate.ball) { left.has(candidate) }
  } by {
    if balls.has(candidate.ball) and stranded_by(candidate, sheet, open) is some(note) {
      leaves_a_ball_for(sheet, open, balls, candidate, note)
    }
  }
}

// The note's own ball is still open, and shares no note with any other ball of the solution.
proof fn leaves_a_ball_for(
  sheet: Sheet,
  open: [Candidate],
  balls: [Ball],
  candidate: Candidate,
  note: Int,
) {
  require are_accurate(sheet, open) and is_solution(sheet, balls)
  require every ball in balls { includes(open, ball) }
  require open.has(candidate) and balls.has(candidate.ball) and 0 <= note < sheet.notes.size
  claim not strands(candidate, note, open)

  no_note_is_shared_or_left_out(sheet, balls)
}

// These balls solve the sheet, and no solution has any other ball.
pub spec fn is_only_solution(sheet: Sheet, answer: [Ball]) -> Bool {
  is_solution(sheet, answer) and every balls: List<Ball> {
    if is_solution(sheet, balls) {
      every ball in balls { answer.has(ball) }
    }
  }
}

// This is none unless deduction rules out every false alignment.
pub fn solve(sheet: Sheet) -> List<Ball>? {
  claim if result is some(answer) { is_only_solution(sheet, answer) }

  var open = candidates.find(sheet)
  loop {
    invariant are_accurate(sheet, open) and keeps_every_solution(sheet, open)

    left = narrow(sheet, open)
    if left.size == open.size { break }
    open = left
  }

  balls = open.map(candidate => candidate.ball)
  if sheet.is_solved_by(balls) { balls } else { none }
}
