// Why a step is always true, and why there's always another.
part of walkthrough

proof fn strands_unless_spared(
  sheet: Sheet,
  found: [Ball],
  crossed_out: [Ball],
  open: [Candidate],
  candidate: Candidate,
  note: Int,
) {
  require are_accurate(sheet, open) and candidate.notes == sheet.played_by(candidate.ball)
  require every ball: Ball {
    includes(open, ball) == is_open(sheet, found, crossed_out, ball)
  }

  claim strands(candidate, note, open) != spares(sheet, found, crossed_out, candidate.ball, note)
}

// The forced ball is the note's only safe one, so it's just the others that strand a note.
proof fn rivals_are_the_others(
  sheet: Sheet,
  found: [Ball],
  crossed_out: [Ball],
  open: [Candidate],
  step: Step,
) {
  require are_accurate(sheet, open)
  require every ball: Ball {
    includes(open, ball) == is_open(sheet, found, crossed_out, ball)
  }

  require is_forced(sheet, found, crossed_out, step.note, step.ball)
  require are_rivals_for(step.note, sheet, open, step.rivals) and are_in_order(step.rivals)
  claim is_accurate(sheet, found, crossed_out, step)

  prove every candidate in open {
    every note in 0..sheet.notes.size {
      strands(candidate, note, open) != spares(sheet, found, crossed_out, candidate.ball, note)
    }
  } by {
    strands_unless_spared(sheet, found, crossed_out, open, candidate, note)
  }

  prove every rival in step.rivals { is_refuted(sheet, found, crossed_out, rival) }
  prove every it in open {
    if it.notes.has(step.note) and it.ball != step.ball {
      any rival in step.rivals { rival.ball == it.ball }
    }
  } by {
    if it.notes.has(step.note) and stranded_by(it, sheet, open) is some(stranded) {
      prove step.rivals.has(Rival { ball: it.ball, stranded })
    }
  }
}

proof fn true_balls_are_safe(
  sheet: Sheet,
  answer: [Ball],
  found: [Ball],
  crossed_out: [Ball],
  ball: Ball,
) {
  require is_solution(sheet, answer) and are_among(found, answer) and answer.has(ball)
  require are_not_among(crossed_out, answer)
  claim is_safe(sheet, found, crossed_out, ball)

  no_note_is_shared_or_left_out(sheet, answer)
  prove every other in answer { is_open(sheet, found, crossed_out, other) }
}

pub proof fn forced_balls_are_true(
  sheet: Sheet,
  answer: [Ball],
  found: [Ball],
  crossed_out: [Ball],
  note: Int,
  ball: Ball,
) {
  require is_solution(sheet, answer)
    and are_among(found, answer)
    and are_not_among(crossed_out, answer)
  require is_forced(sheet, found, crossed_out, note, ball)
  claim answer.has(ball)

  no_note_is_shared_or_left_out(sheet, answer)
  if answer.first_where(it => sheet.played_by(it).has(note)) is some(owner) {
    true_balls_are_safe(sheet, answer, found, crossed_out, owner)
  }
}

// Finding more true balls, or crossing out false ones, only rules more out.
proof fn stays_forced(
  sheet: Sheet,
  answer: [Ball],
  fewer: [Ball],
  found: [Ball],
  crossed_out: [Ball],
  note: Int,
  ball: Ball,
) {
  require is_solution(sheet, answer) and are_among(fewer, found) and are_among(found, answer)
  require are_not_among(crossed_out, answer)
  require is_forced(sheet, fewer, [], note, ball) and answer.has(ball) and not found.has(ball)
  claim is_forced(sheet, found, crossed_out, note, ball)

  no_note_is_shared_or_left_out(sheet, answer)
  true_balls_are_safe(sheet, answer, found, crossed_out, ball)
  prove every other: Ball {
    if is_open(sheet, found, crossed_out, other) { is_open(sheet, fewer, [], other) }
  }
}

// Whichever of the balls have been found, the first in `order` that's missing is forced.
pub proof fn some_ball_is_forced(sheet: Sheet, order: [Ball], found: [Ball], crossed_out: [Ball]) {
  require is_solution(sheet, order) and follow_one_another(sheet, order)
  require are_among(found, order)
    and not are_among(order, found)
    and are_not_among(crossed_out, order)
  claim any note in 0..sheet.notes.size {
    any ball: Ball { is_forced(sheet, found, crossed_out, note, ball) }
  }

  if order.find_where(ball => not found.has(ball)) is some(i) {
    prove every note in 0..sheet.notes.size {
      if is_forced(sheet, order[..i], [], note, order[i]) {
        is_forced(sheet, found, crossed_out, note, order[i])
      }
    } by {
      stays_forced(sheet, order, order[..i], found, crossed_out, note, order[i])
    }
  }
}
