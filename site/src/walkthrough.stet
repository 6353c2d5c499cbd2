// Deduction at a person's pace, which finds one ball at a time and looks only one move ahead. The
// setter measures difficulty by it, and the hints follow it.
import ./ball { Ball, is_listed_before }
import ./candidates { Candidate, are_accurate, are_all, includes }
import ./deduction { stranded_by, strands }
import ./sheet { Sheet, is_solution, no_note_is_shared_or_left_out }

part proofs/walkthrough

// `ball` has to be the one that plays `note`, since each of the note's other alignments, which
// are its `rivals`, would strand some note.
pub data Step { note: Int, ball: Ball, rivals: List<Rival> }
pub data Rival { ball: Ball, stranded: Int }

pub spec fn are_among(found: [Ball], balls: [Ball]) -> Bool {
  every ball in found { balls.has(ball) }
}

pub spec fn are_not_among(crossed_out: [Ball], balls: [Ball]) -> Bool {
  every ball in crossed_out { not balls.has(ball) }
}

pub spec fn is_taken(sheet: Sheet, found: [Ball], note: Int) -> Bool {
  any ball in found { sheet.played_by(ball).has(note) }
}

// The ball isn't crossed out, and is one of those found, or needs none of their notes.
pub spec fn is_open(sheet: Sheet, found: [Ball], crossed_out: [Ball], ball: Ball) -> Bool {
  sheet.allows(ball)
    and not crossed_out.has(ball)
    and (found.has(ball)
      or every note in sheet.played_by(ball) { not is_taken(sheet, found, note) })
}

// With this ball, the note would still have an open ball to play it.
pub spec fn spares(
  sheet: Sheet,
  found: [Ball],
  crossed_out: [Ball],
  ball: Ball,
  note: Int,
) -> Bool {
  sheet.played_by(ball).has(note) or any other: Ball {
    is_open(sheet, found, crossed_out, other)
      and sheet.played_by(other).has(note)
      and every shared_note in sheet.played_by(other) { not sheet.played_by(ball).has(shared_note) }
  }
}

pub spec fn is_safe(sheet: Sheet, found: [Ball], crossed_out: [Ball], ball: Ball) -> Bool {
  is_open(sheet, found, crossed_out, ball)
    and every note in 0..sheet.notes.size { spares(sheet, found, crossed_out, ball, note) }
}

// No ball that's been found plays the note, and this is the only safe ball that does.
pub spec fn is_forced(
  sheet: Sheet,
  found: [Ball],
  crossed_out: [Ball],
  note: Int,
  ball: Ball,
) -> Bool {
  not is_taken(sheet, found, note)
    and sheet.played_by(ball).has(note)
    and is_safe(sheet, found, crossed_out, ball)
    and every other: Ball {
      if is_safe(sheet, found, crossed_out, other) and sheet.played_by(other).has(note) {
        other == ball
      }
    }
}

// The step's ball is forced, and its rivals are all the other balls that could play the note.
pub spec fn is_accurate(sheet: Sheet, found: [Ball], crossed_out: [Ball], step: Step) -> Bool {
  is_forced(sheet, found, crossed_out, step.note, step.ball)
    and are_in_order(step.rivals)
    and (every rival in step.rivals { is_refuted(sheet, found, crossed_out, rival) })
    and every other: Ball {
      (any rival in step.rivals { rival.ball == other })
        == (other != step.ball
          and is_open(sheet, found, crossed_out, other)
          and sheet.played_by(other).has(step.note))
    }
}

// The rival strands its note, and none that comes before it on the sheet.
pub spec fn is_refuted(sheet: Sheet, found: [Ball], crossed_out: [Ball], rival: Rival) -> Bool {
  0 <= rival.stranded < sheet.notes.size
    and not spares(sheet, found, crossed_out, rival.ball, rival.stranded)
    and every note in 0..rival.stranded { spares(sheet, found, crossed_out, rival.ball, note) }
}

pub spec fn are_in_order(rivals: [Rival]) -> Bool {
  every j, later in rivals {
    every earlier in rivals[..j] { not is_listed_before(later.ball, earlier.ball) }
  }
}

// Some solution's balls can be found one at a time, each forced by those before it.
pub spec fn has_a_way_through(sheet: Sheet) -> Bool {
  any order: List<Ball> {
    is_solution(sheet, order) and follow_one_another(sheet, order)
  }
}

pub spec fn follow_one_another(sheet: Sheet, order: [Ball]) -> Bool {
  every i, ball in order {
    any note in 0..sheet.notes.size { is_forced(sheet, order[..i], [], note, ball) }
  }
}

// The easiest step for someone who has found these balls, and crossed those out.
pub fn next_step(sheet: Sheet, found: [Ball], crossed_out: [Ball]) -> Step? {
  claim if result is some(step) { is_accurate(sheet, found, crossed_out, step) }
  claim if result is none {
    every note in 0..sheet.notes.size {
      every ball: Ball { not is_forced(sheet, found, crossed_out, note, ball) }
    }
  }

  easiest_step(sheet, candidates.find(sheet), found, crossed_out)
}

// The first note that this ball would strand, for someone who has found these balls, and crossed
// none out.
pub fn first_stranded(sheet: Sheet, found: [Ball], ball: Ball) -> Int? {
  claim if result is some(note) {
    0 <= note < sheet.notes.size and not spares(sheet, found, [], ball, note)
  }

  claim every earlier in 0..(result else sheet.notes.size) {
    spares(sheet, found, [], ball, earlier)
  }

  (_, open) = taken_and_open(sheet, candidates.find(sheet), found, [])
  candidate = Candidate { ball, notes: sheet.played_by(ball) }
  prove every note in 0..sheet.notes.size {
    strands(candidate, note, open) != spares(sheet, found, [], ball, note)
  } by {
    strands_unless_spared(sheet, found, [], open, candidate, note)
  }

  stranded_by(candidate, sheet, open)
}

// How many false alignments have to be seen through by looking ahead. It's none if that isn't
// enough to finish.
pub fn effort(sheet: Sheet) -> Int? {
  claim if result is not none { has_a_way_through(sheet) }

  all = candidates.find(sheet)
  var found = List<Ball>(), rivals = 0
  while not sheet.is_solved_by(found) {
    invariant follow_one_another(sheet, found)

    step = try easiest_step(sheet, all, found, [])
    found.push(step.ball)
    rivals += step.rivals.size
  }

  rivals
}

fn easiest_step(sheet: Sheet, all: [Candidate], found: [Ball], crossed_out: [Ball]) -> Step? {
  proved require are_all(sheet, all)
  claim if result is some(step) { is_accurate(sheet, found, crossed_out, step) }
  claim if result is none {
    every note in 0..sheet.notes.size {
      every ball: Ball { not is_forced(sheet, found, crossed_out, note, ball) }
    }
  }

  (taken, open) = taken_and_open(sheet, all, found, crossed_out)
  survivors = deduction.narrow(sheet, open)

  // The survivors are just the safe balls.
  prove every candidate in open {
    every note in 0..sheet.notes.size {
      strands(candidate, note, open) != spares(sheet, found, crossed_out, candidate.ball, note)
    }
  } by {
    strands_unless_spared(sheet, found, crossed_out, open, candidate, note)
  }

  prove every ball: Ball {
    includes(survivors, ball) == is_safe(sheet, found, crossed_out, ball)
  }

  var forced = List<(Int, Ball)>()
  for note in 0..sheet.notes.size {
    invariant every pair in forced { is_forced(sheet, found, crossed_out, pair.0, pair.1) }
    invariant if forced.is_empty() {
      every done in 0..note {
        every ball: Ball { not is_forced(sheet, found, crossed_out, done, ball) }
      }
    }

    if taken.has(note) { continue }
    only = only_player(survivors, note) else continue
    forced.push((note, only))
  }

  (note, ball) = try forced.min_by(pair => open.count(it => it.notes.has(pair.0)))
  rivals = rivals_for(note, sheet, open)
  proof rivals_are_the_others(sheet, found, crossed_out, open, Step { note, ball, rivals })
  Step { note, ball, rivals }
}

// The notes that the found balls play, and the candidates that are still open.
fn taken_and_open(
  sheet: Sheet,
  all: [Candidate],
  found: [Ball],
  crossed_out: [Ball],
) -> (List<Int>, List<Candidate>) {
  proved require are_all(sheet, all)
  claim every note: Int { result.0.has(note) == is_taken(sheet, found, note) }
  claim are_accurate(sheet, result.1)
  claim every ball: Ball {
    includes(result.1, ball) == is_open(sheet, found, crossed_out, ball)
  }

  taken = found.flat_map(ball => sheet.played_by(ball))
  open = all.filter(it => {
    not crossed_out.has(it.ball)
      and (found.has(it.ball) or not it.notes.any(note => taken.has(note)))
  })

  (taken, open)
}

// The open balls that play this note, and would strand another.
fn rivals_for(note: Int, sheet: Sheet, open: [Candidate]) -> List<Rival> {
  claim are_rivals_for(note, sheet, open, result) and are_in_order(result)

  open
    .filter(it => it.notes.has(note))
    .filter_map(it => Rival { ball: it.ball, stranded: try stranded_by(it, sheet, open) })
    .sorted_by(rival => rival.ball.reading_order())
}

spec fn are_rivals_for(note: Int, sheet: Sheet, open: [Candidate], rivals: [Rival]) -> Bool {
  every rival: Rival {
    rivals.has(rival) == any it in open {
      it.ball == rival.ball
        and it.notes.has(note)
        and stranded_by(it, sheet, open) == rival.stranded
    }
  }
}

// This is none if no ball plays the note, or several do.
fn only_player(open: [Candidate], note: Int) -> Ball? {
  claim every ball: Ball {
    (result == ball)
      == ((any it in open { it.notes.has(note) and it.ball == ball })
        and every it in open { not it.notes.has(note) or it.ball == ball })
  }

  first = try open.first_where(it => it.notes.has(note))
  if open.all(it => not it.notes.has(note) or it.ball == first.ball) { first.ball } else { none }
}
