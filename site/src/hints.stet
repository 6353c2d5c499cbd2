// Works out the most useful thing to tell a player who's stuck. A mistake in the coloring comes
// first, then a true ball that's been crossed out, and then a new step.
import ./answer {
  are_right, finding_all_solves, is_played, no_spot_is_shared, one_ball_plays,
  only_a_smudge_has_unplayed_spots, solved_means_the_answer,
}
import ./ball { Ball, Spot }
import ./candidates { are_accurate, includes }
import ./coloring { Color, Coloring, Mark, is_complete, steady_balls_are_apart }
import ./puzzle { Puzzle, is_the_answer }
import ./sheet { Sheet, no_note_is_shared_or_left_out }
import ./walkthrough { Rival, Step, are_not_among, is_accurate, is_open, is_refuted, is_taken }

pub type Hint =
  | false_alignment(color: Color, stranded: Int?)
  | misplaced(Spot)
  | different_balls(Spot, Spot)
  | same_ball(Spot, Spot)
  | really_thrown(Ball)
  | step(Step)

// What each hint tells the player, set against the puzzle's answer.
pub spec fn is_true(hint: Hint, puzzle: Puzzle, work: Coloring) -> Bool {
  match hint {
    :false_alignment(color, some(note)) => (any ball: Ball {
      follows_false(puzzle, work, color, ball)
        and robs(puzzle, ball, note)
        and leaves_no_ball_for(puzzle, work, ball, note)
        and every earlier in 0..note { not leaves_no_ball_for(puzzle, work, ball, earlier) }
    }) and every earlier in Color.all[..Int(color)] { strands_nothing(puzzle, work, earlier) }
    :false_alignment(color, none) => is_false_color(puzzle, work, color)
      and (every earlier in Color.all[..Int(color)] { not is_false_color(puzzle, work, earlier) })
      and every other: Color { strands_nothing(puzzle, work, other) }
    :misplaced(spot) => (any mark in work.marks { mark.spot == spot })
      and not is_played(puzzle, spot)
      and any note in puzzle.sheet.notes { note.spots.has(spot) and note.is_smudge() }
    :different_balls(a, b) => (any color: Color { are_marked(work.marks, a, color, b, color) })
      and is_played(puzzle, a)
      and is_played(puzzle, b)
      and not one_ball_plays(puzzle, a, b)
    :same_ball(a, b) => one_ball_plays(puzzle, a, b) and any color: Color {
      any other: Color {
        color != other and are_marked(work.marks, a, color, b, other)
      }
    }
    :really_thrown(ball) => work.crossed_out.first_where(it => puzzle.balls.has(it)) == ball
    :step(step) => puzzle.balls.has(step.ball) and any found: List<Ball> {
      are_found(puzzle, work, found) and is_accurate(puzzle.sheet, found, work.crossed_out, step)
    }
  }
}

pub spec fn is_false_color(puzzle: Puzzle, work: Coloring, color: Color) -> Bool {
  any ball: Ball { follows_false(puzzle, work, color, ball) }
}

// If the color is a false alignment, it leaves a ball for every note.
pub spec fn strands_nothing(puzzle: Puzzle, work: Coloring, color: Color) -> Bool {
  every ball: Ball {
    if follows_false(puzzle, work, color, ball) {
      every note in 0..puzzle.sheet.notes.size { not leaves_no_ball_for(puzzle, work, ball, note) }
    }
  }
}

pub spec fn follows_false(puzzle: Puzzle, work: Coloring, color: Color, ball: Ball) -> Bool {
  is_complete(work, ball, color) and is_false(puzzle, ball)
}

// No one ball of the answer makes all of this ball's bounces.
pub spec fn is_false(puzzle: Puzzle, ball: Ball) -> Bool {
  any spot in ball.bounces(puzzle.sheet.grid) { not one_ball_plays(puzzle, ball.start, spot) }
}

// This ball doesn't play the note, and takes another note from the ball that really does.
pub spec fn robs(puzzle: Puzzle, ball: Ball, note: Int) -> Bool {
  played = puzzle.sheet.played_by(ball)
  0 <= note < puzzle.sheet.notes.size and not played.has(note) and every own in puzzle.balls {
    if puzzle.sheet.played_by(own).has(note) {
      any other in puzzle.sheet.played_by(own) { played.has(other) }
    }
  }
}

// Neither this ball nor a finished true ball plays the note, and every allowed ball that could
// shares a note with one of them. Crossing out has no say.
pub spec fn leaves_no_ball_for(puzzle: Puzzle, work: Coloring, ball: Ball, note: Int) -> Bool {
  sheet = puzzle.sheet
  0 <= note < sheet.notes.size
    and not sheet.played_by(ball).has(note)
    and not is_finished(puzzle, work, note)
    and every other: Ball {
      if sheet.allows(other) and sheet.played_by(other).has(note) {
        share_a_note(sheet, other, ball) or crosses_a_finished_ball(puzzle, work, other)
      }
    }
}

pub spec fn are_marked(marks: [Mark], a: Spot, a_color: Color, b: Spot, b_color: Color) -> Bool {
  marks.has(Mark { spot: a, color: a_color }) and marks.has(Mark { spot: b, color: b_color })
}

// These are the answer's balls that the player has finished coloring.
pub spec fn are_found(puzzle: Puzzle, work: Coloring, found: [Ball]) -> Bool {
  every ball: Ball {
    found.has(ball)
      == (puzzle.balls.has(ball) and any color: Color { is_complete(work, ball, color) })
  }
}

// The rival doesn't play its note, and any ball that could is crossed out, or shares a note with
// the rival or with a true ball that the player has finished.
pub spec fn really_strands(puzzle: Puzzle, work: Coloring, rival: Rival) -> Bool {
  sheet = puzzle.sheet
  0 <= rival.stranded < sheet.notes.size
    and not sheet.played_by(rival.ball).has(rival.stranded)
    and every other: Ball {
      if sheet.allows(other) and sheet.played_by(other).has(rival.stranded) {
        work.crossed_out.has(other)
          or share_a_note(sheet, other, rival.ball)
          or crosses_a_finished_ball(puzzle, work, other)
      }
    }
}

pub spec fn has_false_rivals(puzzle: Puzzle, work: Coloring, step: Step) -> Bool {
  every rival in step.rivals {
    really_strands(puzzle, work, rival) and not puzzle.balls.has(rival.ball)
  }
}

spec fn is_finished(puzzle: Puzzle, work: Coloring, note: Int) -> Bool {
  any own in puzzle.balls {
    puzzle.sheet.played_by(own).has(note) and any color: Color { is_complete(work, own, color) }
  }
}

spec fn crosses_a_finished_ball(puzzle: Puzzle, work: Coloring, ball: Ball) -> Bool {
  any own in puzzle.balls {
    share_a_note(puzzle.sheet, ball, own) and any color: Color { is_complete(work, own, color) }
  }
}

spec fn share_a_note(sheet: Sheet, a: Ball, b: Ball) -> Bool {
  any note in sheet.played_by(a) { sheet.played_by(b).has(note) }
}

// The coloring has to be of this puzzle's sheet.
pub fn find(puzzle: Puzzle, work: Coloring) -> Hint? {
  require work.sheet == puzzle.sheet
  claim if result is some(hint) { is_true(hint, puzzle, work) }
  claim (result is none) == work.is_solved()

  // A right coloring is never faulted, and a wrong one always is.
  claim (result is none | some(:really_thrown(_) | :step(_))) == are_right(puzzle, work.marks)

  // There's a step just when the player has made no mistake of either kind, and isn't done.
  claim (result is some(:step(_)))
    == (are_right(puzzle, work.marks)
      and are_not_among(work.crossed_out, puzzle.balls)
      and not work.is_solved())

  // The player can check each rival, and is never led to cross out a true ball.
  claim if result is some(:step(step)) { has_false_rivals(puzzle, work, step) }

  // The player is never told that no ball is left for a note that one of their steady balls plays.
  claim if result is some(:false_alignment(_, some(note))) {
    every ball in work.steady_balls() { not puzzle.sheet.played_by(ball).has(note) }
  }

  // A false alignment comes before any other hint.
  claim (result is some(:false_alignment(_, _)))
    == any color: Color { is_false_color(puzzle, work, color) }

  proof solved_means_the_answer(puzzle, work)
  if (false_alignment(puzzle, work) else wrong_mark(puzzle, work)) is some(mistake) {
    proof steady_balls_play_no_stranded_note(puzzle, work, mistake)
    return mistake
  }

  ball =
    work.crossed_out.first_where(it => puzzle.balls.has(it)) else return next_step(puzzle, work)
  if work.is_solved() { none } else { :really_thrown(ball) }
}

fn next_step(puzzle: Puzzle, work: Coloring) -> Hint? {
  proved require work.sheet == puzzle.sheet and are_not_among(work.crossed_out, puzzle.balls)
  claim if result is some(hint) { hint is :step(_) and is_true(hint, puzzle, work) }
  claim if result is some(:step(step)) { has_false_rivals(puzzle, work, step) }
  claim (result is none) == work.is_solved()

  found = found_balls(puzzle, work)
  step = puzzle.next_step(found, work.crossed_out) else {
    proof finding_all_solves(puzzle, work)
    return none
  }

  prove not work.is_solved() by {
    if work.is_solved() { is_the_answer(puzzle, work.steady_balls()) }
  }

  prove every rival in step.rivals { really_strands(puzzle, work, rival) } by {
    refuted_rivals_strand(puzzle, work, found, rival)
  }

  prove every rival in step.rivals { not puzzle.balls.has(rival.ball) } by {
    no_note_is_shared_or_left_out(puzzle.sheet, puzzle.balls)
  }

  :step(step)
}

fn found_balls(puzzle: Puzzle, work: Coloring) -> List<Ball> {
  claim are_found(puzzle, work, result)

  work.steady_balls().filter(ball => puzzle.balls.has(ball))
}

proof fn refuted_rivals_strand(puzzle: Puzzle, work: Coloring, found: [Ball], rival: Rival) {
  require are_found(puzzle, work, found)
    and is_refuted(puzzle.sheet, found, work.crossed_out, rival)
  claim really_strands(puzzle, work, rival)

  // No open ball could play the note along with the rival. This is why the rest aren't open.
  sheet = puzzle.sheet
  prove every other: Ball {
    if sheet.allows(other)
        and not work.crossed_out.has(other)
        and not is_open(sheet, found, work.crossed_out, other) {
      crosses_a_finished_ball(puzzle, work, other)
    }
  } by {
    if found.first_where(own => share_a_note(sheet, other, own)) is some(own) {
      prove puzzle.balls.has(own) and any color: Color { is_complete(work, own, color) }
    }
  }
}

// The part of a hint that's being told. Only a step has more than its opening.
pub type Detail = opening | rival(Rival) | gait

// `presses` counts the times that the player has asked to be told more.
pub fn Hint.detail(self, presses: Size) -> Detail {
  claim (result is :opening) == (presses == 0 or self is not :step(_))

  // Each rival has a press of its own, and the gait waits until they've all been shown.
  claim if self is :step(step) {
    (result is :gait) == (presses > step.rivals.size)
      and every i, rival in step.rivals { presses != i + 1 or result == :rival(rival) }
  }

  :step(step) = self else return :opening
  if presses == 0 { return :opening }
  if step.rivals.get(presses - 1) is some(rival) { :rival(rival) } else { :gait }
}

// Each list of spots gets one loop drawn round it.
pub fn Hint.circled(self, sheet: Sheet, detail: Detail) -> List<List<Spot>> {
  if detail is :rival(rival) { return [sheet.notes[rival.stranded].spots] }
  match self {
    :false_alignment(_, some(note)) | :step(Step { note, .. }) => [sheet.notes[note].spots]
    :misplaced(spot) => [[spot]]
    :different_balls(a, b) | :same_ball(a, b) => [[a], [b]]
    :false_alignment(_, none) | :really_thrown(_) => []
  }
}

pub fn Hint.drawn(self, detail: Detail) -> Ball? {
  if detail is :rival(rival) { return rival.ball }
  if self is :really_thrown(ball) { ball } else { none }
}

spec fn is_a_mistake(hint: Hint, puzzle: Puzzle, work: Coloring) -> Bool {
  hint is not :really_thrown(_) | :step(_)
    and is_true(hint, puzzle, work)
    and not are_right(puzzle, work.marks)
}

// A false color that strands a note is named before one that doesn't, since the player can check
// it.
fn false_alignment(puzzle: Puzzle, work: Coloring) -> Hint? {
  proved require work.sheet == puzzle.sheet
  claim if result is some(hint) {
    hint is :false_alignment(_, _) and is_a_mistake(hint, puzzle, work)
  }

  claim (result is none) == every color: Color { not is_false_color(puzzle, work, color) }

  for i, color in Color.all {
    invariant every earlier in Color.all[..i] { strands_nothing(puzzle, work, earlier) }

    ball = false_ball(puzzle, work, color) else continue
    note = stranded_note(puzzle, work, ball) else continue
    proof stranding_robs(puzzle, work, ball, note)
    return :false_alignment(color, note)
  }

  first = try Color.all.first_where(color => false_ball(puzzle, work, color) is not none)
  :false_alignment(first, none)
}

// A part of a true ball isn't false, since it only lacks some of its bounces.
fn false_ball(puzzle: Puzzle, work: Coloring, color: Color) -> Ball? {
  proved require work.sheet == puzzle.sheet
  claim every ball: Ball { (result == ball) == follows_false(puzzle, work, color, ball) }
  claim if result is not none { not are_right(puzzle, work.marks) }

  :steady(ball) = work.trail(color) else return none
  first_owner = owner(puzzle, ball.start)
  if first_owner is none or work.spots_of(color).any(spot => owner(puzzle, spot) != first_owner) {
    // The color is on the ball's first bounce, and on one that no true ball makes along with it.
    prove ball.bounces(puzzle.sheet.grid).has(ball.start)
    prove work.marks.has(Mark { spot: ball.start, color })
    prove every spot in work.spots_of(color) { ball.bounces(puzzle.sheet.grid).has(spot) }
    prove every spot in work.spots_of(color) {
      if one_ball_plays(puzzle, ball.start, spot) {
        first_owner is not none and owner(puzzle, spot) == first_owner
      }
    }

    return ball
  }

  none
}

fn stranded_note(puzzle: Puzzle, work: Coloring, ball: Ball) -> Int? {
  claim if result is some(note) { leaves_no_ball_for(puzzle, work, ball, note) }
  claim every earlier in 0..(result else puzzle.sheet.notes.size) {
    not leaves_no_ball_for(puzzle, work, ball, earlier)
  }

  sheet = puzzle.sheet
  found = found_balls(puzzle, work)
  taken = sheet.played_by(ball) + found.flat_map(own => sheet.played_by(own))
  open = candidates.find(sheet).filter(it => not it.notes.any(note => taken.has(note)))

  // The two lists hold just the notes that are spoken for, and the balls that need none of them.
  prove every note: Int {
    taken.has(note) == (sheet.played_by(ball).has(note) or is_finished(puzzle, work, note))
  } by {
    finished_notes_are_taken(puzzle, work, found, note)
  }

  prove are_accurate(sheet, open)
  prove every other: Ball {
    includes(open, other)
      == (sheet.allows(other) and every note in sheet.played_by(other) { not taken.has(note) })
  }

  prove every other: Ball {
    includes(open, other)
      == (sheet.allows(other)
        and not share_a_note(sheet, other, ball)
        and not crosses_a_finished_ball(puzzle, work, other))
  }

  for note in 0..sheet.notes.size {
    invariant every earlier in 0..note { not leaves_no_ball_for(puzzle, work, ball, earlier) }

    if not taken.has(note) and not open.any(it => it.notes.has(note)) { return note }
  }

  none
}

proof fn finished_notes_are_taken(puzzle: Puzzle, work: Coloring, found: [Ball], note: Int) {
  require are_found(puzzle, work, found)
  claim is_finished(puzzle, work, note) == is_taken(puzzle.sheet, found, note)
}

// The note's own ball is allowed, and shares no note with another true ball.
proof fn stranding_robs(puzzle: Puzzle, work: Coloring, ball: Ball, note: Int) {
  require leaves_no_ball_for(puzzle, work, ball, note)
  claim robs(puzzle, ball, note)

  no_note_is_shared_or_left_out(puzzle.sheet, puzzle.balls)
}

// A note has just one color, so a steady ball shares none with the false one or a finished one.
proof fn steady_balls_play_no_stranded_note(puzzle: Puzzle, work: Coloring, hint: Hint) {
  require work.sheet == puzzle.sheet and is_true(hint, puzzle, work)
  claim if hint is :false_alignment(_, some(note)) {
    every ball in work.steady_balls() { not puzzle.sheet.played_by(ball).has(note) }
  }

  prove every a in work.steady_balls() {
    every b in work.steady_balls() { a == b or not share_a_note(puzzle.sheet, a, b) }
  } by {
    steady_balls_are_apart(work, a, b)
  }
}

fn wrong_mark(puzzle: Puzzle, work: Coloring) -> Hint? {
  proved require work.sheet == puzzle.sheet
  claim if result is some(hint) {
    hint is not :false_alignment(_, _) and is_a_mistake(hint, puzzle, work)
  } else {
    are_right(puzzle, work.marks)
  }

  for i, mark in work.marks {
    invariant are_right(puzzle, work.marks[..i])

    ball = owner(puzzle, mark.spot) else {
      proof only_a_smudge_has_unplayed_spots(puzzle, mark.spot)
      return :misplaced(mark.spot)
    }

    for j, earlier in work.marks[..i] {
      invariant every other in work.marks[..j] {
        (other.color == mark.color) == one_ball_plays(puzzle, other.spot, mark.spot)
      }

      is_same_ball = owner(puzzle, earlier.spot) == ball
      is_same_color = earlier.color == mark.color
      prove is_same_ball == one_ball_plays(puzzle, earlier.spot, mark.spot)
      prove are_marked(work.marks, earlier.spot, earlier.color, mark.spot, mark.color)
      if is_same_color and not is_same_ball { return :different_balls(earlier.spot, mark.spot) }
      if is_same_ball and not is_same_color { return :same_ball(earlier.spot, mark.spot) }
    }
  }

  none
}

fn owner(puzzle: Puzzle, spot: Spot) -> Ball? {
  claim every ball: Ball {
    (result == ball) == (puzzle.balls.has(ball) and ball.bounces(puzzle.sheet.grid).has(spot))
  }

  proof no_spot_is_shared(puzzle)
  puzzle.balls.first_where(ball => ball.bounces(puzzle.sheet.grid).has(spot))
}
