// Why a note that a hint calls stranded really is.
part of hints

// The walkthrough goes by a list of found balls, and a hint's words by the player's coloring. They
// agree about any ball that keeps clear of the found ones.
proof fn really_strands_unless_spared(
  puzzle: Puzzle,
  work: Coloring,
  found: [Ball],
  crossed_out: [Ball],
  ball: Ball,
  note: Int,
) {
  require are_found(puzzle, work, found) and are_not_among(crossed_out, puzzle.balls)
  require every own in found { not share_a_note(puzzle.sheet, own, ball) }
  require 0 <= note < puzzle.sheet.notes.size
  claim really_strands(puzzle, work, crossed_out, ball, note)
    != spares(puzzle.sheet, found, crossed_out, ball, note)

  sheet = puzzle.sheet
  prove is_finished(puzzle, work, note) == is_taken(sheet, found, note)
  prove every other: Ball {
    crosses_a_finished_ball(puzzle, work, other)
      == any own in found { share_a_note(sheet, other, own) }
  }

  // A found ball is open, and spares its own notes.
  prove every own in found { is_open(sheet, found, crossed_out, own) }
}

proof fn false_ball_strands_unless_spared(
  puzzle: Puzzle,
  work: Coloring,
  found: [Ball],
  color: Color,
  ball: Ball,
) {
  require work.sheet == puzzle.sheet and found == found_balls(puzzle, work)
  require follows_false(puzzle, work, color, ball)
  claim every note in 0..puzzle.sheet.notes.size {
    really_strands(puzzle, work, [], ball, note) != spares(puzzle.sheet, found, [], ball, note)
  }

  prove not puzzle.balls.has(ball)
  prove every own in found { not share_a_note(puzzle.sheet, own, ball) } by {
    steady_balls_are_apart(work, own, ball)
  }

  prove every note in 0..puzzle.sheet.notes.size {
    really_strands(puzzle, work, [], ball, note) != spares(puzzle.sheet, found, [], ball, note)
  } by {
    really_strands_unless_spared(puzzle, work, found, [], ball, note)
  }
}

proof fn rivals_are_false(puzzle: Puzzle, work: Coloring, found: [Ball], step: Step) {
  require are_found(puzzle, work, found) and are_not_among(work.crossed_out, puzzle.balls)
  require puzzle.balls.has(step.ball) and is_accurate(puzzle.sheet, found, work.crossed_out, step)
  claim has_false_rivals(puzzle, work, step)

  // A rival plays the step's note, which is the true ball's.
  prove every rival in step.rivals { not puzzle.balls.has(rival.ball) } by {
    no_note_is_shared_or_left_out(puzzle.sheet, puzzle.balls)
  }

  prove every rival in step.rivals {
    really_strands(puzzle, work, work.crossed_out, rival.ball, rival.stranded)
  } by {
    prove is_open(puzzle.sheet, found, work.crossed_out, rival.ball) and not found.has(rival.ball)
    really_strands_unless_spared(puzzle, work, found, work.crossed_out, rival.ball, rival.stranded)
  }
}

// A note has just one color, so a steady ball shares none with the false one or a finished one.
proof fn steady_balls_play_no_stranded_note(puzzle: Puzzle, work: Coloring, hint: Hint) {
  require work.sheet == puzzle.sheet and is_true(hint, puzzle, work)
  claim if hint is :false_alignment(_, some(note)) {
    every ball in work.steady_balls() { not puzzle.sheet.played_by(ball).has(note) }
  }

  prove every a in work.steady_balls() {
    every b in work.steady_balls() { a == b or not share_a_note(puzzle.sheet, a, b) }
  } by {
    steady_balls_are_apart(work, a, b)
  }
}
