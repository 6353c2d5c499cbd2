// Why a note that a hint calls stranded really is.
part of hints

proof fn refuted_rivals_strand(puzzle: Puzzle, work: Coloring, found: [Ball], rival: Rival) {
  require are_found(puzzle, work, found)
    and is_refuted(puzzle.sheet, found, work.crossed_out, rival)
  claim really_strands(puzzle, work, rival)

  // No open ball could play the note along with the rival. This is why the rest aren't open.
  sheet = puzzle.sheet
  prove every other: Ball {
    if sheet.allows(other)
        and not work.crossed_out.has(other)
        and not is_open(sheet, found, work.crossed_out, other) {
      crosses_a_finished_ball(puzzle, work, other)
    }
  } by {
    if found.first_where(own => share_a_note(sheet, other, own)) is some(own) {
      prove puzzle.balls.has(own) and any color: Color { is_complete(work, own, color) }
    }
  }
}

proof fn finished_notes_are_taken(puzzle: Puzzle, work: Coloring, found: [Ball], note: Int) {
  require are_found(puzzle, work, found)
  claim is_finished(puzzle, work, note) == is_taken(puzzle.sheet, found, note)
}

// The note's own ball is allowed, and shares no note with another true ball.
proof fn stranding_robs(puzzle: Puzzle, work: Coloring, ball: Ball, note: Int) {
  require leaves_no_ball_for(puzzle, work, ball, note)
  claim robs(puzzle, ball, note)

  no_note_is_shared_or_left_out(puzzle.sheet, puzzle.balls)
}

// A note has just one color, so a steady ball shares none with the false one or a finished one.
proof fn steady_balls_play_no_stranded_note(puzzle: Puzzle, work: Coloring, hint: Hint) {
  require work.sheet == puzzle.sheet and is_true(hint, puzzle, work)
  claim if hint is :false_alignment(_, some(note)) {
    every ball in work.steady_balls() { not puzzle.sheet.played_by(ball).has(note) }
  }

  prove every a in work.steady_balls() {
    every b in work.steady_balls() { a == b or not share_a_note(puzzle.sheet, a, b) }
  } by {
    steady_balls_are_apart(work, a, b)
  }
}
