// What it takes for a hint to be true. It's all for proofs.
import ./answer { is_played, one_ball_plays }
import ./ball { Ball, Spot }
import ./coloring { Color, Coloring, Mark, is_complete }
import ./hints { Hint }
import ./puzzle { Puzzle }
import ./sheet { Sheet }
import ./walkthrough { Step, is_accurate }

// What each hint tells the player, set against the puzzle's answer.
pub spec fn is_true(hint: Hint, puzzle: Puzzle, work: Coloring) -> Bool {
  match hint {
    :false_alignment(color, some(note)) => (any ball: Ball {
      follows_false(puzzle, work, color, ball)
        and really_strands(puzzle, work, [], ball, note)
        and every earlier in 0..note { not really_strands(puzzle, work, [], ball, earlier) }
    }) and every earlier in Color.all[..Int(color)] { strands_nothing(puzzle, work, earlier) }
    :false_alignment(color, none) => is_false_color(puzzle, work, color)
      and (every earlier in Color.all[..Int(color)] { not is_false_color(puzzle, work, earlier) })
      and every other: Color { strands_nothing(puzzle, work, other) }
    :misplaced(spot) => (any mark in work.marks { mark.spot == spot })
      and not is_played(puzzle, spot)
      and any note in puzzle.sheet.notes { note.spots.has(spot) and note.is_smudge() }
    :different_balls(a, b) => (any color: Color { are_marked(work.marks, a, color, b, color) })
      and is_played(puzzle, a)
      and is_played(puzzle, b)
      and not one_ball_plays(puzzle, a, b)
    :same_ball(a, b) => one_ball_plays(puzzle, a, b) and any color: Color {
      any other: Color {
        color != other and are_marked(work.marks, a, color, b, other)
      }
    }
    :really_thrown(ball) => work.crossed_out.first_where(it => puzzle.balls.has(it)) == ball
    :step(step) => puzzle.balls.has(step.ball) and any found: List<Ball> {
      are_found(puzzle, work, found) and is_accurate(puzzle.sheet, found, work.crossed_out, step)
    }
  }
}

pub spec fn is_false_color(puzzle: Puzzle, work: Coloring, color: Color) -> Bool {
  any ball: Ball { follows_false(puzzle, work, color, ball) }
}

// If the color is a false alignment, it leaves a ball for every note.
pub spec fn strands_nothing(puzzle: Puzzle, work: Coloring, color: Color) -> Bool {
  every ball: Ball {
    if follows_false(puzzle, work, color, ball) {
      every note in 0..puzzle.sheet.notes.size { not really_strands(puzzle, work, [], ball, note) }
    }
  }
}

pub spec fn follows_false(puzzle: Puzzle, work: Coloring, color: Color, ball: Ball) -> Bool {
  is_complete(work, ball, color) and is_false(puzzle, ball)
}

// No one ball of the answer makes all of this ball's bounces.
pub spec fn is_false(puzzle: Puzzle, ball: Ball) -> Bool {
  any spot in ball.bounces(puzzle.sheet.grid) { not one_ball_plays(puzzle, ball.start, spot) }
}

pub spec fn are_marked(marks: [Mark], a: Spot, a_color: Color, b: Spot, b_color: Color) -> Bool {
  marks.has(Mark { spot: a, color: a_color }) and marks.has(Mark { spot: b, color: b_color })
}

// These are the answer's balls that the player has finished coloring.
pub spec fn are_found(puzzle: Puzzle, work: Coloring, found: [Ball]) -> Bool {
  every ball: Ball {
    found.has(ball)
      == (puzzle.balls.has(ball) and any color: Color { is_complete(work, ball, color) })
  }
}

pub spec fn has_false_rivals(puzzle: Puzzle, work: Coloring, step: Step) -> Bool {
  every rival in step.rivals {
    really_strands(puzzle, work, work.crossed_out, rival.ball, rival.stranded)
      and not puzzle.balls.has(rival.ball)
  }
}

// Neither this ball nor a finished true ball plays the note, and every allowed ball that could is
// in `crossed_out`, or shares a note with one of them. A step's rivals go by the player's list.
// Crossing out has no say about a false alignment, so that goes by an empty one.
pub spec fn really_strands(
  puzzle: Puzzle,
  work: Coloring,
  crossed_out: [Ball],
  ball: Ball,
  note: Int,
) -> Bool {
  sheet = puzzle.sheet
  0 <= note < sheet.notes.size
    and not sheet.played_by(ball).has(note)
    and not is_finished(puzzle, work, note)
    and every other: Ball {
      if sheet.allows(other) and sheet.played_by(other).has(note) {
        crossed_out.has(other)
          or share_a_note(sheet, other, ball)
          or crosses_a_finished_ball(puzzle, work, other)
      }
    }
}

pub spec fn is_finished(puzzle: Puzzle, work: Coloring, note: Int) -> Bool {
  any own in puzzle.balls {
    puzzle.sheet.played_by(own).has(note) and any color: Color { is_complete(work, own, color) }
  }
}

pub spec fn crosses_a_finished_ball(puzzle: Puzzle, work: Coloring, ball: Ball) -> Bool {
  any own in puzzle.balls {
    share_a_note(puzzle.sheet, ball, own) and any color: Color { is_complete(work, own, color) }
  }
}

pub spec fn share_a_note(sheet: Sheet, a: Ball, b: Ball) -> Bool {
  any note in sheet.played_by(a) { sheet.played_by(b).has(note) }
}
