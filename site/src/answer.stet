// How the player's coloring compares with the puzzle's answer. It's all for proofs.
import ./ball { Ball, Spot }
import ./coloring { Color, Coloring, Mark, a_color_is_one_ball, a_note_has_one_mark, is_complete }
import ./puzzle { Puzzle, is_the_answer }
import ./sheet { is_solution, no_note_is_shared_or_left_out, order_is_ignored }

pub spec fn one_ball_plays(puzzle: Puzzle, a: Spot, b: Spot) -> Bool {
  any ball in puzzle.balls {
    ball.bounces(puzzle.sheet.grid).has(a) and ball.bounces(puzzle.sheet.grid).has(b)
  }
}

pub spec fn is_played(puzzle: Puzzle, spot: Spot) -> Bool {
  any ball in puzzle.balls { ball.bounces(puzzle.sheet.grid).has(spot) }
}

// Every mark is where a ball landed, and two have the same color just when it was the same ball.
pub spec fn are_right(puzzle: Puzzle, marks: [Mark]) -> Bool {
  (every mark in marks { is_played(puzzle, mark.spot) }) and every a in marks {
    every b in marks {
      (a.color == b.color) == one_ball_plays(puzzle, a.spot, b.spot)
    }
  }
}

pub spec fn cover_the_answer(puzzle: Puzzle, marks: [Mark]) -> Bool {
  every ball in puzzle.balls {
    every spot in ball.bounces(puzzle.sheet.grid) {
      any mark in marks { mark.spot == spot }
    }
  }
}

// A coloring counts as solved just when it's the answer, whichever color each ball was given.
pub proof fn solved_means_the_answer(puzzle: Puzzle, work: Coloring) {
  require work.sheet == puzzle.sheet
  claim work.is_solved() == (are_right(puzzle, work.marks) and cover_the_answer(puzzle, work.marks))

  if work.is_solved() {
    is_the_answer(puzzle, work.steady_balls())
    finding_all_is_right(puzzle, work)
  } else if are_right(puzzle, work.marks) and cover_the_answer(puzzle, work.marks) {
    the_answer_has_every_ball(puzzle, work)
    finding_all_solves(puzzle, work)
  }
}

pub spec fn has_found_all(puzzle: Puzzle, work: Coloring) -> Bool {
  every ball in puzzle.balls {
    any color: Color { is_complete(work, ball, color) }
  }
}

pub proof fn no_spot_is_shared(puzzle: Puzzle) {
  claim every a in puzzle.balls {
    every b in puzzle.balls {
      every spot in a.bounces(puzzle.sheet.grid) {
        a == b or not b.bounces(puzzle.sheet.grid).has(spot)
      }
    }
  }

  no_note_is_shared_or_left_out(puzzle.sheet, puzzle.balls)
}

pub proof fn only_a_smudge_has_unplayed_spots(puzzle: Puzzle, spot: Spot) {
  require not is_played(puzzle, spot)
  claim every note in puzzle.sheet.notes {
    if note.spots.has(spot) { note.is_smudge() }
  }

  no_note_is_shared_or_left_out(puzzle.sheet, puzzle.balls)
}

// Each mark is then one of the bounces of the ball that has its color.
proof fn finding_all_leaves_no_stray(puzzle: Puzzle, work: Coloring, mark: Mark) {
  require work.sheet == puzzle.sheet and has_found_all(puzzle, work) and work.marks.has(mark)
  claim any ball in puzzle.balls { is_complete(work, ball, mark.color) }

  sheet = puzzle.sheet
  no_note_is_shared_or_left_out(sheet, puzzle.balls)
  if sheet.note_at(mark.spot) is some(note)
      and puzzle.balls.first_where(it => sheet.played_by(it).has(note)) is some(ball)
      and ball.bounces(sheet.grid).first_where(it => sheet.note_at(it) == note) is some(spot) {
    prove every color: Color {
      if is_complete(work, ball, color) { color == mark.color }
    } by {
      a_note_has_one_mark(work, mark, Mark { spot, color })
    }
  }
}

proof fn finding_all_is_right(puzzle: Puzzle, work: Coloring) {
  require work.sheet == puzzle.sheet and has_found_all(puzzle, work)
  claim are_right(puzzle, work.marks) and cover_the_answer(puzzle, work.marks)

  prove every a in work.marks {
    every b in work.marks {
      (a.color == b.color) == one_ball_plays(puzzle, a.spot, b.spot)
    }
  } by {
    finding_all_leaves_no_stray(puzzle, work, a)
    prove every ball in puzzle.balls {
      if is_complete(work, ball, a.color) {
        (a.color == b.color) == one_ball_plays(puzzle, a.spot, b.spot)
      }
    } by {
      plays_just_its_own(puzzle, ball, a.spot, b.spot)
      if ball.bounces(puzzle.sheet.grid).has(b.spot) {
        a_note_has_one_mark(work, b, Mark { spot: b.spot, color: a.color })
      }
    }
  }
}

pub proof fn plays_just_its_own(puzzle: Puzzle, ball: Ball, own: Spot, other: Spot) {
  require puzzle.balls.has(ball) and ball.bounces(puzzle.sheet.grid).has(own)
  claim one_ball_plays(puzzle, own, other) == ball.bounces(puzzle.sheet.grid).has(other)

  no_spot_is_shared(puzzle)
}

proof fn the_answer_has_every_ball(puzzle: Puzzle, work: Coloring) {
  require work.sheet == puzzle.sheet
  require are_right(puzzle, work.marks) and cover_the_answer(puzzle, work.marks)
  claim has_found_all(puzzle, work)

  prove every ball in puzzle.balls {
    any color: Color { is_complete(work, ball, color) }
  } by {
    bounces = ball.bounces(puzzle.sheet.grid)
    if work.marks.first_where(mark => mark.spot == ball.start) is some(first) {
      prove every mark in work.marks { (mark.color == first.color) == bounces.has(mark.spot) } by {
        plays_just_its_own(puzzle, ball, first.spot, mark.spot)
      }

      prove every spot in bounces { work.marks.has(Mark { spot, color: first.color }) }
    }
  }
}

pub proof fn finding_all_solves(puzzle: Puzzle, work: Coloring) {
  require work.sheet == puzzle.sheet and has_found_all(puzzle, work)
  claim is_solution(puzzle.sheet, work.steady_balls())

  prove every ball: Ball {
    every color: Color {
      if is_complete(work, ball, color) { puzzle.balls.has(ball) }
    }
  } by {
    finding_all_leaves_no_stray(puzzle, work, Mark { spot: ball.start, color })
    prove every own in puzzle.balls {
      if is_complete(work, own, color) { own == ball }
    } by {
      a_color_is_one_ball(work, own, ball, color)
    }
  }

  order_is_ignored(puzzle.sheet, puzzle.balls, work.steady_balls())
}
