// Works out the most useful thing to tell a player who's stuck. A mistake in the coloring comes
// first, then a true ball that's been crossed out, and then a new step.
import ./answer {
  are_right, finding_all_solves, is_played, no_spot_is_shared, one_ball_plays,
  only_a_smudge_has_unplayed_spots, solved_means_the_answer,
}
import ./ball { Ball, Spot }
import ./coloring { Color, Coloring, Mark, is_complete, steady_balls_are_apart }
import ./puzzle { Puzzle, is_the_answer }
import ./sheet { no_note_is_shared_or_left_out }
import ./true_hint {
  are_found, are_marked, crosses_a_finished_ball, follows_false, has_false_rivals, is_false_color,
  is_finished, is_true, really_strands, share_a_note, strands_nothing,
}
import ./walkthrough { Step, are_not_among, is_accurate, is_open, is_taken, spares }

part proofs/hints

pub type Hint =
  | false_alignment(color: Color, stranded: Int?)
  | misplaced(Spot)
  | different_balls(Spot, Spot)
  | same_ball(Spot, Spot)
  | really_thrown(Ball)
  | step(Step)

// The coloring has to be of this puzzle's sheet.
pub fn find(puzzle: Puzzle, work: Coloring) -> Hint? {
  require work.sheet == puzzle.sheet
  claim if result is some(hint) { is_true(hint, puzzle, work) }
  claim (result is none) == work.is_solved()

  // A right coloring is never faulted, and a wrong one always is.
  claim (result is none | some(:really_thrown(_) | :step(_))) == are_right(puzzle, work.marks)

  // There's a step just when the player has made no mistake of either kind, and isn't done.
  claim (result is some(:step(_)))
    == (are_right(puzzle, work.marks)
      and are_not_among(work.crossed_out, puzzle.balls)
      and not work.is_solved())

  // The player can check each rival, and is never led to cross out a true ball.
  claim if result is some(:step(step)) { has_false_rivals(puzzle, work, step) }

  // The player is never told that no ball is left for a note that one of their steady balls plays.
  claim if result is some(:false_alignment(_, some(note))) {
    every ball in work.steady_balls() { not puzzle.sheet.played_by(ball).has(note) }
  }

  // A false alignment comes before any other hint.
  claim (result is some(:false_alignment(_, _)))
    == any color: Color { is_false_color(puzzle, work, color) }

  proof solved_means_the_answer(puzzle, work)
  if (false_alignment(puzzle, work) else wrong_mark(puzzle, work)) is some(mistake) {
    proof steady_balls_play_no_stranded_note(puzzle, work, mistake)
    return mistake
  }

  ball =
    work.crossed_out.first_where(it => puzzle.balls.has(it)) else return next_step(puzzle, work)
  if work.is_solved() { none } else { :really_thrown(ball) }
}

fn next_step(puzzle: Puzzle, work: Coloring) -> Hint? {
  proved require work.sheet == puzzle.sheet and are_not_among(work.crossed_out, puzzle.balls)
  claim if result is some(hint) { hint is :step(_) and is_true(hint, puzzle, work) }
  claim if result is some(:step(step)) { has_false_rivals(puzzle, work, step) }
  claim (result is none) == work.is_solved()

  found = found_balls(puzzle, work)
  step = puzzle.next_step(found, work.crossed_out) else {
    proof finding_all_solves(puzzle, work)
    return none
  }

  prove not work.is_solved() by {
    if work.is_solved() { is_the_answer(puzzle, work.steady_balls()) }
  }

  proof rivals_are_false(puzzle, work, found, step)
  :step(step)
}

fn found_balls(puzzle: Puzzle, work: Coloring) -> List<Ball> {
  claim are_found(puzzle, work, result)

  work.steady_balls().filter(ball => puzzle.balls.has(ball))
}

spec fn is_a_mistake(hint: Hint, puzzle: Puzzle, work: Coloring) -> Bool {
  hint is not :really_thrown(_) | :step(_)
    and is_true(hint, puzzle, work)
    and not are_right(puzzle, work.marks)
}

// A false color that strands a note is named before one that doesn't, since the player can check
// it.
fn false_alignment(puzzle: Puzzle, work: Coloring) -> Hint? {
  proved require work.sheet == puzzle.sheet
  claim if result is some(hint) {
    hint is :false_alignment(_, _) and is_a_mistake(hint, puzzle, work)
  }

  claim (result is none) == every color: Color { not is_false_color(puzzle, work, color) }

  for i, color in Color.all {
    invariant every earlier in Color.all[..i] { strands_nothing(puzzle, work, earlier) }

    ball = false_ball(puzzle, work, color) else continue
    found = found_balls(puzzle, work)
    proof false_ball_strands_unless_spared(puzzle, work, found, color, ball)
    note = walkthrough.first_stranded(puzzle.sheet, found, ball) else continue
    return :false_alignment(color, note)
  }

  first = try Color.all.first_where(color => false_ball(puzzle, work, color) is not none)
  :false_alignment(first, none)
}

// A part of a true ball isn't false, since it only lacks some of its bounces.
fn false_ball(puzzle: Puzzle, work: Coloring, color: Color) -> Ball? {
  proved require work.sheet == puzzle.sheet
  claim every ball: Ball { (result == ball) == follows_false(puzzle, work, color, ball) }
  claim if result is not none { not are_right(puzzle, work.marks) }

  :steady(ball) = work.trail(color) else return none
  first_owner = owner(puzzle, ball.start)
  if first_owner is none or work.spots_of(color).any(spot => owner(puzzle, spot) != first_owner) {
    // The color is on the ball's first bounce, and on one that no true ball makes along with it.
    prove ball.bounces(puzzle.sheet.grid).has(ball.start)
    prove work.marks.has(Mark { spot: ball.start, color })
    prove every spot in work.spots_of(color) { ball.bounces(puzzle.sheet.grid).has(spot) }
    prove every spot in work.spots_of(color) {
      if one_ball_plays(puzzle, ball.start, spot) {
        first_owner is not none and owner(puzzle, spot) == first_owner
      }
    }

    // So two marks of one color aren't one ball's.
    prove any mark in work.marks {
      mark.color == color and not one_ball_plays(puzzle, ball.start, mark.spot)
    }

    return ball
  }

  none
}

fn wrong_mark(puzzle: Puzzle, work: Coloring) -> Hint? {
  proved require work.sheet == puzzle.sheet
  claim if result is some(hint) {
    hint is not :false_alignment(_, _) and is_a_mistake(hint, puzzle, work)
  } else {
    are_right(puzzle, work.marks)
  }

  for i, mark in work.marks {
    invariant are_right(puzzle, work.marks[..i])

    ball = owner(puzzle, mark.spot) else {
      proof only_a_smudge_has_unplayed_spots(puzzle, mark.spot)
      return :misplaced(mark.spot)
    }

    for j, earlier in work.marks[..i] {
      invariant every other in work.marks[..j] {
        (other.color == mark.color) == one_ball_plays(puzzle, other.spot, mark.spot)
      }

      is_same_ball = owner(puzzle, earlier.spot) == ball
      is_same_color = earlier.color == mark.color
      prove is_same_ball == one_ball_plays(puzzle, earlier.spot, mark.spot)
      prove are_marked(work.marks, earlier.spot, earlier.color, mark.spot, mark.color)
      if is_same_color and not is_same_ball { return :different_balls(earlier.spot, mark.spot) }
      if is_same_ball and not is_same_color { return :same_ball(earlier.spot, mark.spot) }
    }
  }

  none
}

fn owner(puzzle: Puzzle, spot: Spot) -> Ball? {
  claim every ball: Ball {
    (result == ball) == (puzzle.balls.has(ball) and ball.bounces(puzzle.sheet.grid).has(spot))
  }

  proof no_spot_is_shared(puzzle)
  puzzle.balls.first_where(ball => ball.bounces(puzzle.sheet.grid).has(spot))
}
