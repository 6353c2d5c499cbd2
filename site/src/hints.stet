// Works out the most useful thing to tell a player who's stuck. A mistake comes before a new step.
import ./ball { Ball, Spot }
import ./candidates
import ./coloring { Color, Coloring, Mark }
import ./deduction
import ./puzzle { Puzzle }
import ./sheet { Sheet }
import ./walkthrough { Step }

pub type Hint =
  | false_alignment(color: Color, stranded: Int)
  | misplaced(Spot)
  | different_balls(Spot, Spot)
  | same_ball(Spot, Spot)
  | step(Step)

// This is none once the puzzle is solved.
pub fn find(puzzle: Puzzle, work: Coloring) -> Hint? {
  false_alignment(puzzle, work) else wrong_mark(puzzle, work.marks) else {
    found = work.steady_balls().filter(ball => puzzle.balls.has(ball))
    some(:step(try puzzle.next_step(found)))
  }
}

// Each list of spots gets one loop drawn round it.
pub fn Hint.circled(self, sheet: Sheet) -> List<List<Spot>> {
  match self {
    :false_alignment(_, note) | :step(Step { note, .. }) => [sheet.notes[note].spots]
    :misplaced(spot) => [[spot]]
    :different_balls(a, b) | :same_ball(a, b) => [[a], [b]]
  }
}

// The tail of a true ball isn't a mistake, since it only lacks its first bounces.
fn false_alignment(puzzle: Puzzle, work: Coloring) -> Hint? {
  for color in Color.all {
    :steady(ball) = work.trail(color) else continue
    first_owner = owner(puzzle, ball.start)
    if first_owner is none or work.spots_of(color).any(spot => owner(puzzle, spot) != first_owner) {
      return :false_alignment(color, try note_that_refutes(puzzle.sheet, ball))
    }
  }

  none
}

// Repeats the deduction up to the round in which this ball was ruled out.
fn note_that_refutes(sheet: Sheet, ball: Ball) -> Int? {
  var open = candidates.find(sheet)
  suspect = try open.first_where(it => it.ball == ball)
  for _ in 0..open.size {
    if deduction.stranded_by(suspect, sheet, open) is some(note) { return note }
    open = deduction.narrow(sheet, open)
  }

  none
}

fn wrong_mark(puzzle: Puzzle, marks: [Mark]) -> Hint? {
  for i, mark in marks {
    ball = owner(puzzle, mark.spot) else return :misplaced(mark.spot)
    for earlier in marks[..i] {
      is_same_ball = owner(puzzle, earlier.spot) == ball
      is_same_color = earlier.color == mark.color
      if is_same_color and not is_same_ball { return :different_balls(earlier.spot, mark.spot) }
      if is_same_ball and not is_same_color { return :same_ball(earlier.spot, mark.spot) }
    }
  }

  none
}

fn owner(puzzle: Puzzle, spot: Spot) -> Ball? {
  puzzle.balls.first_where(ball => ball.bounces(puzzle.sheet.grid).has(spot))
}
