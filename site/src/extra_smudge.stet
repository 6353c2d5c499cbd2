// Makes a puzzle harder by smudging one more of its notes, as near the top as it can.
import ./ball { Ball, Spot }
import ./coloring { Coloring, Mark }
import ./puzzle { Puzzle, is_the_answer }
import ./puzzle_id { Number }
import ./setter { block, touches }
import ./sheet { Note, Sheet }

const width = 3

// The puzzle's number says which of the smudge's spots has the note. A note is passed over if
// hiding it would leave a second solution, or one that the hints can't reach.
pub fn add(puzzle: Puzzle, number: Number) -> Puzzle {
  claim result == puzzle
    or any index in 0..puzzle.sheet.notes.size { hides(result.sheet, puzzle.sheet, index, number) }

  // The same balls were thrown, and no spot of a note is lost.
  claim every ball: Ball { result.balls.has(ball) == puzzle.balls.has(ball) }
  claim covers(result.sheet, puzzle.sheet)

  for index, note in puzzle.sheet.notes {
    [hidden] = note.spots else continue
    left = Spot { ..hidden, key: hidden.key - (number - 1) % width }
    smudge = Note { spots: block(left, 1, width) }
    if not smudge.spots.all(spot => has_room(puzzle.sheet, hidden, spot)) { continue }

    // The smudge spreads only over clean paper, so the notes stay in reading order.
    var sheet = copy puzzle.sheet
    sheet.notes[index] = smudge
    harder = Puzzle.deduced(sheet) else continue
    prove hides(harder.sheet, puzzle.sheet, index, number)
    proof keeps_the_answer(harder, puzzle)
    return harder
  }

  puzzle
}

fn has_room(sheet: Sheet, hidden: Spot, spot: Spot) -> Bool {
  sheet.grid.has(spot)
    and (spot == hidden or sheet.note_at(spot) is none)
    and not sheet.notes.any(note => note.is_smudge() and note.spots.any(it => touches(spot, it)))
}

// The sheets differ just in this note, which was plain, and is now a smudge that has room.
spec fn hides(harder: Sheet, plain: Sheet, index: Int, number: Int) -> Bool {
  harder.grid == plain.grid
    and harder.notes.size == plain.notes.size
    and every i, note in plain.notes {
      if i == index {
        is_smudged_as(plain, note, harder.notes[i], number)
      } else {
        harder.notes[i] == note
      }
    }
}

spec fn is_smudged_as(plain: Sheet, dot: Note, smudge: Note, number: Int) -> Bool {
  smudge.spots.size == 3
    and dot.spots == [smudge.spots[[2, 0, 1][number.floor_mod(3)]]]
    and every i, spot in smudge.spots {
      spot.beat == smudge.spots[0].beat
        and spot.key == smudge.spots[0].key + i
        and plain.grid.has(spot)
        and every other in plain.notes {
          (other == dot or not other.spots.has(spot)) and every near in other.spots {
            other.spots.size == 1
              or (near.beat - spot.beat).abs() > 1
              or (near.key - spot.key).abs() > 1
          }
        }
    }
}

// The harder sheet has the same notes, and each still has all of its spots.
spec fn covers(harder: Sheet, plain: Sheet) -> Bool {
  harder.grid == plain.grid and harder.notes.size == plain.notes.size and every spot: Spot {
    plain.note_at(spot) is none or harder.note_at(spot) == plain.note_at(spot)
  }
}

proof fn keeps_a_ball(harder: Sheet, plain: Sheet, ball: Ball) {
  require covers(harder, plain) and plain.allows(ball)
  claim harder.allows(ball)
  claim every note: Int {
    harder.played_by(ball).has(note) == plain.played_by(ball).has(note)
  }
}

proof fn keeps_the_answer(harder: Puzzle, plain: Puzzle) {
  require covers(harder.sheet, plain.sheet)
  claim every ball: Ball { harder.balls.has(ball) == plain.balls.has(ball) }

  prove every ball in plain.balls {
    harder.sheet.allows(ball) and every note: Int {
      harder.sheet.played_by(ball).has(note) == plain.sheet.played_by(ball).has(note)
    }
  } by {
    keeps_a_ball(harder.sheet, plain.sheet, ball)
  }

  prove every note in 0..plain.sheet.notes.size {
    harder.sheet.count_players(note, plain.balls) == 1
  } by {
    count_same(
      plain.balls,
      ball => harder.sheet.played_by(ball).has(note),
      ball => plain.sheet.played_by(ball).has(note),
    )
  }

  is_the_answer(harder, plain.balls)
}

// Work that was saved with the switch off is all there with it on.
pub proof fn switching_on_keeps_the_work(puzzle: Puzzle, number: Number, work: Coloring) {
  require work.sheet == puzzle.sheet

  spec shown = Coloring(add(puzzle, number).sheet, work.marks, work.crossed_out)
  claim shown.marks == work.marks
  claim every ball: Ball { shown.crossed_out.has(ball) == work.crossed_out.has(ball) }
}

// Work that was saved with the switch on lacks, with it off, just what's on an added spot.
pub proof fn switching_off_leaves_out_the_added_spots(
  puzzle: Puzzle,
  number: Number,
  work: Coloring,
) {
  require work.sheet == add(puzzle, number).sheet

  spec shown = Coloring(puzzle.sheet, work.marks, work.crossed_out)
  claim every mark: Mark {
    shown.marks.has(mark) == (work.marks.has(mark) and puzzle.sheet.note_at(mark.spot) is not none)
  }

  claim every ball: Ball {
    shown.crossed_out.has(ball)
      == (work.crossed_out.has(ball) and every spot in ball.bounces(puzzle.sheet.grid) {
        puzzle.sheet.note_at(spot) is not none
      })
  }
}
