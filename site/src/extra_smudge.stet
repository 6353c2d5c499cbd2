// Makes a puzzle harder by smudging one more of its notes, as near the top as it can.
import ./ball { Spot }
import ./puzzle { Puzzle }
import ./puzzle_id { Number }
import ./setter { block, touches }
import ./sheet { Note, Sheet }

const width = 3

// The puzzle's number says which of the smudge's spots has the note. A note is passed over if
// hiding it would leave a second solution, or one that the hints can't reach.
pub fn add(puzzle: Puzzle, number: Number) -> Puzzle {
  for index, note in puzzle.sheet.notes {
    [hidden] = note.spots else continue
    smudge = Note {
      spots: block(Spot { ..hidden, key: hidden.key - (number - 1) % width }, 1, width),
    }

    if not smudge.spots.all(spot => has_room(puzzle.sheet, hidden, spot)) { continue }

    // The smudge spreads only over clean paper, so the notes stay in reading order.
    var sheet = copy puzzle.sheet
    sheet.notes[index] = smudge
    if Puzzle.deduced(sheet) is some(harder) { return harder }
  }

  puzzle
}

fn has_room(sheet: Sheet, hidden: Spot, spot: Spot) -> Bool {
  sheet.grid.has(spot)
    and (spot == hidden or sheet.note_at(spot) is none)
    and not sheet.notes.any(note => note.is_smudge() and note.spots.any(it => touches(spot, it)))
}
