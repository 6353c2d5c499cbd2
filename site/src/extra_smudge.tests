// catalog.tests checks the extra smudge of every puzzle against the model.
import ./level { Level }
import ./pitch
import ./setter

// The spots of the smudge that's added, written as in "C5@3 D5@3 E5@3".
fn added_to(level: Level, number: Number) -> Text {
  plain = setter.set(level, number)
  added = add(plain, number).sheet.notes.filter(note => not plain.sheet.notes.has(note))
  added.flat_map(note => note.spots).map(it => "{pitch.name(it.key)}@{it.beat + 1}").join(" ")
}

test "the smudge is on the first note that has room for it" {
  expect added_to(:trio, 1) == "C5@3 D5@3 E5@3"
  expect added_to(:trio, 2) == "C4@4 D4@4 E4@4"
  expect added_to(:trio, 3) == "F4@5 G4@5 A4@5"
  expect added_to(:trio, 4) == "C5@1 D5@1 E5@1"
  expect added_to(:octet, 1) == "G4@1 A4@1 B4@1"
}

test "a note is passed over if hiding it would make the puzzle unfair" {
  // Hiding B4@1 would leave a second solution.
  expect added_to(:trio, 46) == "C4@3 D4@3 E4@3"

  // Hiding E5@3 would leave one solution, but the hints would get stuck.
  expect added_to(:octet, 2) == "F4@7 G4@7 A4@7"
}

test "a puzzle in which no note will do stays as it is" {
  plain = setter.set(:quartet, 289)
  expect add(plain, 289) == plain
}
