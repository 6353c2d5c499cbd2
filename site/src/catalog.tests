// Every puzzle that the page offers. Each is set afresh from its number, and people's links and
// saved work rely on its coming out the same.
import codec
import sha256
import test_tabs { open_tab }
import ./extra_smudge
import ./level { Level }
import ./model {
  all_notes, allowed_routes, count_solutions, lookaheads, route_of, with_extra_smudge,
}
import ./pitch
import ./playing { note }
import ./puzzle { Puzzle }
import ./puzzle_id { PuzzleId, puzzles_per_level }
import ./setter
import ./walkthrough

const batch_size = 111

// These are the puzzles that people have, with a fingerprint for each batch. If one stops matching,
// mend the setter and not this list. `stet eval` with --since shows which puzzles have moved.
fn published(level: Level) -> List<Text> {
  match level {
    :trio => [
      "e47098b673e6", "066e5e84f408", "be7da3a19bed", "f76173fd264f", "59c6f45734db",
      "c44f74425f65", "2ca00c39ffc8", "39413a4d304d", "06e5c2bcee73",
    ]
    :quartet => [
      "538cec05878e", "491b4bd1a94e", "b2d5796e5888", "c3ca76795849", "595a11e24a07",
      "698c3e005983", "5c68fd22d8ad", "6910e82edc3f", "b76dfbac9101",
    ]
    :sextet => [
      "a0e1369104b1", "b5a51e770d1a", "0012569600f1", "617b69a64496", "c0e7350137b8",
      "d40f17f2a6bc", "3f21d1ee8644", "a382d219cb75", "a0e39ffd8677",
    ]
    :octet => [
      "beb38f7fee47", "49e1ef875eeb", "d541f4d7ff52", "47367183a580", "c68747c93d64",
      "36fd6d4ac0a5", "376f9836c51f", "dcda3e202b84", "77fe733a0fff",
    ]
  }
}

// All that the player is shown, written out by hand so that no format's change can alter it.
fn transcript(puzzle: Puzzle) -> Text {
  notes = puzzle.sheet.notes.map(it => it.spots.map(spot => "{spot.beat},{spot.key}").join(" "))
  "{puzzle.sheet.grid.beats}x{puzzle.sheet.grid.keys}: {notes.join("; ")}"
}

fn fingerprint(puzzles: [Puzzle]) -> Text {
  codec.hex(sha256.sha256(puzzles.map(transcript).join("\n"))[..6])
}

// This is written out, so that a slip in level.stet can't loosen the test along with the setter.
table promised(level: Level) -> (Int, Int, Int) {
  // Balls, smudges, and false alignments to see through by looking ahead.
  :trio    => (3, 1, 0)
  :quartet => (4, 2, 1)
  :sextet  => (6, 3, 2)
  :octet   => (8, 4, 5)
}

fn expect_the_rules(puzzle: Puzzle, level: Level) {
  (balls, smudges, most_lookaheads) = promised(level)
  sheet = puzzle.sheet
  answer = puzzle.balls.map(ball => route_of(sheet, ball))
  expect answer.size == balls
  expect answer.all(route => route.landings.size >= 3 and route.ball.stride != 0)

  landings = answer.flat_map(route => route.landings)
  spots = sheet.notes.flat_map(it => it.spots)
  expect landings.all(spot => spots.has(spot))
  expect sheet.notes.all(it => landings.count(spot => it.spots.has(spot)) == 1)
  expect Set.of(spots).size == spots.size
  expect sheet.grid == level.grid() and spots.all(spot => sheet.grid.has(spot))
  expect sheet.notes.count(it => it.spots.size is 3 | 4) == smudges
  expect sheet.notes.count(it => it.spots.size != 1) == smudges

  // A hint takes the first stranded note on the sheet to be the first in reading order.
  expect sheet.notes.all(it => it.spots == it.spots.sorted_by(spot => (spot.beat, spot.key)))
  expect sheet.notes == sheet.notes.sorted_by(it => (it.spots[0].beat, it.spots[0].key))

  // A false alignment takes its notes from more than one ball.
  routes = allowed_routes(sheet)
  expect routes.any(route => answer.count(own => own.notes.any(it => route.notes.has(it))) > 1)
  expect count_solutions(routes, all_notes(sheet)) == 1
  expect lookaheads(routes, all_notes(sheet)) is some(count) and count <= most_lookaheads
  expect walkthrough.effort(sheet) == lookaheads(routes, all_notes(sheet))
}

fn expect_an_extra_smudge(plain: Puzzle, id: PuzzleId) {
  harder = extra_smudge.add(plain, id.number)
  expect harder.sheet == with_extra_smudge(plain.sheet, id.number)
  expect Set.of(harder.balls) == Set.of(plain.balls)
  expect count_solutions(allowed_routes(harder.sheet), all_notes(harder.sheet)) == 1

  // README.md names the one puzzle in which no note will do.
  added = if id.name() == "quartet-289" { 0 } else { 1 }
  expect harder.sheet.notes.count(it => it.spots.size != 1) == promised(id.level).1 + added
}

// Setting the puzzles takes most of the time, so one test makes all the checks.
test "every puzzle keeps the rules, is as it was published, and has the model's extra smudge" {
  set_time_limit(120s)
  level = each(Level.all)
  batch = each(0..published(level).size)
  puzzles = List.filled_by(batch_size, i => setter.set(level, batch * batch_size + i + 1))
  for i, puzzle in puzzles {
    expect_the_rules(puzzle, level)
    expect_an_extra_smudge(puzzle, PuzzleId { level, number: batch * batch_size + i + 1 })
  }

  expect fingerprint(puzzles) == published(level)[batch]
}

test "the fingerprints cover every puzzle, and links still name the same levels" {
  expect Level.all.map(level => level.name) == ["trio", "quartet", "sextet", "octet"]
  expect published(each(Level.all)).size * batch_size == puzzles_per_level
}

// The fingerprints are checked on native code, and the page runs as JavaScript.
test "a link opens the puzzle that was published" with test_tabs {
  tab = open_tab("/?puzzle=quartet-999")
  keys = List.filled_by(11, key => pitch.name(key))
  beats =
    List.filled_by(11, i => keys.filter(key => tab.count(note("{key}@{i + 1}")) > 0).join(" "))
  expect beats.join("/") == "E4/E5/G4//E4 A4 B4 C5/E4/E4 B4 C5 D5/D4 A4 C5 D5/C5 F5//C4 F4 D5"
}
