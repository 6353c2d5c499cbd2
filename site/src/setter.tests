// This checks the brief's rules by plain arithmetic, with none of the code that keeps them.
fn expect_the_rules(puzzle: Puzzle, level: Level) {
  var landings = List<Spot>()
  for ball in puzzle.balls {
    var beat = ball.start.beat, key = ball.start.key, bounces = 0
    while beat < level.beats and 0 <= key < level.keys {
      landings.push(Spot { beat, key })
      beat += ball.wait
      key += ball.stride
      bounces += 1
    }

    expect bounces >= 3
  }

  notes = puzzle.sheet.notes
  expect landings.all(spot => notes.count(note => note.spots.has(spot)) == 1)
  expect notes.all(note => landings.count(spot => note.spots.has(spot)) == 1)
  expect notes.all(note => note.spots.all(spot => level.grid().has(spot)))
}

// Tries every way to play the notes that are left, where deduction would reason.
fn count_solutions(all: [candidates.Candidate], left: [Int]) -> Int {
  first = left.first() else return 1
  all
    .filter(it => it.notes.has(first) and it.notes.all(note => left.has(note)))
    .sum(it => count_solutions(all, left.filter(note => not it.notes.has(note))))
}

test "a puzzle keeps the rules, tempts with false alignments, and has one solution" {
  set_time_limit(120s)
  level = each(Level.all)
  for number in [1, 2, 3, 4, 5, 6, 7, 8, 500, 999] {
    puzzle = set(level, number)
    sheet = puzzle.sheet
    expect_the_rules(puzzle, level)
    expect puzzle.balls.size == level.balls
    expect sheet.notes.count(note => note.is_smudge()) == level.smudges
    expect not false_alignments(sheet, puzzle.balls).is_empty()
    expect walkthrough.effort(sheet) is some(effort) and effort <= level.max_effort
    expect count_solutions(candidates.find(sheet), List.filled_by(sheet.notes.size, i => i)) == 1
  }
}

test "a number always gives the same puzzle, and the next gives another" {
  expect set(:quartet, 7) == set(:quartet, 7)
  expect set(:quartet, 7) != set(:quartet, 8)
}
