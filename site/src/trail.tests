import random
import ./ball { Grid }
import ./level { Level }
import ./model { Route, allowed_routes }
import ./samples { at, ball_a, decoy, sample }
import ./setter
import ./sheet { Note }

test "a trail is steady once it has every bounce, in whatever order they were colored" {
  expect judge(sample(), []) == :empty
  expect judge(sample(), [at(0, 0)]) == :started
  expect judge(sample(), [at(0, 0), at(1, 2)]) == :unfinished(ball_a)
  expect judge(sample(), [at(0, 0), at(1, 2), at(2, 4)]) == :unfinished(ball_a)
  expect judge(sample(), [at(0, 0), at(2, 4), at(3, 6)]) == :unfinished(ball_a)
  expect judge(sample(), [at(2, 4), at(3, 6)]) == :unfinished(Ball { ..ball_a, start: at(1, 2) })
  expect judge(sample(), [at(0, 0), at(1, 2), at(2, 4), at(3, 6)]) == :steady(ball_a)
}

test "a false alignment isn't given away" {
  expect judge(sample(), [at(1, 6), at(2, 4), at(3, 2), at(4, 0)]) == :steady(decoy)
}

test "each fault is named" {
  expect judge(sample(), [at(1, 2), at(1, 6)]) is :faulty(:same_beat)
  expect judge(sample(), [at(0, 0), at(1, 2), at(3, 4)]) is :faulty(:uneven)
  expect judge(sample(), [at(0, 0), at(3, 4)]) is :faulty(:flawed(_, :too_short))
  notes: List<Note> = [Note.dot(at(0, 0)), Note { spots: [at(1, 1), at(2, 2)] }]
  smudged = Sheet { grid: Grid { beats: 3, keys: 3 }, notes }
  expect judge(smudged, [at(0, 0), at(1, 1)]) is :faulty(:flawed(_, :same_smudge))
}

test "the landings stop at the first one on clean paper" {
  trail = judge(sample(), [at(2, 4), at(3, 4)])
  :faulty(:flawed(ball, found)) = trail else panic("the spots point to a ball that isn't allowed")
  expect found == :clean_paper(at(4, 4))
  expect found.landings(sample(), ball) == [at(2, 4), at(3, 4), at(4, 4)]
}

fn expect_the_verdict(sheet: Sheet, routes: [Route], spots: [Spot], crossed_out: [Ball]) {
  trail = judge(sheet, spots, crossed_out)
  fitting = routes.filter(route => spots.all(spot => route.landings.has(spot)))
  if fitting.first_where(route => route.landings.size == spots.size) is some(exact) {
    expect trail == :steady(exact.ball)
    return
  }

  left = fitting.filter(route => not crossed_out.has(route.ball))
  fewest = left.map(route => route.landings.size).min() else {
    expect if fitting.is_empty() { trail is :faulty(_) } else { trail is :dead_end }
    return
  }

  shown = left.filter(route => route.landings.size == fewest).max_by(it => it.ball.start.beat)
  expect trail == :unfinished(shown?.ball else panic("some route has the fewest"))
}

// Tries every pair of spots, and every choice of a ball's bounces, with and without a stray note.
// Each is tried with no ball crossed out, and with about half of them.
fn expect_the_verdicts(sheet: Sheet, seed: Int) {
  var rng = random.new(seed)
  routes = allowed_routes(sheet)
  all = sheet.notes.flat_map(note => note.spots).sorted_by(spot => spot.beat)
  var choices = List<List<Spot>>()
  for i, first in all {
    for second in all[i + 1..] { choices.push([first, second]) }
  }

  for route in routes {
    for spots in choices_from(route.landings).filter(choice => choice.size >= 2) {
      choices.push(spots)
      stray = all[rng.below(all.size)]
      if not spots.has(stray) { choices.push((spots + [stray]).sorted_by(spot => spot.beat)) }
    }
  }

  half = routes.map(route => route.ball).filter(_ => rng.below(2) == 0)
  for spots in choices {
    expect_the_verdict(sheet, routes, spots, [])
    expect_the_verdict(sheet, routes, spots, half)
  }
}

fn choices_from(spots: [Spot]) -> List<List<Spot>> {
  var choices: List<List<Spot>> = [[]]
  for spot in spots { choices += choices.map(choice => choice + [spot]) }

  choices
}

test "a real puzzle's notes are judged as the model judges them" {
  set_time_limit(120s)
  number = each(1, 2, 999)
  expect_the_verdicts(setter.set(each(Level.all), number).sheet, number)
}

// Such a sheet has what puzzles seldom do: many balls on one line, and balls that stay on one key.
test "a crowded sheet's notes are judged as the model judges them" (seed: Int) {
  var rng = random.new(seed)
  grid = Grid { beats: 7, keys: 4 }
  corner = at(rng.below(grid.beats - 1), rng.below(grid.keys - 1))
  smudge = Note { spots: List.filled_by(4, i => at(corner.beat + i / 2, corner.key + i % 2)) }
  dots = List
    .filled_by(grid.beats * grid.keys, i => at(i / grid.keys, i % grid.keys))
    .filter(spot => not smudge.spots.has(spot) and rng.below(3) > 0)
  expect_the_verdicts(Sheet { grid, notes: dots.map(spot => Note.dot(spot)) + [smudge] }, seed)
}
