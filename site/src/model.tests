// A slow model of the rules, by plain arithmetic and with none of the code that keeps them.
import random
import ./ball { Ball, Grid, Spot }
import ./samples { at }
import ./sheet { Note, Sheet }

// `notes` are the positions of the notes that the ball lands on.
pub data Route { ball: Ball, landings: List<Spot>, notes: List<Int> }

pub fn route_of(sheet: Sheet, ball: Ball) -> Route {
  var landings = List<Spot>(), notes = List<Int>()
  var beat = ball.start.beat, key = ball.start.key
  while beat < sheet.grid.beats and 0 <= key < sheet.grid.keys {
    landings.push(at(beat, key))
    beat += ball.wait
    key += ball.stride
  }

  for index, note in sheet.notes {
    if landings.any(spot => note.spots.has(spot)) { notes.push(index) }
  }

  Route { ball, landings, notes }
}

pub fn allowed_routes(sheet: Sheet) -> List<Route> {
  Grid { beats, keys } = sheet.grid
  var routes = List<Route>()
  for start in sheet.notes.flat_map(note => note.spots) {
    for wait in 1..beats {
      for stride in -keys..=keys {
        // A route that's off the grid by its third bounce isn't worth following.
        if start.beat + 2 * wait >= beats or not (0 <= start.key + 2 * stride < keys) { continue }
        route = route_of(sheet, Ball { start, stride, wait })
        if route.notes.size >= 3 and route.notes.size == route.landings.size { routes.push(route) }
      }
    }
  }

  routes
}

// Whether one ball of the answer makes all of this route's bounces.
pub fn is_part_of(route: Route, answer: [Route]) -> Bool {
  answer.any(own => route.landings.all(spot => own.landings.has(spot)))
}

// Draws up to `count` routes that share no note, as a player's steady balls.
pub fn some_routes_apart(routes: [Route], count: Int, edit rng: random.Rng) -> List<Route> {
  var drawn = List<Route>()
  for route in rng.sample(routes, routes.size) {
    is_apart = drawn.all(other => not other.notes.any(note => route.notes.has(note)))
    if is_apart and drawn.size < count { drawn.push(route) }
  }

  drawn
}

pub fn all_notes(sheet: Sheet) -> List<Int> { List.filled_by(sheet.notes.size, i => i) }

pub fn notes_after(route: Route, left: [Int]) -> List<Int> {
  left.filter(note => not route.notes.has(note))
}

// The routes that could play this note, and need none but the notes that are left.
pub fn players(routes: [Route], note: Int, left: [Int]) -> List<Route> {
  routes.filter(route => route.notes.has(note) and route.notes.all(it => left.has(it)))
}

// The players after which every note that's left would still have a player.
pub fn safe_players(routes: [Route], note: Int, left: [Int]) -> List<Route> {
  players(routes, note, left).filter(route => {
    rest = notes_after(route, left)
    rest.all(other => not players(routes, other, rest).is_empty())
  })
}

// Of the notes that this route would leave with no player, the one whose first spot is read first.
pub fn first_stranded(sheet: Sheet, routes: [Route], route: Route, left: [Int]) -> Int? {
  rest = notes_after(route, left)
  rest
    .filter(note => players(routes, note, rest).is_empty())
    .min_by(note => sheet.notes[note].spots.map(spot => place_in_reading(sheet, spot)).sorted())
}

pub fn in_list_order(sheet: Sheet, routes: [Route]) -> List<Route> {
  routes.sorted_by(route => route.landings[..2].map(spot => place_in_reading(sheet, spot)))
}

fn place_in_reading(sheet: Sheet, spot: Spot) -> Int { spot.beat * sheet.grid.keys + spot.key }

// Of the notes that have just one safe player, this is the first with the fewest players.
pub fn easiest_note(routes: [Route], left: [Int]) -> Int? {
  left
    .filter(note => safe_players(routes, note, left).size == 1)
    .min_by(note => players(routes, note, left).size)
}

// Takes the easiest note each time, and counts the players that are turned down on the way.
pub fn lookaheads(routes: [Route], left: [Int]) -> Int? {
  if left.is_empty() { return 0 }
  note = try easiest_note(routes, left)
  later = try lookaheads(routes, notes_after(safe_players(routes, note, left)[0], left))
  players(routes, note, left).size - 1 + later
}

// Tries every way to play the notes that are left, where deduction would reason.
pub fn count_solutions(routes: [Route], left: [Int]) -> Int {
  first = left.first() else return 1
  players(routes, first, left).sum(route => count_solutions(routes, notes_after(route, left)))
}

// The sheet with its extra smudge. This goes through the grid spot by spot, in reading order.
pub fn with_extra_smudge(sheet: Sheet, number: Int) -> Sheet {
  used = sheet.notes.flat_map(note => note.spots)
  smudged = sheet.notes.filter(note => note.spots.size > 1).flat_map(note => note.spots)
  for beat in 0..sheet.grid.beats {
    for key in 0..sheet.grid.keys {
      dot = Note { spots: [at(beat, key)] }
      left = [key - 2, key, key - 1][number % 3]
      spots: List<Spot> = [at(beat, left), at(beat, left + 1), at(beat, left + 2)]
      if not sheet.notes.has(dot) or left < 0 or left + 2 >= sheet.grid.keys { continue }
      if spots.count(spot => used.has(spot)) != 1 { continue }
      if smudged.any(it => beat - 1 <= it.beat <= beat + 1 and left - 1 <= it.key <= left + 3) {
        continue
      }

      notes = sheet.notes.filter(note => note != dot) + [Note { spots }]
      harder = Sheet { ..sheet, notes: notes.sorted_by(it => place_in_reading(sheet, it.spots[0])) }
      if lookaheads(allowed_routes(harder), all_notes(harder)) is not none { return harder }
    }
  }

  sheet
}
