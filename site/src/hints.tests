import random
import ./extra_smudge
import ./level { Level }
import ./model {
  all_notes, allowed_routes, easiest_note, first_stranded, in_list_order, is_part_of, notes_after,
  players, route_of, safe_players, some_routes_apart,
}
import ./samples { at, ball_a, ball_b, ball_c, decoy, sample }
import ./setter
import ./walkthrough { Rival }

fn hint_after(balls: [Ball], marks: [Mark] = [], crossed_out: [Ball] = []) -> Hint? {
  var work = Coloring(sample(), marks, crossed_out)
  for i, ball in balls { work.throw(ball, Color.all[i]) }

  find(Puzzle.deduced(sample()) else panic("the sample can be deduced"), work)
}

test "a false alignment is shown by the note that it strands" {
  expect hint_after([decoy]) == :false_alignment(:red, 0)
}

test "the tail of a true ball leads on to its first bounce" {
  expect hint_after([Ball { ..ball_a, start: at(1, 2) }])
    == :step(Step { note: 0, ball: ball_a, rivals: [] })
}

test "wrong marks are pointed out" {
  first = Mark { spot: at(0, 0), color: :red }
  expect hint_after([], marks: [first, Mark { spot: at(4, 0), color: :blue }])
    == :misplaced(at(4, 0))
  expect hint_after([], marks: [first, Mark { spot: at(1, 6), color: :red }])
    == :different_balls(at(0, 0), at(1, 6))
  expect hint_after([], marks: [first, Mark { spot: at(1, 2), color: :blue }])
    == :same_ball(at(0, 0), at(1, 2))
}

expect hint_after([ball_a, ball_b, ball_c]) is none

// The claims say that a hint is true. The tests below say which of the true ones is given.
test "a false alignment comes before any other mistake" {
  stray = [Mark { spot: at(0, 0), color: :gold }, Mark { spot: at(5, 2), color: :gold }]
  expect hint_after([], marks: stray) == :different_balls(at(0, 0), at(5, 2))
  expect hint_after([decoy], marks: stray) == :false_alignment(:red, 0)
}

test "the first true ball that's crossed out comes after a mistake, and not once it's solved" {
  crossed_out = [ball_c, decoy, ball_b, Ball { ..ball_a, start: at(1, 2) }]
  expect hint_after([], crossed_out: crossed_out) == :really_thrown(ball_b)
  expect hint_after([ball_b], crossed_out: crossed_out) == :really_thrown(ball_b)
  expect hint_after([decoy], crossed_out: crossed_out) == :false_alignment(:red, 0)
  expect hint_after([ball_a, ball_b, ball_c], crossed_out: crossed_out) is none
}

test "every false alignment of a real puzzle is called one" {
  set_time_limit(120s)
  puzzle = setter.set(each(Level.all), each(1..=20))
  answer = puzzle.balls.map(ball => route_of(puzzle.sheet, ball))
  for route in allowed_routes(puzzle.sheet) {
    var work = Coloring(puzzle.sheet)
    work.throw(route.ball, :teal)
    hint = find(puzzle, work)
    if is_part_of(route, answer) {
      expect hint is some(:step(_))
    } else {
      expect hint is some(:false_alignment(:teal, _))
    }
  }
}

test "among any steady balls, the false one that's named and its stranded note are the model's" {
  set_time_limit(120s)
  number = each(1..=8)
  published = setter.set(each(Level.all), number)
  puzzle = if number % 2 == 0 { extra_smudge.add(published, number) } else { published }
  routes = allowed_routes(puzzle.sheet)
  answer = puzzle.balls.map(ball => route_of(puzzle.sheet, ball))
  var rng = random.new(number)
  for _ in 0..20 {
    steady = some_routes_apart(routes, 1 + rng.below(puzzle.balls.size), edit rng)
    crossed_out = rng.sample(routes, rng.below(routes.size)).map(route => route.ball)
    var work = Coloring(puzzle.sheet, crossed_out: crossed_out), left = all_notes(puzzle.sheet)
    for i, route in steady {
      work.throw(route.ball, Color.all[i])
      if answer.has(route) { left = notes_after(route, left) }
    }

    var reasons = List<Hint>()
    for i, route in steady {
      if is_part_of(route, answer) { continue }
      note = first_stranded(puzzle.sheet, routes, route, left)
      reasons.push(:false_alignment(Color.all[i], note))
    }

    best = reasons.first_where(it => it is :false_alignment(_, some(_))) else reasons.first()
    hint = find(puzzle, work)
    expect if best is none { hint is not some(:false_alignment(_, _)) } else { hint == best }
  }
}

test "whichever balls are found or crossed out, the step is the model's easiest, with its rivals" {
  set_time_limit(120s)
  number = each(1, 2, 3, 4, 5, 60)
  puzzle = setter.set(each(Level.all), number)
  all_routes = allowed_routes(puzzle.sheet)
  false_balls = all_routes.map(route => route.ball).filter(ball => not puzzle.balls.has(ball))
  is_crossing_out = each(false, true)
  var rng = random.new(number)

  // Each bit of `finished` stands for a ball. The others have some of their notes colored.
  for finished in 0..(1 << puzzle.balls.size) - 1 {
    var marks = List<Mark>(), left = all_notes(puzzle.sheet)
    for i, ball in puzzle.balls {
      route = route_of(puzzle.sheet, ball)
      is_finished = ((finished >> i) & 1) == 1
      count = if is_finished { route.landings.size } else { rng.below(route.landings.size) }
      marks += rng.sample(route.landings, count).map(spot => Mark { spot, color: Color.all[i] })
      if is_finished { left = notes_after(route, left) }
    }

    rng.shuffle(edit marks)
    crossed_out =
      rng.sample(false_balls, if is_crossing_out { 1 + rng.below(false_balls.size) } else { 0 })
    routes = all_routes.filter(route => not crossed_out.has(route.ball))
    note = easiest_note(routes, left) else panic("the model is stuck")
    ball = safe_players(routes, note, left)[0].ball
    others = players(routes, note, left).filter(route => route.ball != ball)
    rivals = in_list_order(puzzle.sheet, others).map(route => Rival {
      ball: route.ball,
      stranded: first_stranded(puzzle.sheet, routes, route, left) else panic("a rival isn't safe"),
    })

    step = Step { note, ball, rivals }
    expect find(puzzle, Coloring(puzzle.sheet, marks, crossed_out)) == :step(step)
  }
}
