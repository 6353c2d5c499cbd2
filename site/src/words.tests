import random
import ./coloring { Mark }
import ./level { Level }
import ./model { Route, allowed_routes, is_part_of, route_of, some_routes_apart }
import ./samples { ball_a, ball_b, ball_c, sample }
import ./setter
import ./walkthrough { Rival }

const start = Spot { beat: 0, key: 0 }

expect gait(Ball { start, stride: 1, wait: 1 }) == "1 key right every beat"
expect gait(Ball { start, stride: 0, wait: 2 }) == "On the spot every 2 beats"

expect ball_name(Ball { start, stride: 0, wait: 2 })
  == "From C4 on beat 1, on the spot every 2 beats"

test "a hint counts the true ball along with its rivals" {
  rivals = [ball_b, ball_c].map(ball => Rival { ball, stranded: 1 })
  step = Step { note: 0, ball: ball_a, rivals }
  expect lead(step, "it").starts_with("3 balls could play it, but all except one")
}

expect objection(:same_beat) == "A ball can't land twice on one beat."
expect objection(:uneven) == "Those notes aren't evenly spaced."
expect flaw_in_words(:same_smudge).starts_with("That ball would land twice in a smudge")

test "a hint names a smudge by its first spot, which gives nothing away" {
  smudge = Note { spots: [Spot { beat: 4, key: 3 }, Spot { beat: 4, key: 4 }] }
  expect note_name(smudge) == "the smudge that starts at F4 on beat 5"
}

test "a rival is named by its own first spot, and a smudge that it strands by the smudge's" {
  rival = Rival { ball: Ball { start: Spot { beat: 4, key: 1 }, stride: 2, wait: 1 }, stranded: 9 }
  expect hint(:step(Step { note: 0, ball: ball_a, rivals: [rival] }), sample(), :rival(rival))
    == "From D4 on beat 5, 2 keys right every beat: that would leave the smudge that starts at C4 on beat 5 with no ball."
}

test "with every note colored and one of them wrongly, the advice is about a color that's unsteady" {
  var work = Coloring(sample())
  for i, ball in [ball_a, ball_b, ball_c] { work.throw(ball, Color.all[i]) }

  colors = Color.all[..4]
  work.paint(Mark { spot: work.marks[each(0..10)].spot, color: colors[each(0..4)] })
  if work.is_solved() { return }
  held = Hand { color: colors[each(0..4)], is_lingering: each(false, true) }
  said = advice(work, held, colors.size)
  match work.trail(held.color) {
    :faulty(fault) => expect said.starts_with(objection(fault))
    :started | :unfinished(_) | :dead_end => expect said.contains("the {held.color.name} ball")
    :empty | :steady(_) => expect colors.any(color => {
      work.trail(color) is not :empty | :steady(_) and said.contains("the {color.name} ball")
    })
  }
}

fn is_so(cause: Str, route: Route, answer: [Route]) -> Bool {
  own = answer.first_where(it => is_part_of(route, [it]))
  match cause {
    "follows a false alignment" => own is none
    "has more bounces" => own is some(whole) and whole.landings.size > route.landings.size
    else => panic("this test doesn't know what it means that a ball {cause}")
  }
}

test "when every ball is steady and notes are left, one of the causes that the advice gives is so" {
  set_time_limit(120s)
  number = each(1..=12)
  puzzle = setter.set(each(Level.trio, :quartet), number)
  routes = allowed_routes(puzzle.sheet)
  answer = puzzle.balls.map(ball => route_of(puzzle.sheet, ball))
  var rng = random.new(number)
  for _ in 0..60 {
    steady = some_routes_apart(routes, answer.size, edit rng)
    if steady.size < answer.size or steady.all(route => answer.has(route)) { continue }
    var work = Coloring(puzzle.sheet)
    for i, route in steady { work.throw(route.ball, Color.all[i]) }

    said = advice(work, Hand {}, answer.size)
    causes = said.cut_text("Some ball ").1?.strip_suffix(".") else panic("it gives no cause")
    expect causes.split_text(", or ")
      .list()
      .any(cause => steady.any(it => is_so(cause, it, answer)))
  }
}
