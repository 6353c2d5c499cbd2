import ./coloring { Mark }
import ./samples { ball_a, ball_b, ball_c, sample }
import ./walkthrough { Rival }

const start = Spot { beat: 0, key: 0 }

expect gait(Ball { start, stride: 1, wait: 1 }) == "1 key right every beat"
expect gait(Ball { start, stride: 0, wait: 2 }) == "On the spot every 2 beats"

expect ball_name(Ball { start, stride: 0, wait: 2 })
  == "From C4 on beat 1, on the spot every 2 beats"

test "a hint counts the true ball along with its rivals" {
  rivals = [ball_b, ball_c].map(ball => Rival { ball, stranded: 1 })
  step = Step { note: 0, ball: ball_a, rivals }
  expect lead(step, "it").starts_with("3 balls could play it, but all except one")
}

expect objection(:same_beat) == "A ball can't land twice on one beat."
expect objection(:uneven) == "Those notes aren't evenly spaced."
expect objection(:same_smudge).starts_with("That ball would land twice in a smudge")

test "a hint names a smudge by its first spot, which gives nothing away" {
  smudge = Note { spots: [Spot { beat: 4, key: 3 }, Spot { beat: 4, key: 4 }] }
  expect note_name(smudge) == "the smudge that starts at F4 on beat 5"
}

test "a rival is named by its own first spot, and a smudge that it strands by the smudge's" {
  rival = Rival { ball: Ball { start: Spot { beat: 4, key: 1 }, stride: 2, wait: 1 }, stranded: 9 }
  expect hint(:step(Step { note: 0, ball: ball_a, rivals: [rival] }), sample(), :rival(rival))
    == "From D4 on beat 5, 2 keys right every beat: that would leave the smudge that starts at C4 on beat 5 with no ball."
}

test "with every note colored and one of them wrongly, the advice is about a color that's unsteady" {
  var work = Coloring(sample())
  for i, ball in [ball_a, ball_b, ball_c] { work.throw(ball, Color.all[i]) }

  colors = Color.all[..4]
  work.paint(Mark { spot: work.marks[each(0..10)].spot, color: colors[each(0..4)] })
  if work.is_solved() { return }
  held = Hand { color: colors[each(0..4)], is_lingering: each(false, true) }
  said = advice(work, held, colors.size)
  match work.trail(held.color) {
    :faulty(fault, _) => expect said.starts_with(objection(fault))
    :started | :unfinished(_) | :dead_end => expect said.contains("the {held.color.name} ball")
    :empty | :steady(_) => expect colors.any(color => {
      work.trail(color) is not :empty | :steady(_) and said.contains("the {color.name} ball")
    })
  }
}
