const start = Spot { beat: 0, key: 0 }

expect gait(Ball { start, stride: 1, wait: 1 }) == "1 key right every beat"
expect gait(Ball { start, stride: 0, wait: 2 }) == "On the spot every 2 beats"

test "a hint counts the true ball along with its rivals" {
  step = Step { note: 0, ball: Ball { start, stride: 1, wait: 1 }, rivals: 2 }
  expect lead(step, "it", false).starts_with("3 balls could play it, but all except one")
}

expect objection(:same_beat) == "A ball can't land twice on one beat."
expect objection(:uneven) == "Those notes aren't evenly spaced."
expect objection(:same_smudge).starts_with("That ball would land twice in a smudge")

test "a hint names a smudge by its first spot, which gives nothing away" {
  smudge = Note { spots: [Spot { beat: 4, key: 3 }, Spot { beat: 4, key: 4 }] }
  expect note_name(smudge) == "the smudge that starts at F4 on beat 5"
}
