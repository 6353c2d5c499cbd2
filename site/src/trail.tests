import ./ball { Grid }
import ./samples { at, ball_a, decoy, sample }
import ./sheet { Note }

test "a trail is steady once it has every bounce, in whatever order they were colored" {
  expect judge(sample(), []) == :empty
  expect judge(sample(), [at(0, 0)]) == :started
  expect judge(sample(), [at(0, 0), at(1, 2)]) == :unfinished(ball_a)
  expect judge(sample(), [at(0, 0), at(1, 2), at(2, 4)]) == :unfinished(ball_a)
  expect judge(sample(), [at(0, 0), at(2, 4), at(3, 6)]) == :unfinished(ball_a)
  expect judge(sample(), [at(0, 0), at(1, 2), at(2, 4), at(3, 6)]) == :steady(ball_a)
}

test "a false alignment isn't given away" {
  expect judge(sample(), [at(1, 6), at(2, 4), at(3, 2), at(4, 0)]) == :steady(decoy)
}

test "each fault is named" {
  expect judge(sample(), [at(1, 2), at(1, 6)]) is :faulty(:same_beat, _)
  expect judge(sample(), [at(0, 0), at(1, 2), at(3, 4)]) is :faulty(:uneven, _)
  expect judge(sample(), [at(2, 4), at(3, 6)]) is :faulty(:too_short, _)
  notes: List<Note> = [Note.dot(at(0, 0)), Note { spots: [at(1, 1), at(2, 2)] }]
  smudged = Sheet { grid: Grid { beats: 3, keys: 3 }, notes }
  expect judge(smudged, [at(0, 0), at(1, 1)]) is :faulty(:same_smudge, _)
}

test "the landings stop at the first one on clean paper" {
  trail = judge(sample(), [at(2, 4), at(3, 4)])
  expect trail is :faulty(:clean_paper(missed), _) and missed == at(4, 4)
  expect trail.landings(sample()) == [at(2, 4), at(3, 4), at(4, 4)]
}
