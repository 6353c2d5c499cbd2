import random
import test_tabs { css, open_tab }
import ./ear { Ear }
import ./level { Level }
import ./playing {
  drag_notes, in_hand, name_of, note, numbers, rings, solve_the_trio, status, summaries, tap_notes,
}
import ./speaker { Speaker }

with test_tabs, Speaker = Ear {}

test "a puzzle is solved by tapping, and each finished ball hands over to the next" {
  tab = open_tab("/")
  expect not tab.is_visible("Next puzzle")
  solve_the_trio(tab)
  expect numbers(tab) == "11231..21323"
  expect summaries(tab)
    == ["3 keys left every 2 beats", "3 keys left every 3 beats", "3 keys right every 2 beats"]
  expect status(tab) == "Bravo! All 10 notes have found their ball."
  tab.click("Next puzzle")
  expect tab.texts(css("h2")) == ["Trio No. 2"] and tab.count(css(".note .ball")) == 0
}

test "a finished ball passes on to an unused color, before one that was begun earlier" {
  tab = open_tab("/")
  tap_notes(tab, "E5@1")
  tab.click("Blue ball")
  tap_notes(tab, "C5@3 G4@6 D4@9 E4@5")
  expect summaries(tab) == ["One bounce so far", "3 keys left every 3 beats", "One bounce so far"]

  // With none unused, it passes on to one that isn't steady.
  tap_notes(tab, "A4@7 D5@9")
  expect in_hand(tab) == "Red ball"
}

test "a ball that's tapped from the bottom up has one color" {
  tab = open_tab("/")
  tap_notes(tab, "C4@7 F4@5 B4@3 E5@1")
  expect numbers(tab) == "11..1...1..."
}

test "a steady ball that could be longer stays in hand, until a note doesn't fit it" {
  tab = open_tab("/")
  tap_notes(tab, "B4@3 F4@5 C4@7")
  expect in_hand(tab) == "Red ball"
  expect status(tab).starts_with("The red ball is steady, but could have more bounces.")
  tap_notes(tab, "C5@3 G4@6")
  expect numbers(tab) == ".12.1..21..."
  for _ in 0..2 { tab.click("Undo") }

  tap_notes(tab, "E4@5")
  expect numbers(tab) == ".1.21...1..."
}

test "a ball that the player chooses takes the next note, even if it's steady" {
  (ball, tapped, expected) = each(("Red", "C5@3", ".11.1...1..."), ("Gold", "E5@1", "31..1...1..."))
  tab = open_tab("/")
  tap_notes(tab, "B4@3 F4@5 C4@7")
  tab.click("{ball} ball")
  tap_notes(tab, tapped)
  expect numbers(tab) == expected
}

test "a second tap on a ball that has been passed on recolors the note, and a third rubs it out" {
  tab = open_tab("/")
  tap_notes(tab, "E5@1 B4@3 F4@5 C4@7 C4@7")
  expect numbers(tab) == "11..1...2..." and summaries(tab)[0] == "3 keys left every 2 beats…"
  tap_notes(tab, "C4@7")
  expect numbers(tab) == "11..1......." and in_hand(tab) == "Blue ball"
}

test "rubbing out the only note leaves the same ball in hand" {
  tab = open_tab("/")
  tab.click("Blue ball")
  tap_notes(tab, "E5@1 E5@1 B4@3")
  expect numbers(tab) == ".2.........."
}

test "a ball's notes get the chosen color, in any order and with any second thoughts" {
  set_time_limit(120s)
  (level, number) = (each(Level.all), each(1..=3))
  answer = setter.set(level, number)
  tab = open_tab("/?puzzle={level.name}-{number}")
  var rng = random.new(number)
  for i, ball in reverse answer.balls {
    var spots = ball.bounces(answer.sheet.grid)
    rng.shuffle(edit spots)
    tab.press("{i + 1}")
    for tapped, spot in spots {
      changes_of_mind = if tapped + 1 < spots.size { rng.below(2) } else { 0 }
      for _ in 0..=2 * changes_of_mind { tab.click(note(name_of(spot))) }
      expect tab.texts(note(name_of(spot))) == ["{i + 1}"]
    }
  }

  expect tab.is_visible("Solved")
}

test "two notes that fit get a line, and rings on the rest of the bounces" {
  tab = open_tab("/")
  tap_notes(tab, "E4@5")
  expect status(tab) == "Now tap the red ball's next bounce."
  tap_notes(tab, "A4@7")
  expect status(tab) == "That fits. Tap the rings to finish the red ball."
  expect tab.count(css(".ring")) == 3 and tab.count(css(".ring[cx='85%']")) == 1
  expect tab.count(css(".path[x1='25%'][y1='50%'][x2='85%']")) == 1
  tap_notes(tab, "D5@9")
  expect tab.count(css(".ring")) == 0 and status(tab) == "7 notes have no ball yet."
}

test "a ball's last two notes fit, and its line begins at a ring on its first" {
  tab = open_tab("/")
  tap_notes(tab, each("A4@7 D5@9", "D5@9 A4@7"))
  expect summaries(tab)[0] == "3 keys right every 2 beats…"
  expect status(tab) == "That fits. Tap the rings to finish the red ball."
  expect rings(tab) == "E4@5 A4@7 D5@9" and tab.count(css(".path[x1='25%'][y1='50%']")) == 1
  tap_notes(tab, "E4@5")
  expect summaries(tab)[0] == "3 keys right every 2 beats" and rings(tab) == ""
}

test "a ball may bounce between the notes that were tapped" {
  tab = open_tab("/")
  tap_notes(tab, "E5@1 C4@7")
  expect summaries(tab)[0] == "3 keys left every 2 beats…"
  expect rings(tab) == "E5@1 B4@3 F4@5 C4@7"
  tap_notes(tab, "B4@3 F4@5")
  expect summaries(tab)[0] == "3 keys left every 2 beats" and rings(tab) == ""
}

test "of two balls that fit, the one with fewer bounces is shown" {
  tab = open_tab("/")
  tap_notes(tab, "C4@7 F4@5")
  expect rings(tab) == "B4@3 F4@5 C4@7" and tab.count(css(".path[x1='65%'][y1^='27.7']")) == 1
}

test "of two balls with as many bounces, the one that starts later is shown" {
  tab = open_tab("/?puzzle=quartet-1")
  tap_notes(tab, "A4@3 E5@5")
  expect summaries(tab)[0] == "2 keys right every beat…"
  expect rings(tab, level: :quartet) == "A4@3 C5@4 E5@5"
}

test "a false alignment fits as well as a true ball" {
  tab = open_tab("/")
  tap_notes(tab, "A4@5 D4@9")
  expect summaries(tab)[0] == "4 keys left every 4 beats…" and rings(tab) == "E5@1 A4@5 D4@9"
}

test "notes that no ball could land on are out of step" {
  tab = open_tab("/")
  tap_notes(tab, "E5@1 D5@9")
  expect summaries(tab)[0] == "Out of step"
  expect status(tab)
    == "That ball would leave the grid after two bounces, and it needs three. Tap a note again to rub it out."
}

test "a miss is crossed and explained, and a second tap rubs the note out" {
  tab = open_tab("/")
  tap_notes(tab, "G4@6 A4@7")
  expect status(tab).starts_with("That ball would land on B4 on beat 8, where there's no note.")
  expect tab.attribute(css(".miss"), "x") == "65%" and summaries(tab)[0] == "Out of step"
  expect tab.count(css(".miss[y^='83.3']")) == 1
  tap_notes(tab, "A4@7")
  expect numbers(tab) == ".......1...." and tab.count(css(".miss")) == 0
}

test "a note goes to the ball that tapped it last, and a smudge's note moves" {
  tab = open_tab("/")
  tap_notes(tab, "E5@1 F4@5")
  tab.click("Gold ball")
  tap_notes(tab, "E5@1 G4@5")
  expect numbers(tab) == "3....3......"
}

test "steady balls aren't enough while a note is left over" {
  tab = open_tab("/")
  tap_notes(tab, "B4@3 F4@5 C4@7 C5@3 G4@6 D4@9 E4@5 A4@7 D5@9")
  expect status(tab).starts_with("Every ball is steady, but 1 note has no ball.")
}

test "the advice allows for a steady ball that lacks the bounces between its own" {
  tab = open_tab("/?puzzle=quartet-1")
  for notes in ["D4@1 A4@3", "E4@1 D4@2", "G4@3 B4@5", "G4@5 F4@7"] { drag_notes(tab, notes) }

  expect status(tab)
    == "Every ball is steady, but 2 notes have no ball. Some ball has more bounces, or follows a false alignment."
}

test "when every note is colored and the puzzle isn't solved, the advice says where to look" {
  tab = open_tab("/")
  tap_notes(tab, "E5@1 C5@3 B4@3 F4@5 C4@7 G4@6 D4@9 E4@5 A4@7 D5@9")
  tab.click("Blue ball")
  expect status(tab) == "Every note has a color, but the red ball isn't steady."
}

test "a smaller level doesn't keep a color that it hasn't got" {
  tab = open_tab("/?puzzle=octet-1")
  tab.click("Pink ball")
  tab.click("Trio")
  tap_notes(tab, "E5@1")
  expect numbers(tab) == "1..........."
}

test "a steady ball's line runs from its first note to its last, and then off the grid" {
  tab = open_tab("/")
  tap_notes(tab, "E5@1 B4@3 F4@5 C4@7")
  expect tab.count(css(".color-red .path[x1='95%'][y1^='5.55'][x2='5%'][y2^='72.2']")) == 1
  expect tab.count(css(".color-red .exit[x2='-25%'][y2^='94.4']")) == 1
}

test "the beats are numbered from 1" {
  expect open_tab("/").texts(css(".rulings text")).join("") == "123456789"
}
