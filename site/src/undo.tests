// Undo and Redo, in one tab and in two.
import random
import test_tabs { css, open_tab }
import ./ear { Ear }
import ./playing { drag_notes, in_hand, note, numbers, tap_notes }
import ./speaker { Speaker }

with test_tabs, Speaker = Ear {}

test "Undo brings back the coloring and the ball in hand, even after starting over" {
  tab = open_tab("/")
  expect tab.is_disabled(each("Undo", "Redo", "Start over"))
  tap_notes(tab, "E4@5 A4@7 D5@9")
  tab.click("Start over")
  expect numbers(tab) == "............"
  tab.click("Undo")
  tab.click("Undo")
  expect numbers(tab) == "...1.....1.." and in_hand(tab) == "Red ball"
  tab.click("Redo")
  expect numbers(tab) == "...1.....1.1" and in_hand(tab) == "Blue ball"
}

test "throwing a ball that's already there isn't a move, so Redo is kept" {
  tab = open_tab("/")
  tap_notes(tab, "D5@9 A4@7 E4@5 C5@3")
  tab.click("Undo")
  drag_notes(tab, "E4@5 A4@7")
  expect tab.is_enabled("Redo")
  tab.click("Undo")
  expect numbers(tab) == ".........1.1"
}

test "Undo and Redo go through just the colorings that were seen, whatever other puzzles do" {
  set_time_limit(120s)
  var rng = random.new(each(1..=3))
  throws = ["E5@1 B4@3", "C5@3 G4@6"]
  taps = ["E5@1", "G4@5", "G4@6", "D5@9"]
  (tab, elsewhere) = (open_tab("/"), open_tab("/?puzzle=quartet-1"))
  var seen: List<Text> = [numbers(tab)]
  for step in 0..12 {
    if step % 3 == 0 { elsewhere.click([note("D4@1"), "Start over"][step / 3 % 2]) }

    ends = throws[rng.below(throws.size)]
    match rng.below(8) {
      0 => if tab.is_enabled("Start over") { tab.click("Start over") }
      1 | 2 => tap_notes(tab, taps[rng.below(taps.size)])
      else => drag_notes(tab, ends)
    }

    if seen.last() != numbers(tab) { seen.push(numbers(tab)) }
  }

  for (button, colorings) in [("Undo", seen.reversed()), ("Redo", seen)] {
    for coloring in colorings[1..] {
      tap_notes(elsewhere, "D4@1")
      tab.click(button)
      expect numbers(tab) == coloring
    }

    expect tab.is_disabled(button)
  }
}

test "two tabs share a puzzle, and neither can undo the other's moves" {
  (first, second) = (open_tab("/"), open_tab("/"))
  tap_notes(first, "E5@1")
  tap_notes(second, "B4@3")
  expect numbers(first) == "11.........." and first.is_disabled("Undo")
  second.click("Quartet")
  tap_notes(second, "D4@1")
  expect first.texts(css("h2")) == ["Trio No. 1"]
}

test "a move in another tab's puzzle doesn't make Start over final" {
  (first, second) = (open_tab("/"), open_tab("/?puzzle=quartet-1"))
  tap_notes(first, "E5@1 B4@3")
  first.click("Start over")
  tap_notes(second, "D4@1")
  expect first.is_enabled("Undo")
  first.click("Undo")
  expect numbers(first) == "11.........." and numbers(second).starts_with("1")
}
