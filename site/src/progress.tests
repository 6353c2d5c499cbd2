import random
import test_tabs { css, open_blank_tab, open_tab, wait }
import ./ear { Ear, heard }
import ./playing { drag_notes, in_hand, numbers, solve_the_trio, status, tap_notes }
import ./speaker { Speaker }

with test_tabs, Speaker = Ear {}

test "each puzzle keeps its coloring, and a new visit opens the one that was played last" {
  tab = open_tab("/")
  tap_notes(tab, "E4@5 A4@7 D5@9")
  tab.click("Quartet")
  expect tab.is_disabled("Undo")
  tap_notes(tab, "D4@1")
  expect open_tab("/").address() == "/?puzzle=quartet-1"
  tab.click("Trio")
  tab.reload()
  tap_notes(tab, "E5@1")
  expect numbers(tab) == "2..1.....1.1"
}

test "a puzzle opens with the first unused color in hand, or else the first that isn't steady" {
  tab = open_tab("/")
  tap_notes(tab, "E5@1 B4@3")
  tab.reload()
  expect in_hand(tab) == "Blue ball"
  tap_notes(tab, "C5@3 G4@6")
  tab.click("Gold ball")
  tap_notes(tab, "E4@5")
  tab.reload()
  expect in_hand(tab) == "Red ball"
  expect status(tab) == "That fits. Tap the rings to finish the red ball."

  // Once red is steady, it's passed over.
  tap_notes(tab, "F4@5 C4@7")
  tab.reload()
  expect in_hand(tab) == "Blue ball"
}

test "a solved puzzle is marked, and its level's link passes over it" {
  tab = open_tab("/")
  solve_the_trio(tab)
  expect tab.is_visible("Solved")
  tab.click("Trio")
  expect tab.address() == "/?puzzle=trio-2" and not tab.is_visible("Solved")
}

test "a solved puzzle stays marked after a tap, though the cheering stops" {
  tab = open_tab("/")
  solve_the_trio(tab)
  expect tab.is_visible("Next puzzle") and tab.count(css(".cheering")) == 1
  tap_notes(tab, "E5@1")
  expect tab.is_visible("Solved")
  expect not status(tab).contains("Bravo!") and not tab.is_visible("Next puzzle")
  expect tab.count(css(".cheering")) == 0
  tab.click("Hint")
  expect status(tab).ends_with("belong to the same ball.")
  tab.click("Later puzzle")
  expect not tab.is_visible("Solved")
  tab.click("Trio")
  expect tab.address() == "/?puzzle=trio-2"
}

test "a solved puzzle stays marked after starting over, and can be solved again" {
  tab = open_tab("/")
  solve_the_trio(tab)
  tab.click("Start over")
  tab.reload()
  expect numbers(tab) == "............" and tab.is_visible("Solved")
  solve_the_trio(tab)
  expect status(tab).starts_with("Bravo!") and tab.is_disabled("Hint")
  tapped = heard().size
  wait(5s)
  expect heard()[tapped..] == [
    :bounce(9, :red), :bounce(6, :red), :bounce(7, :blue), :bounce(2, :gold), :bounce(3, :red),
    :bounce(4, :blue), :bounce(0, :red), :bounce(5, :gold), :bounce(1, :blue), :bounce(8, :gold),
  ]
}

test "a drag can earn the mark, and another can't take it away" {
  tab = open_tab("/")
  tap_notes(tab, "E5@1 B4@3 F4@5 C4@7 C5@3 G4@6 D4@9")
  drag_notes(tab, "E4@5 A4@7")
  drag_notes(tab, "E5@1 A4@5")
  expect numbers(tab) == "1.23..12.313" and tab.is_visible("Solved")
}

test "a tab that missed the news of a solved puzzle doesn't take its mark away" {
  tab = open_tab("/")
  solved = `{"attempts":{"trio-1":{"marks":[],"is_solved":true}},"latest":"trio-1"}`
  tab.store(:local, "progress", solved, is_heard: false)
  tap_notes(tab, "E5@1")
  tab.reload()
  expect numbers(tab) == "1..........." and tab.is_visible("Solved")
}

// The numbers are Trio No. 1's answer, whichever color each ball has.
fn is_the_answer(shown: Str) -> Bool {
  (a, b, c) = (shown[0..1], shown[2..3], shown[3..4])
  Set.of([a, b, c, "."]).size == 4 and shown == "{a}{a}{b}{c}{a}..{b}{a}{c}{b}{c}"
}

// Play begins a note short of the answer, so that it's often found and often spoiled. The hints
// throw the balls, since a drag would need Chromium.
test "in any tab, a puzzle is marked just when its coloring has been the answer" {
  set_time_limit(120s)
  var rng = random.new(each(1..=20))
  tabs = [open_tab("/"), open_tab("/")]
  tap_notes(tabs[0], "E5@1 B4@3 F4@5 C4@7 C5@3 G4@6 D4@9 E4@5 A4@7")
  var has_been_the_answer = false
  for _ in 0..16 {
    tab = tabs[rng.below(2)]
    match rng.below(10) {
      0 => tab.reload()
      1 => if tab.is_enabled("Start over") { tab.click("Start over") }
      2 | 3 => tab.press("ctrl+z")
      4 => tab.press("ctrl+shift+z")
      5 => tab.press("{1 + rng.below(3)}")
      6 | 7 => for _ in 0..3 { tab.press("h") }
      else => tap_notes(tab, "D5@9")
    }

    is_answer = is_the_answer(numbers(tab))
    has_been_the_answer = has_been_the_answer or is_answer
    for each_tab in tabs {
      expect each_tab.is_visible("Solved") == has_been_the_answer
      expect each_tab.attribute("Trio", "href")
        == "?puzzle=trio-{if has_been_the_answer { 2 } else { 1 }}"
      expect each_tab.is_visible("Next puzzle") == is_answer
    }
  }
}

test "work that's already saved opens, and what it records as solved stays solved" {
  tab = open_blank_tab()
  marks = `[{"spot":{"beat":0,"key":9},"color":"blue"}]`
  attempts = [
    `"trio-1":{"marks":` + marks + `,"is_solved":true}`,
    `"trio-2":{"marks":[],"is_solved":false}`,
    `"trio-3":{"marks":[],"is_solved":true}`,
  ]
  tab.store(:local, "progress", `{"attempts":{` + attempts.join(",") + `},"latest":"trio-1"}`)
  tab.visit("/")
  expect numbers(tab) == "2..........." and tab.is_visible("Solved")
  tab.click("Start over")
  tab.click("Trio")
  expect tab.address() == "/?puzzle=trio-2" and not tab.is_visible("Solved")
  tab.click("Later puzzle")
  expect tab.is_visible("Solved")
}

test "saved marks that don't fit the puzzle are dropped" {
  tab = open_tab("/")
  marks = [
    `{"spot":{"beat":0,"key":9},"color":"blue"}`,
    `{"spot":{"beat":2,"key":6},"color":"pink"}`,
    `{"spot":{"beat":-5,"key":700},"color":"blue"}`,
  ]
  tab.store(:local, "progress", `{"attempts":{"trio-1":{"marks":[` + marks.join(",") + `]}}}`)
  expect numbers(tab) == "2..........."
}

test "a save that can't be read is set aside, and play starts afresh" {
  tab = open_blank_tab()
  damaged = `{"attempts":{"trio-1":{"marks":[`
  tab.store(:local, "progress", damaged)
  tab.visit("/")
  expect numbers(tab) == "............"
  tap_notes(tab, "E5@1")
  tab.reload()
  expect numbers(tab) == "1..........." and tab.stored(:local, "progress.unread") == damaged
}

test "the game goes on when nothing can be saved" {
  tab = open_tab("/")
  tab.set_storage_full(true)
  solve_the_trio(tab)
  expect tab.is_visible("Next puzzle")
  tab.click("Start over")
  expect tab.is_visible("Solved")
}
