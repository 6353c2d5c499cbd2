// The "Extra smudge" switch. In Trio No. 1, which playing.tests draws, the new smudge hides C5@3
// and adds D5@3 and E5@3.
import random
import test_tabs { BrowserTab, css, open_tab, wait }
import ./ear { Ear, heard }
import ./playing {
  cross_out_by_taps, drag_notes, entries, in_hand, note, numbers, shown_work, status, summaries,
  tap_notes,
}
import ./speaker { Speaker }

with test_tabs, Speaker = Ear {}

const switch = "Extra smudge"

fn are_smudged(tab: BrowserTab, names: Str) -> Bool {
  names.split(' ').all(name => tab.count(css(".note.smudged[aria-label='{note(name)}']")) == 1)
}

test "the switch is off at first, and adds one smudge that's drawn like the other" {
  tab = open_tab("/")
  expect not tab.is_checked(switch) and tab.count(css(".smudge")) == 1
  tab.click(switch)
  expect are_smudged(tab, "C5@3 D5@3 E5@3 F4@5 G4@5 A4@5") and tab.count(css(".smudged")) == 6
  expect tab.attribute(note("E5@1"), "aria-description") == "No ball"
  expect tab.attribute(note("B4@3"), "aria-description") == "No ball"
  [added, own] = tab.bounding_boxes(css(".smudge")) else panic("there are two smudges")
  middle = tab.bounding_box(note("D5@3"))
  expect (added.width - own.width).abs() < 1.0 and (added.height - own.height).abs() < 1.0
  expect (added.x + added.width / 2.0 - middle.x - middle.width / 2.0).abs() < 1.0
  expect (added.y + added.height / 2.0 - middle.y - middle.height / 2.0).abs() < 1.0
}

test "the switch lasts through a reload, and applies to every puzzle" {
  tab = open_tab("/?puzzle=trio-2")
  tab.click(switch)
  tab.reload()
  for spots in ["C4@4 D4@4 E4@4", "F4@5 G4@5 A4@5", "C5@1 D5@1 E5@1"] {
    expect tab.is_checked(switch) and are_smudged(tab, spots) and tab.count(css(".smudge")) == 2
    tab.click("Later puzzle")
  }

  tab.click(switch)
  tab.reload()
  expect not tab.is_checked(switch) and tab.count(css(".smudge")) == 1
}

test "hints alone solve a puzzle with its extra smudge" {
  set_time_limit(120s)
  tab = open_tab("/?puzzle=octet-1")
  tab.click(switch)
  expect tab.count(css(".smudge")) == 5 and are_smudged(tab, "G4@1 A4@1 B4@1")

  // There are three presses for each of eight balls, and one for each of seven rivals.
  for _ in 0..31 { tab.click(css(".hint")) }

  expect status(tab) == "Bravo! All 34 notes have found their ball."
}

test "the new smudge thuds, until its note is restored" {
  tab = open_tab("/")
  tab.click(switch)
  tab.click("Play all")
  wait(5s)
  expect heard()[..3] == [:piano(9), :piano(6), :thud]
  tap_notes(tab, "D5@3")
  tab.click("Play all")
  wait(5s)
  expect heard()[11..14] == [:piano(9), :piano(6), :bounce(8, :red)]
}

test "the switch works by keyboard, and the shortcuts work while it has the focus" {
  tab = open_tab("/")
  tab.focus("Later puzzle")
  tab.press("tab")
  expect tab.is_focused(switch) and tab.attribute(switch, "role") == "switch"
  tab.press("space")
  expect tab.is_checked(switch) and tab.is_focused(switch) and tab.count(css(".smudge")) == 2
  tab.press("h")
  expect status(tab).starts_with("Only one ball")
  tap_notes(tab, "E5@1")
  tab.press_in(switch, "ctrl+z")
  expect numbers(tab) == ".............."
}

test "the switch fits a small phone" {
  tab = open_tab("/?puzzle=octet-998")
  tab.resize(340, 700)
  tab.click(switch)
  expect tab.count(css(".smudge")) == 5 and not tab.overflows_horizontally(css("html"))
  expect tab.bounding_box(css(".extra-smudge")).height >= 24.0
}

test "How to play explains the switch" {
  tab = open_tab("/")
  tab.click("How to play")
  expect tab.has_text(css("dialog"), "Extra smudge hides one more note")
}

test "switching ends a hint, and the next is about the puzzle as it now is" {
  tab = open_tab("/")
  tab.click(switch)
  tab.click("Hint")
  expect status(tab) == "Only one ball can still play E4 on beat 5. Can you find it?"
  tab.click(switch)
  expect status(tab).starts_with("3 balls played") and tab.count(css(".circled")) == 0
  expect tab.attribute(note("C5@3"), "aria-description") == "No ball"
  tab.click("Hint")
  expect status(tab) == "Only one ball can still play C5 on beat 3. Can you find it?"
}

test "switching in any tab ends a hint and starts Undo afresh, even if the puzzle stays as it is" {
  (puzzle, spot) = each(("trio-1", "E5@1"), ("quartet-289", "E4@1"))
  tabs = [open_tab("/?puzzle={puzzle}"), open_tab("/?puzzle={puzzle}")]
  tab = tabs[0]
  tap_notes(tab, "{spot} {spot}")
  for label in ["Undo", "Hint"] { tab.click(label) }

  expect tab.is_enabled("Undo") and tab.is_enabled("Redo") and tab.count(css(".circled")) == 1
  tabs[each(0, 1)].click(switch)
  expect tab.is_checked(switch) and tab.count(css(".smudge")) == 2
  expect tab.is_disabled("Undo") and tab.is_disabled("Redo") and tab.count(css(".circled")) == 0
  expect tab.is_visible("Hint") and summaries(tab)[0] == "One bounce so far"
}

test "a crossed-out ball that lands on an added spot is left out while the switch is off" {
  tab = open_tab("/")
  tab.click(switch)
  drag_notes(tab, "D5@3 G4@5")
  expect summaries(tab)[0] == "4 keys left every 2 beats"
  tab.click("Cross out the red ball")
  expect entries(tab) == ["From D5 on beat 3, 4 keys left every 2 beats"]
  tab.click(switch)
  expect entries(tab).is_empty() and tab.is_disabled("Undo")
  tab.click(switch)
  expect entries(tab) == ["From D5 on beat 3, 4 keys left every 2 beats"]
}

test "a color on an added spot is left out while the switch is off, and a move drops it" {
  tab = open_tab("/")
  tab.click(switch)
  tap_notes(tab, "E5@3")
  tab.click("Hint")
  expect status(tab) == "This smudge's note isn't E5 on beat 3."
  tab.click(switch)
  expect summaries(tab)[0] == "Still in the air"
  tap_notes(tab, "E5@1")
  tab.click(switch)
  expect summaries(tab)[0] == "One bounce so far" and numbers(tab) == "1............."
}

test "only a move in the same puzzle drops what's left out, and Undo doesn't bring it back" {
  tab = open_tab("/")
  tab.click(switch)
  cross_out_by_taps(tab, "D5@3 G4@5 C4@7")
  tap_notes(tab, "E5@3")
  for label in [switch, "Hint", "Blue ball", "Quartet", note("D4@1"), "Trio"] { tab.click(label) }

  tab.reload()
  tab.click(switch)
  expect numbers(tab) == "....1........." and entries(tab).size == 1
  for label in [switch, note("E5@1"), "Undo", switch] { tab.click(label) }

  expect numbers(tab) == ".............." and entries(tab).is_empty()
}

test "a colored note stays colored under the new smudge, and a solved puzzle stays solved" {
  tab = open_tab("/")
  drag_notes(tab, "C5@3 G4@6")
  tab.click(switch)
  expect summaries(tab)[0] == "3 keys left every 3 beats"
  for notes in ["E5@1 B4@3", "E4@5 A4@7"] { drag_notes(tab, notes) }

  expect status(tab) == "Bravo! All 10 notes have found their ball." and tab.is_visible("Solved")
  tab.click(switch)
  expect status(tab) == "Bravo! All 10 notes have found their ball." and tab.is_visible("Solved")
}

test "after any moves in two tabs, switching there and back changes nothing that's shown or saved" {
  set_time_limit(120s)
  var rng = random.new(each(1..=10))
  tabs = [open_tab("/"), open_tab("/")]
  runs = ["D5@3 G4@5 C4@7", "C5@3 G4@6 D4@9", "E5@1 A4@5 D4@9", "E5@3", "C5@3", "B4@3 F4@5 C4@7"]
  for _ in 0..8 {
    tab = tabs[rng.below(2)]
    if rng.below(3) == 0 { tab.click(switch) }
    for name in runs[rng.below(runs.size)].split(' ') {
      if tab.is_visible(note(name)) { tap_notes(tab, name) }
    }

    if tab.is_visible("Cross out the red ball") { tab.click("Cross out the red ball") }
    shown = (shown_work(tab), in_hand(tab), status(tab))
    saved = tab.stored(:local, "progress")
    for _ in 0..2 {
      tabs[rng.below(2)].click(switch)
      expect tab.stored(:local, "progress") == saved and numbers(tabs[0]) == numbers(tabs[1])
    }

    expect (shown_work(tab), in_hand(tab), status(tab)) == shown
  }
}

test "the advice doesn't offer another bounce that went with the extra smudge" {
  tab = open_tab("/?puzzle=trio-12")
  tab.click(switch)
  tap_notes(tab, "E4@3 F4@5 G4@7 A4@9")
  expect status(tab).starts_with("The red ball is steady, but could have more bounces.")
  tab.click(switch)
  expect status(tab).ends_with("notes have no ball yet.")
  tab.click(switch)
  expect status(tab).starts_with("The red ball is steady, but could have more bounces.")
}
