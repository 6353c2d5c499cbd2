// The "Extra smudge" switch. In Trio No. 1, which playing.tests draws, the new smudge hides C5@3
// and adds D5@3 and E5@3.
import test_tabs { BrowserTab, css, open_tab, wait }
import ./playing { Ear, heard, note, numbers, status, tap_notes }
import ./speaker { Speaker }

with test_tabs, Speaker = Ear {}

const switch = "Extra smudge"

// These spots are written as in "E5@1 B4@3".
fn are_smudged(tab: BrowserTab, spots: Str) -> Bool {
  spots.split(' ').all(word => {
    tab.count(css(".note.smudged[aria-label='{word.replace("@", " on beat ")}']")) == 1
  })
}

test "the switch is off at first, and adds one smudge that's drawn like the other" {
  tab = open_tab("/")
  expect not tab.is_checked(switch) and tab.count(css(".smudge")) == 1
  tab.click(switch)
  expect are_smudged(tab, "C5@3 D5@3 E5@3 F4@5 G4@5 A4@5") and tab.count(css(".smudged")) == 6
  expect tab.attribute(note("E5", 1), "aria-description") == "No ball"
  expect tab.attribute(note("B4", 3), "aria-description") == "No ball"
  [added, own] = tab.bounding_boxes(css(".smudge")) else panic("there are two smudges")
  middle = tab.bounding_box(note("D5", 3))
  expect (added.width - own.width).abs() < 1.0 and (added.height - own.height).abs() < 1.0
  expect (added.x + added.width / 2.0 - middle.x - middle.width / 2.0).abs() < 1.0
  expect (added.y + added.height / 2.0 - middle.y - middle.height / 2.0).abs() < 1.0
}

test "the switch lasts through a reload, and applies to every puzzle" {
  tab = open_tab("/?puzzle=trio-2")
  tab.click(switch)
  tab.reload()
  for spots in ["C4@4 D4@4 E4@4", "F4@5 G4@5 A4@5", "C5@1 D5@1 E5@1"] {
    expect tab.is_checked(switch) and are_smudged(tab, spots) and tab.count(css(".smudge")) == 2
    tab.click("Later puzzle")
  }

  tab.click(switch)
  tab.reload()
  expect not tab.is_checked(switch) and tab.count(css(".smudge")) == 1
}

test "hints alone solve a puzzle with its extra smudge" {
  set_time_limit(120s)
  tab = open_tab("/?puzzle=octet-1")
  tab.click(switch)
  expect tab.count(css(".smudge")) == 5 and are_smudged(tab, "G4@1 A4@1 B4@1")

  // There are three presses for each of eight balls, and one for each of seven rivals.
  for _ in 0..31 { tab.click(css(".hint")) }

  expect status(tab) == "Bravo! All 34 notes have found their ball."
}

test "the new smudge thuds, until its note is restored" {
  tab = open_tab("/")
  tab.click(switch)
  tab.click("Play all")
  wait(5s)
  expect heard()[..3] == [:piano(9), :piano(6), :thud]
  tap_notes(tab, "D5@3")
  tab.click("Play all")
  wait(5s)
  expect heard()[11..14] == [:piano(9), :piano(6), :bounce(8, :red)]
}

test "the switch works by keyboard, and the shortcuts work while it has the focus" {
  tab = open_tab("/")
  tab.focus("Later puzzle")
  tab.press("tab")
  expect tab.is_focused(switch) and tab.attribute(switch, "role") == "switch"
  tab.press("space")
  expect tab.is_checked(switch) and tab.is_focused(switch) and tab.count(css(".smudge")) == 2
  tab.press("h")
  expect status(tab).starts_with("Only one ball")
  tap_notes(tab, "E5@1")
  tab.press_in(switch, "ctrl+z")
  expect numbers(tab) == ".............."
}

test "the switch fits a small phone" {
  tab = open_tab("/?puzzle=octet-998")
  tab.resize(340, 700)
  tab.click(switch)
  expect tab.count(css(".smudge")) == 5 and not tab.overflows_horizontally(css("html"))
  expect tab.bounding_box(css(".extra-smudge")).height >= 24.0
}

test "How to play explains the switch" {
  tab = open_tab("/")
  tab.click("How to play")
  expect tab.has_text(css("dialog"), "Extra smudge hides one more note")
}
