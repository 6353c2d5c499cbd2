import test_tabs { css, open_tab }
import ./ear { Ear }
import ./playing { drag_notes, note, numbers, status, summaries, tap_notes }

with test_tabs

test "the first game in README.md goes as it's told" {
  tab = open_tab("/?puzzle=trio-1")
  drag_notes(tab, "E5@1 B4@3")
  expect numbers(tab) == "11..1...1..." and summaries(tab)[0] == "3 keys left every 2 beats"
  tap_notes(tab, "C5@3 G4@6 D4@9")
  expect numbers(tab) == "112.1..21.2."
  tab.click("Hint")
  expect status(tab) == "Only one ball can still play E4 on beat 5. Can you find it?"
  drag_notes(tab, "E4@5 A4@7")
  expect numbers(tab) == "11231..21323" and tab.is_visible("Stop")
  expect status(tab) == "Bravo! All 10 notes have found their ball."
}

test "the links lead to other puzzles, and Back returns" {
  tab = open_tab("/")
  expect tab.texts(css("h2")) == ["Trio No. 1"] and not tab.is_visible("Earlier puzzle")
  tab.click("Sextet")
  tab.click("Later puzzle")
  expect tab.address() == "/?puzzle=sextet-2" and tab.is_visible("Earlier puzzle")
  expect tab.count(css(".smudge")) == 3
  tab.back()
  expect tab.texts(css("h2")) == ["Sextet No. 1"]
}

test "a level's last puzzle leads to no later one, even when it's solved" with Speaker = Ear {} {
  tab = open_tab("/?puzzle=trio-999")
  expect tab.is_visible("Earlier puzzle") and not tab.is_visible("Later puzzle")
  for _ in 0..3 {
    for label in ["Hint", "Tell me more", "Show me"] { tab.click(label) }
  }

  expect status(tab) == "Bravo! All 10 notes have found their ball."
  expect tab.is_visible("Solved") and not tab.is_visible("Next puzzle")
}

test "an address that names no puzzle opens the first" {
  expect open_tab("/?puzzle=octet-0").texts(css("h2")) == ["Trio No. 1"]
}

test "each note is drawn on its key and beat, and the smudge over its spots" {
  tab = open_tab("/")
  expect tab.count(css(".note")) == 12 and tab.count(css(".note.smudged")) == 3
  grid = tab.bounding_box(css(".grid"))
  dot = tab.bounding_box(note("A4@7"))
  expect (dot.x - grid.x - grid.width * 5.0 / 10.0).abs() < 1.0
  expect (dot.y - grid.y - grid.height * 6.0 / 9.0).abs() < 1.0
  smudge = tab.bounding_box(css(".smudge"))
  middle = tab.bounding_box(note("G4@5"))
  expect (smudge.x + smudge.width / 2.0 - middle.x - middle.width / 2.0).abs() < 1.0
  expect (smudge.y + smudge.height / 2.0 - middle.y - middle.height / 2.0).abs() < 1.0
}

test "the largest puzzle fits a small phone" {
  tab = open_tab("/?puzzle=octet-1")
  tab.resize(340, 700)
  expect not tab.overflows_horizontally(css("html"))
}

test "the help opens and closes" {
  tab = open_tab("/")
  tab.click("How to play")
  expect tab.is_visible("Play all, or stop")
  if each(true, false) { tab.press("escape") } else { tab.click("Close") }
  expect not tab.is_visible("Play all, or stop")
}

test "nothing that a player does at random makes the page panic" with Speaker = Ear {} {
  set_time_limit(120s)
  open_tab("/?puzzle={each("trio-1", "sextet-3")}").run_random_steps(120)
}
