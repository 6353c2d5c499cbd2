import test_tabs { BrowserTab, css, open_tab }
import ./level { Level }
import ./playing { Ear, drag_notes, entries, note, numbers, rings, status, summaries, tap_notes }
import ./speaker { Speaker }

with test_tabs, Speaker = Ear {}

const first_loop = css(":not(.circled) + .circled")
const second_loop = css(".circled + .circled")

fn surrounds(tab: BrowserTab, drawn: Str, target: Str) -> Bool {
  (a, b) = (tab.bounding_box(drawn), tab.bounding_box(target))
  [a.x - b.x, a.y - b.y, a.width - b.width, a.height - b.height].all(gap => gap.abs() < 1.0)
}

test "a hint circles a note, then tells its ball's stride, and then colors it" {
  tab = open_tab("/")
  tap_notes(tab, "E4@5")
  tab.click("Hint")
  expect status(tab) == "Only one ball can still play C5 on beat 3. Can you find it?"
  (ring, target) = (tab.bounding_box(css(".circled")), tab.bounding_box(note("C5", 3)))
  expect (ring.x - target.x).abs() < 1.0 and (ring.y - target.y).abs() < 1.0
  tab.click("Tell me more")
  expect status(tab) == "The ball that plays C5 on beat 3 goes 3 keys left every 3 beats."
  tab.click("Show me")
  expect numbers(tab) == "..21...2..2." and tab.count(css(".circled")) == 0
}

test "Show me takes the chosen color if that's unused, as a drag does" {
  tab = open_tab("/")
  tap_notes(tab, "E4@5")
  tab.click("Gold ball")
  for label in ["Hint", "Tell me more", "Show me"] { tab.click(label) }

  expect numbers(tab) == "..31...3..3."
}

test "a hint exposes a false alignment, and goes when that's undone" {
  tab = open_tab("/")
  tap_notes(tab, "E5@1 A4@5 D4@9")
  tab.press("h")
  expect status(tab)
    == "The red ball follows a false alignment. Keep it, and in the end no ball is left for B4 on beat 3."
  tab.click("Undo")
  expect tab.count(css(".circled")) == 0
}

test "a hint names a smudge's wrong spot, and circles just that spot" {
  tab = open_tab("/")
  tap_notes(tab, "G4@5")
  tab.click("Hint")
  expect status(tab) == "This smudge's note isn't G4 on beat 5."
  expect tab.count(css(".circled")) == 1 and surrounds(tab, first_loop, note("G4", 5))
}

test "a hint names two notes that shouldn't share a color, and circles both" {
  tab = open_tab("/")
  tap_notes(tab, "E5@1 C5@3")
  tab.click("Hint")
  expect status(tab) == "E5 on beat 1 and C5 on beat 3 belong to different balls."
  expect tab.count(css(".circled")) == 2 and surrounds(tab, first_loop, note("E5", 1))
  expect surrounds(tab, second_loop, note("C5", 3))
}

test "a hint names two notes that should share a color, and circles both" {
  tab = open_tab("/")
  tap_notes(tab, "E5@1")
  tab.click("Blue ball")
  tap_notes(tab, "B4@3")
  tab.click("Hint")
  expect status(tab) == "E5 on beat 1 and B4 on beat 3 belong to the same ball."
  expect tab.count(css(".circled")) == 2 and surrounds(tab, first_loop, note("E5", 1))
  expect surrounds(tab, second_loop, note("B4", 3))
}

test "the hints finish right work in the colors that it has" {
  tab = open_tab("/")
  tap_notes(tab, "D5@9 A4@7")
  tab.click("Gold ball")
  tap_notes(tab, "F4@5")
  for _ in 0..9 { tab.press("h") }

  expect numbers(tab) == "33213..23121" and tab.is_visible("Solved")
  tab.press("h")
  expect status(tab).starts_with("Bravo!")
}

test "the hints alone lead through a puzzle of any level" {
  level = each(Level.all)
  tab = open_tab("/?puzzle={level.name}-2")
  for _ in 0..level.balls {
    for label in ["Hint", "Tell me more", "Show me"] { tab.click(label) }
  }

  expect tab.is_visible("Solved") and tab.is_disabled("Hint")
}

test "a hint doesn't follow the player to a smaller puzzle" {
  tab = open_tab("/?puzzle=octet-{each(1..4)}")
  tab.click("Hint")
  tab.click("Trio")
  expect status(tab).starts_with("3 balls played") and tab.count(css(".note")) == 12
  expect tab.count(css(".circled")) == 0
}

test "a hint draws a true ball that's crossed out, which doesn't keep the puzzle from being solved" {
  tab = open_tab("/")
  drag_notes(tab, "E5@1 B4@3")
  tab.click("Cross out the red ball")
  tap_notes(tab, "G4@5")
  tab.click("Hint")
  expect status(tab) == "This smudge's note isn't G4 on beat 5."
  tap_notes(tab, "G4@5")
  for _ in 0..2 { tab.click("Hint") }

  expect status(tab) == "From E5 on beat 1, 3 keys left every 2 beats: that ball was really thrown."
  expect rings(tab) == "E5@1 B4@3 F4@5 C4@7" and tab.count(css(".color-hint .path")) == 1
  tap_notes(tab, "E5@1 B4@3")
  expect summaries(tab)[0] == "Crossed out" and rings(tab) == ""
  tap_notes(tab, "F4@5 C4@7 C5@3 G4@6 D4@9 E4@5 A4@7 D5@9")
  expect status(tab).starts_with("Bravo!") and tab.is_visible("Solved")
  tab.press("h")
  expect status(tab).starts_with("Bravo!") and entries(tab).size == 1
}

test "a true ball's tail is another ball, and crossing it out is no mistake" {
  tab = open_tab("/")
  for notes in ["B4@3 F4@5", "E5@1 A4@5"] {
    drag_notes(tab, notes)
    tab.click("Cross out the red ball")
  }

  expect entries(tab) == [
    "From E5 on beat 1, 4 keys left every 4 beats",
    "From B4 on beat 3, 3 keys left every 2 beats",
  ]
  drag_notes(tab, "E5@1 B4@3")
  expect numbers(tab) == "11..1...1..."
  tab.click("Hint")
  expect status(tab) == "Only one ball can still play C5 on beat 3. Can you find it?"
}
