import test_tabs { BrowserTab, css, open_tab }
import ./ear { Ear }
import ./level { Level }
import ./playing {
  drag_notes, entries, in_hand, note, numbers, rings, status, summaries, tap_notes,
}
import ./speaker { Speaker }

with test_tabs, Speaker = Ear {}

const first_loop = css(":not(.circled) + .circled")
const second_loop = css(".circled + .circled")

fn surrounds(tab: BrowserTab, drawn: Str, target: Str) -> Bool {
  (a, b) = (tab.bounding_box(drawn), tab.bounding_box(target))
  [a.x - b.x, a.y - b.y, a.width - b.width, a.height - b.height].all(gap => gap.abs() < 1.0)
}

test "a hint circles a note, then tells its ball's stride, and then colors it" {
  tab = open_tab("/")
  tap_notes(tab, "E4@5")
  tab.click("Hint")
  expect status(tab) == "Only one ball can still play C5 on beat 3. Can you find it?"
  (ring, target) = (tab.bounding_box(css(".circled")), tab.bounding_box(note("C5@3")))
  expect (ring.x - target.x).abs() < 1.0 and (ring.y - target.y).abs() < 1.0
  tab.click("Tell me more")
  expect status(tab) == "The ball that plays C5 on beat 3 goes 3 keys left every 3 beats."
  tab.click("Show me")
  expect numbers(tab) == "..21...2..2." and tab.count(css(".circled")) == 0
}

test "Show me takes the chosen color if that's unused, as a drag does" {
  tab = open_tab("/")
  tap_notes(tab, "E4@5")
  tab.click("Gold ball")
  for label in ["Hint", "Tell me more", "Show me"] { tab.click(label) }

  expect numbers(tab) == "..31...3..3."
}

test "a hint exposes a false alignment, and goes when that's undone" {
  tab = open_tab("/")
  if each(true, false) { tap_notes(tab, "E5@1 A4@5 D4@9") } else { drag_notes(tab, "E5@1 A4@5") }
  tab.press("h")
  expect status(tab)
    == "The red ball follows a false alignment. Keep it, and in the end no ball is left for B4 on beat 3."
  tab.click("Undo")
  expect tab.count(css(".circled")) == 0
}

test "a hint passes over a false alignment that strands no note, for one that does" {
  tab = open_tab("/?puzzle=trio-5")
  for notes in ["F4@1 A4@5", "E4@2 D4@3", "C5@5 B4@7"] { drag_notes(tab, notes) }

  tab.click("Hint")
  expect status(tab)
    == "The gold ball follows a false alignment. Keep it, and in the end no ball is left for E5 on beat 1."
  expect tab.count(css(".circled")) == 1 and surrounds(tab, first_loop, note("E5@1"))
}

test "a false alignment gets no circle until it strands a note, as a finished ball can make it" {
  tab = open_tab("/?puzzle=trio-5")
  drag_notes(tab, "F4@1 A4@5")
  tab.click("Hint")
  expect status(tab)
    == "The red ball follows a false alignment, but it takes more than one step to see why."
  expect tab.count(css(".circled")) == 0
  drag_notes(tab, "E5@1 C5@5")
  tab.click("Hint")
  expect status(tab)
    == "The red ball follows a false alignment. Keep it, and in the end no ball is left for B4 on beat 7."
  expect tab.count(css(".circled")) == 1 and surrounds(tab, first_loop, note("B4@7"))
}

test "a hint names a smudge's wrong spot, and circles just that spot" {
  tab = open_tab("/")
  tap_notes(tab, "G4@5")
  tab.click("Hint")
  expect status(tab) == "This smudge's note isn't G4 on beat 5."
  expect tab.count(css(".circled")) == 1 and surrounds(tab, first_loop, note("G4@5"))
}

test "a hint names two notes that shouldn't share a color, and circles both" {
  tab = open_tab("/")
  tap_notes(tab, "E5@1 C5@3")
  tab.click("Hint")
  expect status(tab) == "E5 on beat 1 and C5 on beat 3 belong to different balls."
  expect tab.count(css(".circled")) == 2 and surrounds(tab, first_loop, note("E5@1"))
  expect surrounds(tab, second_loop, note("C5@3"))
}

test "a hint names two notes that should share a color, and circles both" {
  tab = open_tab("/")
  tap_notes(tab, "E5@1")
  tab.click("Blue ball")
  tap_notes(tab, "B4@3")
  tab.click("Hint")
  expect status(tab) == "E5 on beat 1 and B4 on beat 3 belong to the same ball."
  expect tab.count(css(".circled")) == 2 and surrounds(tab, first_loop, note("E5@1"))
  expect surrounds(tab, second_loop, note("B4@3"))
}

test "the hints finish right work in the colors that it has" {
  tab = open_tab("/")
  tap_notes(tab, "D5@9 A4@7")
  tab.click("Gold ball")
  tap_notes(tab, "F4@5")
  for _ in 0..9 { tab.press("h") }

  expect numbers(tab) == "33213..23121" and tab.is_visible("Solved")
  tab.press("h")
  expect status(tab).starts_with("Bravo!")
}

test "the hints alone lead through a puzzle of any level" {
  level = each(Level.all)
  tab = open_tab("/?puzzle={level.name}-2")
  for _ in 0..level.balls {
    tab.click("Hint")
    players = status(tab).cut(' ').0.to_int() else 1
    for _ in 0..players { tab.click("Tell me more") }

    tab.click("Show me")
  }

  expect tab.is_visible("Solved") and tab.is_disabled("Hint")
}

test "a hint doesn't follow the player to a smaller puzzle" {
  tab = open_tab("/?puzzle=octet-{each(1..4)}")
  tab.click("Hint")
  tab.click("Trio")
  expect status(tab).starts_with("3 balls played") and tab.count(css(".note")) == 12
  expect tab.count(css(".circled")) == 0
}

test "a hint draws a true ball that's crossed out, which doesn't keep the puzzle from being solved" {
  tab = open_tab("/")
  drag_notes(tab, "E5@1 B4@3")
  tab.click("Cross out the red ball")
  tap_notes(tab, "G4@5")
  tab.click("Hint")
  expect status(tab) == "This smudge's note isn't G4 on beat 5."
  tap_notes(tab, "G4@5")
  for _ in 0..2 { tab.click("Hint") }

  expect status(tab) == "From E5 on beat 1, 3 keys left every 2 beats: that ball was really thrown."
  expect rings(tab) == "E5@1 B4@3 F4@5 C4@7" and tab.count(css(".color-hint .path")) == 1
  tap_notes(tab, "E5@1 B4@3")
  expect summaries(tab)[0] == "Crossed out" and rings(tab) == ""
  tap_notes(tab, "F4@5 C4@7 C5@3 G4@6 D4@9 E4@5 A4@7 D5@9")
  expect status(tab).starts_with("Bravo!") and tab.is_visible("Solved")
  tab.press("h")
  expect status(tab).starts_with("Bravo!") and entries(tab).size == 1
}

test "a true ball's tail is another ball, and crossing it out is no mistake" {
  tab = open_tab("/")
  for notes in ["B4@3 F4@5", "E5@1 A4@5"] {
    drag_notes(tab, notes)
    tab.click("Cross out the red ball")
  }

  expect entries(tab) == [
    "From E5 on beat 1, 4 keys left every 4 beats",
    "From B4 on beat 3, 3 keys left every 2 beats",
  ]
  drag_notes(tab, "E5@1 B4@3")
  expect numbers(tab) == "11..1...1..."
  tab.click("Hint")
  expect status(tab) == "Only one ball can still play C5 on beat 3. Can you find it?"
}

test "a hint shows each rival and the note that it strands, and then the gait" {
  tab = open_tab("/?puzzle=octet-60")
  tab.click("Hint")
  expect status(tab)
    == "3 balls could play C6 on beat 1, but all except one would leave another note with no ball."
  expect rings(tab, level: :octet) == "" and not tab.is_visible("Cross it out")
  tab.click("Tell me more")
  expect status(tab)
    == "From C6 on beat 1, 6 keys left every 4 beats: that would leave A4 on beat 7 with no ball."
  expect rings(tab, level: :octet) == "C6@1 D5@5 E4@9" and surrounds(tab, first_loop, note("A4@7"))
  tab.click("Tell me more")
  expect status(tab)
    == "From C6 on beat 1, 7 keys left every 6 beats: that would leave G4 on beat 7 with no ball."
  expect rings(tab, level: :octet) == "C6@1 C5@7 C4@13" and surrounds(tab, first_loop, note("G4@7"))
  expect tab.count(css(".circled")) == 1 and tab.is_visible("Cross it out")
  tab.click("Tell me more")
  expect status(tab) == "The ball that plays C6 on beat 1 goes 3 keys left every 2 beats."
  expect rings(tab, level: :octet) == "" and surrounds(tab, first_loop, note("C6@1"))
  expect not tab.is_visible("Cross it out")
  tab.click("Show me")
  expect summaries(tab)[0] == "3 keys left every 2 beats" and entries(tab).is_empty()
}

test "a rival can be crossed out, which ends the hint, and the next hint leaves it out" {
  tab = open_tab("/?puzzle=quartet-1")
  for label in ["Hint", "Tell me more"] { tab.click(label) }

  expect status(tab)
    == "From D4 on beat 1, 4 keys right every 2 beats: that would leave F4 on beat 2 with no ball."
  expect rings(tab, level: :quartet) == "D4@1 A4@3 E5@5"
    and tab.count(css(".color-hint .path")) == 1
  expect surrounds(tab, first_loop, note("F4@2"))
  tab.click("Cross it out")
  expect entries(tab) == ["From D4 on beat 1, 4 keys right every 2 beats"]
  expect tab.count(css(".circled")) == 0 and rings(tab, level: :quartet) == ""
  tab.click("Hint")
  expect status(tab) == "Only one ball can still play D4 on beat 1. Can you find it?"
}

test "Cross it out takes the rival that's shown, by keys too, and changes no color" {
  tab = open_tab("/?puzzle=octet-60")
  tab.click("Teal ball")
  tap_notes(tab, "C6@1")
  before = numbers(tab)
  for _ in 0..3 { tab.press_in(css(".hint"), "enter") }

  tab.press("shift+tab")
  expect tab.is_focused("Cross it out")
  tab.press("enter")
  expect entries(tab) == ["From C6 on beat 1, 7 keys left every 6 beats"] and tab.is_focused("Hint")
  expect numbers(tab) == before and in_hand(tab) == "Teal ball"
  tab.press("enter")
  expect status(tab).starts_with("2 balls could play C6 on beat 1")
  tab.click("Undo")
  expect entries(tab).is_empty() and numbers(tab) == before and tab.is_visible("Hint")
}

test "another tab's change to the list ends a hint" {
  (first, second) = (open_tab("/?puzzle=quartet-1"), open_tab("/?puzzle=quartet-1"))
  for tab in [first, second] {
    for label in ["Hint", "Tell me more"] { tab.click(label) }
  }

  second.click("Cross it out")
  expect not first.is_visible("Cross it out") and first.is_visible("Hint")
}

test "Cross it out is never beside the words about a refused drag" {
  tab = open_tab("/?puzzle=quartet-1")
  for label in ["Hint", "Tell me more"] { tab.click(label) }

  drag_notes(tab, "A4@3 E5@5")
  expect status(tab).starts_with("That ball would leave") and not tab.is_visible("Cross it out")
  tab.press("escape")
  expect status(tab).starts_with("From D4 on beat 1") and tab.is_visible("Cross it out")
}

// This puzzle's first rival strands a smudge, which makes for the longest of a hint's words.
test "the controls stay where they are while a rival is shown" {
  set_time_limit(120s)
  tab = open_tab("/?puzzle=octet-124")
  tab.resize(each(340, 390, 1280), 900)
  tab.click("Hint")
  height = tab.bounding_box(css(".prompter")).height
  tab.click("Tell me more")
  expect status(tab).contains("the smudge that starts at")
  expect tab.bounding_box(css(".prompter")).height == height
}

test "crossing out every rival that's shown still leads through a puzzle" {
  set_time_limit(120s)
  tab = open_tab("/?puzzle={each("quartet-1", "octet-60", "octet-124")}")
  var crossed_out = 0
  for _ in 0..60 {
    if tab.is_visible("Cross it out") {
      said = status(tab)
      rival = said.cut(':').0
      expect not entries(tab).has(rival)
      tab.click("Cross it out")
      expect entries(tab).has(rival)
      crossed_out += 1
    }

    tab.press("h")
  }

  expect tab.is_visible("Solved") and crossed_out > 0 and entries(tab).size == crossed_out
}
