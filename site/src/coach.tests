import test_tabs { css, open_tab }
import ./level { Level }
import ./playing { Ear, note, numbers, status, tap_notes }
import ./speaker { Speaker }

with test_tabs, Speaker = Ear {}

test "a hint circles a note, then tells its ball's stride, and then colors it" {
  tab = open_tab("/")
  tap_notes(tab, "E4@5")
  tab.click("Hint")
  expect status(tab) == "Only one ball can still play C5 on beat 3. Can you find it?"
  (ring, target) = (tab.bounding_box(css(".circled")), tab.bounding_box(note("C5", 3)))
  expect (ring.x - target.x).abs() < 1.0 and (ring.y - target.y).abs() < 1.0
  tab.click("Tell me more")
  expect status(tab) == "The ball that plays C5 on beat 3 goes 3 keys left every 3 beats."
  tab.click("Show me")
  expect numbers(tab) == "..21...2..2." and tab.count(css(".circled")) == 0
}

test "a hint exposes a false alignment, and goes when that's undone" {
  tab = open_tab("/")
  tap_notes(tab, "E5@1 A4@5 D4@9")
  tab.press("h")
  expect status(tab)
    == "The red ball follows a false alignment. Keep it, and in the end no ball is left for B4 on beat 3."
  tab.click("Undo")
  expect tab.count(css(".circled")) == 0
}

test "the hints alone lead through a puzzle of any level" {
  level = each(Level.all)
  tab = open_tab("/?puzzle={level.name}-2")
  for _ in 0..level.balls {
    for label in ["Hint", "Tell me more", "Show me"] { tab.click(label) }
  }

  expect tab.is_visible("Solved") and tab.is_disabled("Hint")
}

test "a hint doesn't follow the player to a smaller puzzle" {
  tab = open_tab("/?puzzle=octet-{each(1..4)}")
  tab.click("Hint")
  tab.click("Trio")
  expect status(tab).starts_with("3 balls played") and tab.count(css(".note")) == 12
  expect tab.count(css(".circled")) == 0
}
