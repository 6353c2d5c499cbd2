import test_tabs { BrowserTab, css, open_blank_tab, open_tab }
import ./ear { Ear, heard }
import ./playing { drag_notes, in_hand, note, numbers, rings, status, summaries, tap_notes }
import ./speaker { Speaker }

with test_tabs

// Begins a drag with the mouse, and doesn't let go.
fn aim_at(tab: BrowserTab, ends: Str) {
  (from, some(to)) = ends.cut(' ') else panic("a drag has two ends")
  tab.hover(note(from))
  tab.pointer_down()
  tab.point_at(note(to), 25, 20)
}

test "a drag in either direction colors a whole ball, as one move" {
  tab = open_tab("/")
  aim_at(tab, "E5@1 B4@3")
  expect status(tab) == "3 keys left every 2 beats. That fits, so let go to throw it."
  expect tab.count(css(".ring")) == 4 and numbers(tab) == "............"
  tab.pointer_up()
  drag_notes(tab, "A4@7 E4@5")
  expect numbers(tab) == "11.21...12.2"
  tab.click("Undo")
  expect numbers(tab) == "11..1...1..."
}

test "a throw that misses colors nothing, and says why until the next move" {
  tab = open_tab("/")
  drag_notes(tab, "E5@1 C5@3")
  expect status(tab) == "That ball would land on F4 on beat 7, where there's no note."
  expect numbers(tab) == "............" and tab.count(css(".miss")) == 1
  tap_notes(tab, "E5@1")
  expect numbers(tab) == "1..........." and tab.count(css(".miss")) == 0
}

test "a drag means a ball's first two notes, so its last two are refused" {
  tab = open_tab("/")
  drag_notes(tab, "A4@7 D5@9")
  expect status(tab) == "That ball would leave the grid after two bounces, and it needs three."
  expect numbers(tab) == "............"
}

test "a throw along one beat draws no line, and says why until another ball is chosen" {
  tab = open_tab("/")
  drag_notes(tab, "B4@3 C5@3")
  expect status(tab) == "A ball can't land twice on one beat." and tab.count(css(".path")) == 0
  tab.click("Blue ball")
  expect status(tab).starts_with("3 balls played")
}

test "over clean paper, a drag is a line to the pointer in the chosen color, with no rings" {
  tab = open_tab("/")
  tab.click("Gold ball")
  tab.hover(note("E5@1"))
  tab.pointer_down()

  // This is the middle of C4@1.
  grid = tab.bounding_box(css(".grid"))
  tab.point_at(css(".grid"), grid.width / 20.0, grid.height / 18.0)
  line = css(".color-gold .path")
  for (end, percent) in [("x1", 95.0), ("y1", 5.56), ("x2", 5.0), ("y2", 5.56)] {
    drawn = tab.attribute(line, end)?.strip_suffix("%")?.to_float() else panic("it's a percentage")
    expect (drawn - percent).abs() < 0.25
  }

  expect tab.count(css(".path")) == 1 and rings(tab) == ""
  tab.pointer_up()
  expect tab.count(css(".path")) == 0 and numbers(tab) == "............"
}

test "a touch that's interrupted throws nothing, and leaves nothing drawn" {
  tab = open_tab("/")
  tab.finger_down(note("E5@1"), 25, 20)
  tab.finger_move(note("B4@3"), 25, 20)
  expect status(tab) == "3 keys left every 2 beats. That fits, so let go to throw it."
  expect tab.count(css(".path")) == 1 and rings(tab) == "E5@1 B4@3 F4@5 C4@7"
  tab.cancel_touch()
  expect tab.count(css(".path")) == 0 and rings(tab) == "" and numbers(tab) == "............"
  expect tab.is_disabled("Undo") and status(tab).starts_with("3 balls played")
}

test "a drag is called off by Escape, by clean paper, or by coming back" {
  tab = open_tab("/")
  aim_at(tab, "E5@1 B4@3")
  match each("escape", "paper", "back") {
    "escape" => tab.press("escape")
    "paper" => tab.point_at(css(".grid"), 5, 5)
    else => tab.point_at(note("E5@1"), 25, 20)
  }

  tab.pointer_up()
  expect numbers(tab) == "............" and tab.count(css(".path")) == 0
  tab.press_in(note("E5@1"), "enter")
  expect numbers(tab) == "1..........."
}

test "Escape calls off a press that hasn't moved" with Speaker = Ear {} {
  tab = open_tab("/")
  for let_go_at in [note("E5@1"), note("B4@3")] {
    tab.point_at(note("E5@1"), 25, 20)
    tab.pointer_down()
    tab.press("escape")
    tab.point_at(let_go_at, 25, 20)
    tab.pointer_up()
    expect numbers(tab) == "............" and heard().is_empty() and tab.is_disabled("Undo")
  }

  tap_notes(tab, "E5@1")
  expect numbers(tab) == "1..........." and heard() == [:bounce(9, :red)]
}

fn press_first_note(tab: BrowserTab, by_finger: Bool) {
  if by_finger { return tab.finger_down(note("E5@1"), 25, 20) }
  tab.point_at(note("E5@1"), 25, 20)
  tab.pointer_down()
}

// A key that changes the hint or the ball in hand ends a throw, but only Escape calls off a tap.
test "a press is a tap only if it stays on its note and isn't called off" with Speaker = Ear {} {
  set_time_limit(120s)
  (by_finger, key) = (each(false, true), each("escape", "h", "2"))
  steps = each("key", "slip key slip", "key away", "away key", "key away back", "away key back")
  tab = open_tab("/")
  press_first_note(tab, by_finger)
  for step in steps.split(' ') {
    if step == "key" {
      tab.press(key)
      continue
    }

    (to, x) = (
      if step == "away" { note("B4@3") } else { note("E5@1") },
      if step == "slip" { 28.0 } else { 25.0 },
    )
    if by_finger { tab.finger_move(to, x, 20) } else { tab.point_at(to, x, 20) }
  }

  if by_finger { tab.finger_up() } else { tab.pointer_up() }
  number = if key == "2" { "2" } else { "1" }
  if key != "escape" and not steps.contains("away") {
    expect numbers(tab) == "{number}..........."
    return
  }

  expect numbers(tab) == "............" and heard().is_empty() and tab.is_disabled("Undo")
  expect tab.count(css(".path")) == 0
  tab.press_in(note("B4@3"), "enter")
  if by_finger { tab.tap(note("E5@1")) } else { tab.click(note("E5@1")) }
  expect numbers(tab) == "{number}{number}.........."
}

test "a throw that lengthens a ball keeps its color, and any other spares a steady ball" {
  tab = open_tab("/")
  drag_notes(tab, "B4@3 F4@5")
  drag_notes(tab, "E5@1 B4@3")
  tab.click("Red ball")
  drag_notes(tab, "E4@5 A4@7")
  expect numbers(tab) == "11.21...12.2"
}

test "while a color is unused, a throw spares the chosen one, even if it's out of step" {
  (tapped, expected) = each(("A4@7 D5@9", "22..2...21.1"), ("G4@6 A4@7", "22..2..121.."))
  tab = open_tab("/")
  tap_notes(tab, tapped)
  drag_notes(tab, "E5@1 B4@3")
  expect numbers(tab) == expected
}

// The first three are one ball's, and the last is a slip.
const three_right_and_a_slip = "E5@1 B4@3 F4@5 G4@6"

test "a throw takes just its own note from a color that's out of step, which stays in hand" {
  tab = open_tab("/")
  tap_notes(tab, three_right_and_a_slip)
  aim_at(tab, "C5@3 G4@6")
  expect tab.count(css(".color-blue .ring")) == 3
  tab.pointer_up()
  expect summaries(tab)
    == ["3 keys left every 2 beats…", "3 keys left every 3 beats", "Still in the air"]
  expect numbers(tab) == "112.1..2..2." and in_hand(tab) == "Red ball"
}

test "a throw that doesn't cross a color that's out of step leaves it all its notes" {
  tab = open_tab("/")
  tap_notes(tab, three_right_and_a_slip)
  drag_notes(tab, "E4@5 A4@7")
  expect summaries(tab) == ["Out of step", "3 keys right every 2 beats", "Still in the air"]
  expect numbers(tab) == "11.21..1.2.2"
}

test "with no color unused, a throw replaces the chosen one if it's out of step" {
  tab = open_tab("/")
  tap_notes(tab, three_right_and_a_slip)
  tab.click("Blue ball")
  tap_notes(tab, "C5@3")
  tab.click("Gold ball")
  tap_notes(tab, "D4@9")
  tab.click("Red ball")
  drag_notes(tab, "E4@5 A4@7")
  expect summaries(tab) == ["3 keys right every 2 beats", "One bounce so far", "One bounce so far"]
}

// In each case every color has notes, and the gold ball is in hand.
test "with no color unused, a throw replaces one that it rules out, or else the one in hand" {
  set_time_limit(120s)
  (red, blue, gold, expected) = each(
    ("C5@3 G4@6", "C4@7 A4@7", "E4@5", "22132..12..."),
    ("E5@1 A4@5 D4@9", "E4@5 A4@7", "G4@6", "11.21..312.."),
    ("C5@3", "E4@5", "A4@7", "33123...3..."),
  )
  tab = open_tab("/")
  for i, notes in [red, blue, gold] {
    tab.press("{i + 1}")
    tap_notes(tab, notes)
  }

  drag_notes(tab, "E5@1 B4@3")
  expect numbers(tab) == expected
}

test "a steady ball that lingers in hand counts as passed on, so a throw spares it" {
  tab = open_tab("/")
  for (ball, notes) in [("Blue", "C5@3"), ("Gold", "G4@6"), ("Red", "B4@3 F4@5 C4@7")] {
    tab.click("{ball} ball")
    tap_notes(tab, notes)
  }

  drag_notes(tab, "E4@5 A4@7")
  expect summaries(tab)
    == ["3 keys left every 2 beats", "3 keys right every 2 beats", "One bounce so far"]
  expect numbers(tab) == ".1.21..312.2"
}

test "a finger can throw a ball, and then tap a note" {
  tab = open_blank_tab()
  tab.add_touch_screen()
  tab.visit("/")
  tab.finger_down(note("E5@1"), 25, 20)
  tab.finger_move(note("B4@3"), 25, 20)
  tab.finger_up()
  tab.tap(note("C5@3"))
  expect numbers(tab) == "112.1...1..."
}

test "a click that slips over the edge of its spot is still a tap" {
  tab = open_tab("/")
  edge = tab.bounding_box(note("F4@5")).width
  tab.point_at(note("F4@5"), edge - 2.0, 20)
  tab.pointer_down()
  tab.point_at(note("F4@5"), edge + 2.0, 20)
  tab.pointer_up()
  expect numbers(tab) == "....1......."
}

// The spot is in a smudge, with spots to its right and below it, and clean paper on its other
// sides.
test "on a small phone, a finger that rolls any way is a tap, and the shortest drag is a throw" {
  set_time_limit(120s)
  tab = open_blank_tab()
  tab.add_touch_screen()
  tab.visit("/?puzzle=octet-1")
  tab.resize(340, 700)
  spot = note("D5@6")
  cell = tab.bounding_box(spot)
  for way in 0..9 {
    (across, down) = (F64(way % 3 - 1), F64(way / 3 - 1))
    x = cell.width / 2.0 + across * (cell.width / 2.0 - 2.0)
    y = cell.height / 2.0 + down * (cell.height / 2.0 - 2.0)
    tab.finger_down(spot, x, y)
    tab.finger_move(spot, x + 5.0 * across, y + 5.0 * down)
    tab.finger_up()

    // If the finger ends on another spot, it's the browser that picks which of the two is clicked.
    last = note("{if across > 0.0 { "E5" } else { "D5" }}@{if down > 0.0 { 7 } else { 6 }}")
    expect tab.count(css(".note .ball")) == 1
    expect tab.texts(spot) == ["1"] or tab.texts(last) == ["1"]
    tab.click("Undo")
  }

  tab.finger_down(note("G4@1"), cell.width / 2.0, cell.height / 2.0)
  tab.finger_move(note("F4@2"), cell.width / 2.0, cell.height / 2.0)
  tab.finger_up()
  expect tab.count(css(".note .ball")) == 5
}
