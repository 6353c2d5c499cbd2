import json
import random
import test_tabs { BrowserTab, css, open_blank_tab, open_tab }
import ./coloring { Color, Coloring }
import ./ear { Ear }
import ./model { allowed_routes }
import ./playing {
  ShownWork, cross_out_by_taps, drag_notes, entries, in_hand, note, numbers, rings, shown_work,
  status, summaries, tap_notes,
}
import ./progress { Progress }
import ./puzzle_id { PuzzleId }
import ./setter
import ./speaker { Speaker }

with test_tabs, Speaker = Ear {}

// These are in Trio No. 1.
const decoy = "From E5 on beat 1, 4 keys left every 4 beats"
const true_ball = "From E5 on beat 1, 3 keys left every 2 beats"
const tail = "From B4 on beat 3, 3 keys left every 2 beats"

fn cross_out_three(tab: BrowserTab) {
  for notes in ["B4@3 F4@5 C4@7", "E5@1 A4@5 D4@9", "E5@1 B4@3 F4@5 C4@7"] {
    cross_out_by_taps(tab, notes)
  }
}

test "crossing out empties just that color, puts it in hand, and lists and draws its ball" {
  tab = open_tab("/")
  tap_notes(tab, "E4@5 A4@7 D5@9 E5@1 A4@5")
  expect not tab.is_visible("Cross out the blue ball") and tab.count(css(".faint")) == 0
  tap_notes(tab, "D4@9 C5@3")
  tab.click("Cross out the blue ball")
  expect numbers(tab) == "..31.....1.1" and in_hand(tab) == "Blue ball"
  expect entries(tab) == [decoy] and tab.texts(css("h3[aria-live]")) == ["1 ball crossed out"]
  expect tab.count(css(".faint[x1='95%'][y1^='5.55'][x2='15%'][y2^='94.4']")) == 1

  // The line comes before every note and smudge, so they're drawn over it.
  expect tab.count(css(".rulings + svg .faint")) == 1
}

test "the list is in reading order, and Restore removes just its own entry" {
  tab = open_tab("/")
  cross_out_three(tab)
  expect entries(tab) == [true_ball, decoy, tail] and tab.count(css(".faint")) == 3
  tab.click("Gold ball")
  tap_notes(tab, "C5@3")
  tab.click("Restore: {true_ball}")
  expect entries(tab) == [decoy, tail] and tab.count(css(".faint")) == 2
  expect numbers(tab) == "..3........." and in_hand(tab) == "Gold ball"
  tab.click("Undo")
  expect entries(tab) == [true_ball, decoy, tail]
}

test "crossing out is a move of its own puzzle, which Start over clears and Undo brings back" {
  tab = open_tab("/")
  drag_notes(tab, "E5@1 A4@5")
  tab.click("Cross out the red ball")
  tab.click("Undo")
  expect summaries(tab)[0] == "4 keys left every 4 beats" and entries(tab).is_empty()
  tab.click("Redo")
  tab.click("Start over")
  expect entries(tab).is_empty() and tab.is_disabled("Start over")
  tab.click("Undo")
  expect entries(tab) == [decoy]
  tab.click("Later puzzle")
  expect entries(tab).is_empty() and tab.count(css(".faint")) == 0
  tab.click("Earlier puzzle")
  tab.click("Restore: {decoy}")
  expect entries(tab).is_empty() and numbers(tab) == "............"
  drag_notes(tab, "E5@1 A4@5")
  expect numbers(tab) == "1.....1...1."
}

test "two tabs share the list, and neither can undo the other's change to it" {
  (first, second) = (open_tab("/"), open_tab("/"))
  cross_out_three(first)
  expect entries(second) == [true_ball, decoy, tail] and first.is_enabled("Undo")
  second.click("Restore: {decoy}")
  expect entries(first) == [true_ball, tail] and first.is_disabled("Undo")
  tap_notes(open_tab("/?puzzle=quartet-1"), "D4@1")
  second.click("Undo")
  first.reload()
  expect entries(first) == [true_ball, decoy, tail]
}

test "saved balls that don't fit the puzzle are dropped, and the rest are put in order" {
  tab = open_blank_tab()
  balls = [
    `{"start":{"beat":2,"key":6},"stride":-3,"wait":2}`,
    `{"start":{"beat":0,"key":9},"stride":-2,"wait":2}`,
    `{"start":{"beat":0,"key":9},"stride":-4,"wait":4}`,
    `{"start":{"beat":0,"key":9},"stride":-9007199254740991,"wait":9007199254740991}`,
    `{"start":{"beat":2,"key":6},"stride":-3,"wait":2}`,
  ]
  tab.store(:local, "progress", `{"attempts":{"trio-1":{"crossed_out":[` + balls.join(",") + `]}}}`)
  tab.visit("/")
  expect entries(tab) == [decoy, tail]
}

test "the keys can cross out and restore, and the focus is never lost" {
  tab = open_tab("/")
  cross_out_three(tab)
  tap_notes(tab, "E4@5 A4@7 D5@9")
  tab.press_in("Red ball", "tab")
  expect tab.is_focused("Cross out the red ball")
  tab.press("enter")
  expect tab.is_focused("Red ball") and entries(tab).size == 4
  tab.press("ctrl+z")
  tab.press_in("Restore: {decoy}", "enter")
  expect tab.is_focused("Restore: {tail}")
  tab.press("space")
  expect tab.is_focused("Restore: {true_ball}")
  tab.press("enter")
  expect tab.is_focused("Blue ball") and entries(tab).is_empty()
}

test "holding Enter on Restore removes one entry, though the focus moves to the next" {
  tab = open_tab("/")
  cross_out_three(tab)
  tab.focus("Restore: {true_ball}")
  tab.key_down("enter")
  for _ in 0..5 { tab.key_repeat("enter") }

  tab.key_up("enter")
  expect entries(tab) == [decoy, tail]
}

test "a drag that names a crossed-out ball is refused, even after a reload" {
  tab = open_tab("/?puzzle=quartet-1")
  drag_notes(tab, "D4@1 A4@3")
  tab.click("Cross out the red ball")
  expect summaries(tab) == List.filled(4, "Still in the air")
  expect in_hand(tab) == "Red ball"
  expect entries(tab) == ["From D4 on beat 1, 4 keys right every 2 beats"]
  tab.reload()
  drag_notes(tab, "D4@1 A4@3")
  expect status(tab) == "You crossed that ball out." and tab.count(css(".note .ball")) == 0
}

test "a drag that names a crossed-out ball draws its line and its rings" {
  tab = open_tab("/")
  drag_notes(tab, "E5@1 A4@5")
  tab.click("Cross out the red ball")
  drag_notes(tab, "E5@1 A4@5")
  expect status(tab) == "You crossed that ball out." and numbers(tab) == "............"
  expect tab.count(css(".color-red .path[x1='95%'][y1^='5.55'][x2='15%'][y2^='94.4']")) == 1
  expect rings(tab) == "E5@1 A4@5 D4@9" and tab.count(css(".color-red .ring")) == 3
}

test "an unfinished color is drawn as a ball that isn't crossed out, and taps are never refused" {
  tab = open_tab("/?puzzle=quartet-1")
  tap_notes(tab, "D4@1 A4@3")
  expect summaries(tab)[0] == "4 keys right every 2 beats…"
  cross_out_by_taps(tab, "E5@5")
  tap_notes(tab, "D4@1 A4@3")
  expect summaries(tab)[0] == "2 keys right every beat…"
  expect rings(tab, level: :quartet) == "D4@1 F4@2 A4@3 C5@4 E5@5"
  tap_notes(tab, "E5@5")
  expect summaries(tab)[0] == "Crossed out" and not tab.is_visible("Cross out the red ball")
  expect status(tab).starts_with("The red ball is one that you crossed out. ")
  tap_notes(tab, "F4@2 C5@4")
  expect summaries(tab)[0] == "2 keys right every beat" and tab.is_visible("Cross out the red ball")
}

test "a color that only crossed-out balls fit says so, and the advice says why, in hand or not" {
  tab = open_tab("/")
  cross_out_by_taps(tab, "E5@1 A4@5 D4@9")
  tap_notes(tab, "E5@1")
  expect summaries(tab)[0] == "One bounce so far"
  tap_notes(tab, "A4@5")
  expect summaries(tab)[0] == "Crossed out" and rings(tab) == ""
  expect not tab.is_visible("Cross out the red ball")
  expect status(tab)
    == "You crossed out every ball that fits the red notes. Restore one, or tap a note again to rub it out."
  tap_notes(tab, "D4@9")
  expect summaries(tab)[0] == "Crossed out" and in_hand(tab) == "Blue ball"
  expect status(tab) == "7 notes have no ball yet. The red ball is one that you crossed out."
  tab.click("Restore: {decoy}")
  expect summaries(tab)[0] == "4 keys left every 4 beats"
  expect status(tab) == "7 notes have no ball yet."
}

test "of two crossed-out colors, the advice is about the one in hand" {
  tab = open_tab("/")
  for notes in ["E4@5 A4@7 D5@9", "E5@1 A4@5 D4@9"] { cross_out_by_taps(tab, notes) }

  tap_notes(tab, "E4@5 A4@7 D5@9 E5@1 A4@5")
  expect status(tab).starts_with("You crossed out every ball that fits the blue notes.")
}

test "a fault of the ball in hand doesn't read as the crossed-out ball's" {
  tab = open_tab("/")
  cross_out_by_taps(tab, "E5@1 A4@5 D4@9")
  tap_notes(tab, "E5@1 A4@5 D4@9 G4@6 A4@7")
  expect status(tab).starts_with("That ball would land on B4 on beat 8")
  expect status(tab).ends_with("The red ball is one that you crossed out.")
}

test "a tail stays in hand for another tap, though the longer ball is crossed out" {
  tab = open_tab("/")
  cross_out_by_taps(tab, "E5@1 B4@3 F4@5 C4@7")
  tap_notes(tab, "B4@3 F4@5 C4@7")
  expect summaries(tab)[0] == "3 keys left every 2 beats"
  tap_notes(tab, "E5@1")
  expect numbers(tab) == "11..1...1..." and summaries(tab)[0] == "Crossed out"
}

test "two tabs that take turns at random show the same work, and undo just their own last run" {
  set_time_limit(120s)
  var rng = random.new(each(1..=10))
  tabs = [open_tab("/"), open_tab("/")]
  balls = ["B4@3 F4@5 C4@7", "E5@1 A4@5 D4@9", "E4@5 A4@7 D5@9"]
  var mover = 0, seen: List<ShownWork> = [shown_work(tabs[0])]
  for _ in 0..12 {
    turn = if rng.below(4) == 0 { 1 - mover } else { mover }
    (tab, before) = (tabs[turn], shown_work(tabs[turn]))
    targets: List<Text> = if tab.is_visible("Cross out the red ball") {
      ["Cross out the red ball"]
    } else if not before.entries.is_empty() and rng.below(2) == 0 {
      ["Restore: {before.entries[rng.below(before.entries.size)]}"]
    } else if tab.is_enabled("Start over") and before.numbers != "............" {
      ["Start over"]
    } else {
      tab.click("Red ball")
      balls[rng.below(balls.size)].split(' ').list().map(name => note(name))
    }

    if turn != mover { seen = [before] }
    mover = turn
    for target in targets {
      tab.click(target)
      seen.push(shown_work(tab))
      expect shown_work(tabs[1 - turn]) == shown_work(tab) and tabs[1 - turn].is_disabled("Undo")
    }
  }

  for earlier in seen.reversed()[1..] {
    tabs[mover].click("Undo")
    expect tabs.all(tab => shown_work(tab) == earlier)
  }

  expect tabs[mover].is_disabled("Undo")
}

// Every false ball is crossed out, and this many true ones are thrown.
fn open_a_long_list(thrown: Int) -> BrowserTab {
  id = PuzzleId { level: :octet, number: 77 }
  puzzle = setter.set(id.level, id.number)
  allowed = allowed_routes(puzzle.sheet).map(route => route.ball)
  var work = Coloring(puzzle.sheet, crossed_out: allowed.filter(it => not puzzle.balls.has(it)))
  for i, ball in puzzle.balls[..thrown] { work.throw(ball, Color.all[i]) }

  var record = Progress()
  record.record(id, work)
  tab = open_blank_tab()
  tab.store(:local, "progress", json.encode(record))
  tab.visit("/")
  tab
}

test "eight steady balls and a long list fit a phone, and the last entry can be restored" {
  set_time_limit(120s)
  tab = open_a_long_list(8)
  tab.resize(each(340, 560), 700)
  expect entries(tab).size == 69 and tab.count(css(".tray .pill")) == 8
  for part in ["html", ".tray li", ".crossed-out"] {
    expect not tab.overflows_horizontally(css(part))
  }

  expect tab.bounding_boxes(css(".tray li")).all(row => row.height < 45.0)
  expect tab.bounding_box(css(".crossed-out")).height < 300.0
  tab.click(css(".crossed-out li:last-child button"))
  expect entries(tab).size == 68
}
