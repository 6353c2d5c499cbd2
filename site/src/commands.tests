import test_tabs { BrowserTab, open_tab }
import ./ear { Ear }
import ./playing { note, numbers, status, tap_notes }
import ./speaker { Speaker }

with test_tabs, Speaker = Ear {}

test "the game can be played by keys, which pick only the level's own balls" {
  tab = open_tab("/")
  tab.press("3")
  tab.press("4")
  tab.press_in(note("B4@3"), "space")
  expect numbers(tab) == ".3.........."
  tab.press("ctrl+z")
  expect numbers(tab) == "............"
  tab.press("ctrl+shift+z")
  expect numbers(tab) == ".3.........."
}

fn hold(tab: BrowserTab, key: Str) {
  tab.key_down(key)
  for _ in 0..9 { tab.key_repeat(key) }

  tab.key_up(key)
}

test "holding H gives one hint, and not the whole answer" {
  tab = open_tab("/")
  hold(tab, "h")
  expect numbers(tab) == "............" and status(tab).starts_with("Only one ball")
}

test "a key that's held does what one press does, wherever the focus is" {
  set_time_limit(120s)
  target = each("Hint", "Play all", "Mute", "Blue ball", note("C5@3"))
  key = each("h", "p", "s", "2", "enter", "space")
  (pressed, held) = (open_tab("/"), open_tab("/", browser: "other"))
  for tab in [pressed, held] {
    tap_notes(tab, "E5@1")
    tab.focus(target)
  }

  pressed.press(key)
  hold(held, key)

  // The first key shows the focused control's tooltip and the next hides it, even if it's a repeat.
  for tab in [pressed, held] { tab.press("x") }

  expect held.screen() == pressed.screen() and numbers(held) == numbers(pressed)
}

test "Undo repeats while its keys are held" {
  tab = open_tab("/")
  tap_notes(tab, "E5@1 B4@3")
  tab.key_down("control")
  hold(tab, "z")
  expect numbers(tab) == "............"
}
