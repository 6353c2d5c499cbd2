import test_tabs { BrowserTab, open_tab }
import ./playing { Ear, note, numbers, status }
import ./speaker { Speaker }

with test_tabs, Speaker = Ear {}

test "the game can be played by keys, which pick only the level's own balls" {
  tab = open_tab("/")
  tab.press("3")
  tab.press("4")
  tab.press_in(note("B4", 3), "space")
  expect numbers(tab) == ".3.........."
  tab.press("ctrl+z")
  expect numbers(tab) == "............"
  tab.press("ctrl+shift+z")
  expect numbers(tab) == ".3.........."
}

fn hold(tab: BrowserTab, key: Str) {
  tab.key_down(key)
  for _ in 0..9 { tab.key_repeat(key) }

  tab.key_up(key)
}

test "holding H gives one hint, and not the whole answer" {
  tab = open_tab("/")
  hold(tab, "h")
  expect numbers(tab) == "............" and status(tab).starts_with("Only one ball")
}
