import test_tabs { open_tab }
import ./playing { note, numbers }

test "the game can be played by keys, which pick only the level's own balls" with test_tabs {
  tab = open_tab("/")
  tab.press("3")
  tab.press("4")
  tab.press_in(note("B4", 3), "space")
  expect numbers(tab) == ".3.........."
  tab.press("ctrl+z")
  expect numbers(tab) == "............"
  tab.press("ctrl+shift+z")
  expect numbers(tab) == ".3.........."
}
