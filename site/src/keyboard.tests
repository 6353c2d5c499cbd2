import test_tabs { css, open_tab }
import ./ear { Ear, heard }
import ./level { Level }
import ./playing { note }
import ./speaker { Speaker }
import ./voices { Tone }

with test_tabs, Speaker = Ear {}

test "Tab stops once on the piano, on its way to the notes" {
  tab = open_tab("/")
  tab.press_in("Extra smudge", "tab")
  expect tab.is_focused("C4")
  tab.press("enter")
  expect heard() == [:piano(0)]
  tab.press("tab")
  expect tab.is_focused(note("E5@1"))
}

test "the arrows reach every piano key, and no other control is kept from Tab" {
  level = each(Level.all)
  tab = open_tab("/?puzzle={level.name}-1")
  tab.press_in("Extra smudge", "tab")
  for _ in 0..level.keys {
    for key in ["space", "right"] { tab.press(key) }
  }

  expect heard() == List.filled_by(level.keys, key => Tone.piano(key))
  skipped = ["a", "button", "input"].sum(tag => tab.count(css("{tag}[tabindex='-1']")))
  expect skipped == level.keys - 1
}

test "the piano keeps its stop when the next puzzle has fewer keys" {
  tab = open_tab("/?puzzle=octet-1")
  tab.press_in("C4", "end")
  expect tab.is_focused("C6")
  tab.click("Trio")
  tab.press_in("Extra smudge", "tab")
  expect tab.is_focused("C4")
}
