import test_tabs { open_tab }
import ./playing { Ear, heard, note }
import ./speaker { Speaker }

with test_tabs, Speaker = Ear {}

test "Tab stops once on the piano, on its way to the notes" {
  tab = open_tab("/")
  tab.press_in("Later puzzle", "tab")
  expect tab.is_focused("C4")
  tab.press("enter")
  expect heard() == [:piano(0)]
  tab.press("tab")
  expect tab.is_focused(note("E5", 1))
}
