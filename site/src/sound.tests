import test_tabs { open_tab }
import ./ear { Ear, heard }
import ./playing { tap_notes }

with test_tabs, Speaker = Ear {}

test "a key plays the piano, and a note plays its ball until it's rubbed out" {
  tab = open_tab("/")
  tab.click("G4")
  tab.click("Blue ball")
  tap_notes(tab, "E5@1 E5@1")
  expect heard() == [:piano(4), :bounce(9, :blue), :piano(9)]
}

test "muting lasts through a reload" {
  tab = open_tab("/")
  tab.click("Mute")
  tab.reload()
  tab.click("G4")
  tab.click("Unmute")
  tab.click("C4")
  expect heard() == [:piano(0)]
}
