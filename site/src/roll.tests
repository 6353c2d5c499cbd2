import test_tabs { BrowserTab, open_tab }
import ./ear { Ear }
import ./playing { note, tap_notes }
import ./speaker { Speaker }

with test_tabs, Speaker = Ear {}

// What a screen reader adds to each note's label.
fn descriptions(tab: BrowserTab, names: Str) -> List<Text?> {
  names.split(' ').list().map(name => tab.attribute(note(name), "aria-description"))
}

test "a screen reader is told which notes have a ball, and which are smudged" {
  tab = open_tab("/")
  tap_notes(tab, "E5@1")
  expect descriptions(tab, "E5@1") == ["Red ball"]
  expect descriptions(tab, "F4@5 G4@5 A4@5") == List.filled(3, some("Smudged"))
  expect descriptions(tab, "B4@3 C5@3 E4@5 G4@6 C4@7 A4@7 D4@9 D5@9")
    == List.filled(8, some("No ball"))
}

test "a screen reader is told the color of a restored note, until it's rubbed out" {
  tab = open_tab("/")
  tab.click("Blue ball")
  tap_notes(tab, "G4@5")
  expect descriptions(tab, "F4@5 G4@5 A4@5") == ["Smudged", "Blue ball", "Smudged"]
  tap_notes(tab, "G4@5")
  expect descriptions(tab, "G4@5") == ["Smudged"]
}

test "a screen reader is told each of the eight colors" {
  tab = open_tab("/?puzzle=octet-1")
  for i, name in ["Red", "Blue", "Gold", "Green", "Violet", "Orange", "Teal", "Pink"] {
    tab.press("{i + 1}")
    tap_notes(tab, "G4@1")
    expect descriptions(tab, "G4@1") == ["{name} ball"]
  }
}
