// Helpers for the page tests, which name E5 on beat 1 "E5@1", and several notes "E5@1 B4@3". Most
// of those tests play Trio No. 1, which is this puzzle.
//
//             C4 D4 E4 F4 G4 A4 B4 C5 D5 E5
//     beat 1   .  .  .  .  .  .  .  .  .  a
//          2   .  .  .  .  .  .  .  .  .  .
//          3   .  .  .  .  .  .  a  b  .  .
//          4   .  .  .  .  .  .  .  .  .  .
//          5   .  .  c (a  ~  ~) .  .  .  .     The smudge covers F4, G4 and A4.
//          6   .  .  .  .  b  .  .  .  .  .
//          7   a  .  .  .  .  c  .  .  .  .     The false alignment is E5, A4 and D4,
//          8   .  .  .  .  .  .  .  .  .  .     on beats 1, 5 and 9.
//          9   .  b  .  .  .  .  .  .  c  .
import test_tabs { BrowserTab, css }
import ./ball { Spot }
import ./layout
import ./level { Level }
import ./pitch

pub fn name_of(spot: Spot) -> Text { "{pitch.name(spot.key)}@{spot.beat + 1}" }

// The target for a note's button, which is its label.
pub fn note(name: Str) -> Text { name.replace("@", " on beat ") }

pub fn tap_notes(tab: BrowserTab, names: Str) {
  for name in names.split(' ') { tab.click(note(name)) }
}

pub fn drag_notes(tab: BrowserTab, ends: Str) {
  (from, some(to)) = ends.cut(' ') else panic("a drag has two ends")
  tab.drag(note(from), note(to))
}

pub fn status(tab: BrowserTab) -> Text { tab.texts(css(".prompter p")).join("") }

pub fn summaries(tab: BrowserTab) -> List<Text> { tab.texts(css(".summary")) }

pub fn entries(tab: BrowserTab) -> List<Text> { tab.texts(css(".crossed-out .name")) }

// This needs no Chromium, as a drag would. The red ball has to be unused.
pub fn cross_out_by_taps(tab: BrowserTab, names: Str) {
  tab.click("Red ball")
  tap_notes(tab, names)
  tab.click("Cross out the red ball")
}

// The number on each spot that can be colored, in reading order, or "." if it has none.
pub fn numbers(tab: BrowserTab) -> Text {
  tab.texts(css(".note")).map(text => if text.is_empty() { "." } else { text }).join("")
}

// What a puzzle's tabs have in common.
pub data ShownWork { numbers: Text, entries: List<Text> }

pub fn shown_work(tab: BrowserTab) -> ShownWork {
  ShownWork { numbers: numbers(tab), entries: entries(tab) }
}

// The name of the chosen ball's button, such as "Red ball".
pub fn in_hand(tab: BrowserTab) -> Text { tab.name_of(css(".choose[aria-pressed=true]")) }

// The spots that have a ring, in reading order.
pub fn rings(tab: BrowserTab, level: Level = :trio) -> Text {
  var ringed = List<Text>()
  for beat in 0..level.beats {
    for key in 0..level.keys {
      (x, y) = (layout.x(level.grid(), key), layout.y(level.grid(), beat))
      if tab.count(css(".ring[cx='{x}%'][cy='{y}%']")) > 0 {
        ringed.push(name_of(Spot { beat, key }))
      }
    }
  }

  ringed.join(" ")
}

pub fn solve_the_trio(tab: BrowserTab) {
  tap_notes(tab, "E5@1 B4@3 F4@5 C4@7 C5@3 G4@6 D4@9 E4@5 A4@7 D5@9")
}
