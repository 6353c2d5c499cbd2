import test_tabs { css, open_tab, wait }
import ./playing { note, tap_notes }

test "only the soloist flies, and it lands on the key above its note" with test_tabs {
  tab = open_tab("/")
  tap_notes(tab, "E5@1")
  tab.click("Blue ball")
  tap_notes(tab, "C5@3")
  tab.type("Tempo", "80")
  tab.press("s")
  wait(1140ms)
  expect tab.texts(css(".air .ball")) == ["2"]
  ball = tab.bounding_box(css(".air .ball"))
  key = tab.bounding_box("C5")
  expect key.x < ball.x and ball.x + ball.width < key.x + key.width
  expect (key.y - ball.y - ball.height).abs() < 10.0
  expect (key.x - tab.bounding_box(note("C5@3")).x).abs() < 1.0
}
