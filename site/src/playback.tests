import random
import test_tabs { BrowserTab, css, open_tab, wait }
import ./coloring { Color }
import ./ear { Ear, ear_time, heard, soundings }
import ./playing { name_of, note, solve_the_trio, tap_notes }
import ./setter
import ./speaker { Speaker }
import ./voices { Tone }

with test_tabs, Speaker = Ear {}

test "the tangle plays on the piano, with a thud for the smudge, and then stops" {
  tab = open_tab("/")
  tab.click("Play all")
  expect tab.is_visible("Stop")
  wait(5s)
  expect heard() == [
    :piano(9), :piano(6), :piano(7), :piano(2), :thud, :piano(4), :piano(0), :piano(5), :piano(1),
    :piano(8),
  ]
  expect tab.is_visible("Play all")
}

test "a ball plays alone, with its smudged note where the player put it" {
  tab = open_tab("/")
  expect tab.is_disabled("Hear the red ball alone")
  tap_notes(tab, "E5@1 G4@5")
  tab.click("Blue ball")
  tap_notes(tab, "C5@3")
  tab.click("Hear the red ball alone")
  wait(5s)
  expect heard()[3..] == [:bounce(9, :red), :bounce(4, :red)]
}

test "a ball plays when it's finished, and they all play when the puzzle is solved" {
  tab = open_tab("/")
  tap_notes(tab, "D5@9 A4@7 E4@5")
  wait(5s)
  expect heard()[3..] == [:bounce(2, :red), :bounce(5, :red), :bounce(8, :red)]
  tab.click("Start over")
  solve_the_trio(tab)
  wait(5s)
  expect heard().size == 6 + 10 + 10 and heard().all(tone => tone is :bounce(_, _))
}

test "the keys and the notes light up on their beat, at the chosen tempo" {
  tab = open_tab("/")
  tab.type("Tempo", "120")
  tab.press("p")

  // Beat 3 comes after a lead of a beat and a half, and two more beats.
  wait(1600ms)
  expect heard().size == 1 and tab.count(css(".struck")) == 0
  wait(300ms)
  expect heard().size == 3 and tab.texts(css(".struck")) == ["B4", "C5"]
  expect tab.count(css(".ringing")) == 2
  expect tab.attribute(note("C5@3"), "class")?.contains("ringing") == true
}

test "Stop silences the rest, and so does leaving the puzzle" {
  tab = open_tab("/")
  tab.click("Play all")
  wait(600ms)
  tab.click(each("Stop", "Later puzzle"))
  wait(5s)
  expect heard() == [:piano(9)] and tab.is_visible("Play all")
}

test "the playhead is on the line of the beat that's sounding" {
  tab = open_tab("/")
  tab.type("Tempo", "120")
  tab.click("Play all")
  wait(2770ms)
  (head, dot) = (tab.bounding_box(css(".playhead")), tab.bounding_box(note("E4@5")))
  expect (head.y + head.height - dot.y - dot.height / 2.0).abs() < dot.height / 8.0
}

test "a note is sent early, and sounds on its beat" {
  tab = open_tab("/")
  tab.click("Play all")
  clicked_at = ear_time()
  wait(100ms)
  expect Speaker.play.calls[0].args.tone == :piano(9) and heard().is_empty()

  // The first note is due after 450 ms.
  wait(400ms)
  expect heard() == [:piano(9)] and (soundings()[0].at - clicked_at - 0.45).abs() < 0.03
}

// In these, beat 1 sounds after 450 ms, beat 3 after 1,050 ms and beat 5 after 1,650 ms.
test "a note that's colored just before its beat sounds once, on its ball's instrument" {
  tab = open_tab("/")
  tab.click("Play all")
  wait(850ms)
  tap_notes(tab, "B4@3")
  wait(500ms)
  expect heard() == [:piano(9), :bounce(6, :red), :bounce(6, :red), :piano(7)]
}

test "muting and unmuting take hold by the next beat, from any tab" {
  tab = open_tab("/")
  muter = if each(true, false) { tab } else { open_tab("/") }
  tab.click("Play all")
  wait(850ms)
  muter.click("Mute")
  wait(600ms)
  muter.click("Unmute")
  wait(350ms)
  expect heard() == [:piano(9), :piano(2), :thud]
}

test "a reload ends the tune, whether or not it's muted" {
  tab = open_tab("/")
  tab.click("Play all")
  wait(600ms)
  if each(false, true) { tab.click("Mute") }
  tab.reload()
  expect tab.is_visible("Play all") and tab.count(css(".playhead")) == 0
}

test "a hidden tab waits, and then goes on from where it was" {
  tab = open_tab("/")
  tab.click("Play all")
  wait(850ms)
  tab.hide()
  wait(1m)
  tab.show()
  wait(100ms)
  expect heard() == [:piano(9)]
  wait(200ms)
  expect heard() == [:piano(9), :piano(6), :piano(7)]
}

test "another part cuts off the one that's playing" {
  tab = open_tab("/")
  tap_notes(tab, "D5@9")
  tab.click("Play all")
  wait(850ms)
  tab.click("Hear the red ball alone")
  wait(5s)
  expect heard() == [:bounce(8, :red), :piano(9), :bounce(8, :red)]
}

// Solves Octet No. 1, and gives the beat of each of its tones. No two of those are alike.
fn solve_the_octet(tab: BrowserTab) -> Map<Tone, Int> {
  answer = setter.set(:octet, 1)
  var beats = Map<Tone, Int>()
  for i, ball in answer.balls {
    tab.press("{i + 1}")
    for spot in ball.bounces(answer.sheet.grid) {
      tab.click(note(name_of(spot)))
      beats[:bounce(spot.key, Color.all[i])] = spot.beat
    }
  }

  tab.click("Stop")
  wait(1s)
  beats
}

test "at four frames a second, an Octet sounds each note once, on a steady beat" {
  set_time_limit(120s)
  tab = open_tab("/?puzzle=octet-1")
  beats = solve_the_octet(tab)
  before = soundings().size
  tab.set_frame_rate(4)
  tab.click("Play all")
  wait(20s)
  tune = soundings()[before..]
  expect tune.size == 34 and Set.of(tune.map(it => it.tone)) == Set.of(beats.keys())
  for i in 1..tune.size {
    apart = beats[tune[i].tone] - beats[tune[i - 1].tone]
    expect apart is 0 | 1 and (tune[i].at - tune[i - 1].at - 0.3 * F64(apart)).abs() <= 0.02
  }
}

test "no note begins more than a tenth of a second after Stop or Mute" {
  set_time_limit(120s)
  tab = open_tab("/?puzzle=octet-1")
  _ = solve_the_octet(tab)
  before = soundings().size
  tab.click("Play all")
  wait(2500ms)
  tab.click(each("Stop", "Mute"))
  pressed_at = ear_time()
  wait(5s)
  tune = soundings()[before..]
  expect tune.size > 10 and tune.all(it => it.at <= pressed_at + 0.1)
}

// How the player has things, from this time on.
data Setting { from: F64, tempo: Int, is_muted: Bool = false, is_hidden: Bool = false }

// Plays the tune while the frame rate, the tempo, Mute and the tab's hiding change at random.
fn meddle_with_the_tune(tab: BrowserTab, edit rng: random.Rng) -> List<Setting> {
  var setting = Setting { from: ear_time(), tempo: 80 + 20 * rng.below(15) }
  var settings: List<Setting> = [setting]
  tab.type("Tempo", "{setting.tempo}")
  tab.click("Play all")
  while tab.is_visible("Stop") or setting.is_muted or setting.is_hidden {
    tab.set_frame_rate([3, 4, 7, 20][rng.below(4)])
    wait(Duration.from_ms(150 + rng.below(1200)))
    if setting.is_hidden {
      tab.show()
      setting.is_hidden = false
    } else if setting.is_muted {
      tab.click("Unmute")
      setting.is_muted = false
    } else {
      match rng.below(8) {
        0 => {
          tab.hide()
          setting.is_hidden = true
        }
        1 => {
          tab.click("Mute")
          setting.is_muted = true
        }
        2 | 3 => {
          setting.tempo = 80 + 20 * rng.below(15)
          tab.type("Tempo", "{setting.tempo}")
        }
        else => continue
      }
    }

    setting.from = ear_time()
    settings.push(setting)
  }

  settings
}

fn in_force(settings: [Setting], from: F64, to: F64) -> [Setting] {
  first = settings.find_last_where(it => it.from <= from) else 0
  settings[first..=settings.find_last_where(it => it.from <= to) else 0]
}

test "however slow the frames, and whatever the player does, each note sounds once and in time" {
  set_time_limit(120s)
  var rng = random.new(each(1..=4))
  tab = open_tab("/?puzzle=octet-1")
  beats = solve_the_octet(tab)
  for _ in 0..8 {
    before = soundings().size
    settings = meddle_with_the_tune(tab, edit rng)
    tune = soundings()[before..]
    expect Set.of(tune.map(it => it.tone)).size == tune.size
    expect tune.size == 34 or settings.any(it => it.is_muted)

    // Muting and hiding take a tenth of a second at most.
    expect tune.all(sounding => {
      in_force(settings, sounding.at - 0.11, sounding.at + 0.03)
        .any(it => not it.is_muted and not it.is_hidden)
    })

    for i in 1..tune.size {
      (earlier, later) = (tune[i - 1], tune[i])
      apart = F64(beats[later.tone] - beats[earlier.tone])
      gap = later.at - earlier.at

      // A new tempo may take a second, and a hidden tab may wait for any time.
      lately = in_force(settings, earlier.at - 1.0, later.at)
      expect apart >= 0.0 and lately.any(it => gap >= apart * 60.0 / F64(it.tempo) - 0.02)
      expect lately.any(it => gap <= apart * 60.0 / F64(it.tempo) + 0.02)
        or (apart > 0.0
          and in_force(settings, earlier.at - 0.11, later.at + 0.03).any(it => it.is_hidden))

      // No beat is lost but to Mute.
      expect apart <= 1.0 or lately.any(it => it.is_muted)
    }
  }
}
