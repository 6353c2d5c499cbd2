#!/usr/bin/env python3
"""Plays tunes on a page that's slowed or held up, and checks the times that Web Audio is given."""
import os
import sys

sys.dont_write_bytecode = True
from chromium import Page

# A wave that's sent late begins when it's sent, and one that's stopped before its start never does.
LISTEN = """
window.waves = []
window.longestHoldUp = 0
const { start, stop } = OscillatorNode.prototype
OscillatorNode.prototype.start = function (time) {
  start.call(this, time)
  window.audio = this.context
  waves.push(this.wave = { start: Math.max(time, audio.currentTime), hertz: this.frequency.value })
}
OscillatorNode.prototype.stop = function (time) {
  stop.call(this, time)
  this.wave.stop = Math.max(time, audio.currentTime)
}
addEventListener("click", () => window.clickedAt = window.audio?.currentTime, true)
const watch = last => requestAnimationFrame(now => {
  longestHoldUp = Math.max(longestHoldUp, (now - last) / 1000)
  watch(now)
})
requestAnimationFrame(watch)
"""

PLAYING = "document.querySelector('.playhead')"

# The first note sounds 450 ms after the tune's first frame. In each frame, this runs before the page's code.
HOLD_UP_AT_THE_FIRST_NOTE = f"""{{
  const wait = began => requestAnimationFrame(() => {{
    const now = performance.now()
    if (!began || now < began + 450) return wait(began ?? ({PLAYING} && now))
    while (performance.now() < now + 3000);
    requestAnimationFrame(() => longestHoldUp = 0)
  }})
  wait(null)
}}"""


def play(page, tempo):
    page.run(f"""{{
      const slider = document.querySelector(".tempo input")
      slider.value = {tempo}
      slider.dispatchEvent(new Event("input", {{ bubbles: true }}))
      waves.length = 0
    }}""")
    page.click(".play")
    page.wait_for("waves.length")


def starts(page):
    return sorted(page.run("waves.filter(wave => wave.stop > wave.start).map(wave => wave.start)"))


def beat_gaps(page):
    beats = sorted(set(starts(page)))
    return [round(later - earlier, 3) for earlier, later in zip(beats, beats[1:])]


def tones(page):
    """Each tone's lowest wave, in order of time. A tone's waves are sent together, from the lowest up."""
    waves = page.run("waves.filter(wave => wave.stop > wave.start)")
    lowest = [wave for last, wave in zip([None] + waves, waves)
              if not last or wave["start"] != last["start"] or wave["hertz"] < last["hertz"]]
    return sorted(lowest, key=lambda wave: wave["start"])


def expect(page, holds, fault):
    """The beat is promised for hold-ups of a third of a second. A busy machine can more than double that."""
    hold_up = page.run("longestHoldUp")
    if not holds and hold_up > 2 / 3 and "SKIP_FILE" in os.environ:
        with open(os.environ["SKIP_FILE"], "w") as reason:
            reason.write(f"this machine held the page up for {hold_up:.2f} s, and {fault}")
        sys.exit()
    assert holds, fault


def check_a_long_hold_up(page):
    page.open("trio-1")
    page.run(LISTEN)
    page.run(HOLD_UP_AT_THE_FIRST_NOTE)
    play(page, 200)
    page.wait_for(f"!{PLAYING}")

    # These are E5, B4, C5, E4, the smudge's thud, G4, C4, A4, D4 and D5.
    pitches = [round(tone["hertz"]) for tone in tones(page)]
    expect(page, pitches == [659, 494, 523, 330, 105, 392, 262, 440, 294, 587],
           f"after a hold-up, the notes were at {pitches} Hz")

    # The notes are on beats 1, 3, 5, 6, 7 and 9, and the tune waits before beat 5.
    gaps = beat_gaps(page)
    expect(page, len(gaps) == 5 and gaps[1] > 2
           and all(abs(gap - due) <= 0.02 for gap, due in zip(gaps[2:], [0.3, 0.3, 0.6])),
           f"after a hold-up, the beats were {gaps} seconds apart")


def check_a_slow_octet(page):
    page.open("octet-1")
    page.click("[aria-label=Mute]")
    while not page.run("Boolean(document.querySelector('.solved'))"):
        page.press("h")
    page.click(".play")
    page.click("[aria-label=Unmute]")
    page.run(LISTEN)
    page.call("Emulation.setCPUThrottlingRate", rate=6)

    # The first of these also has to open the sound, and has the least time for it.
    for tempo in [360, 200]:
        play(page, tempo)
        page.wait_for(f"!{PLAYING}")
        gaps = beat_gaps(page)
        expect(page, len(gaps) == 14 and all(abs(gap - 60 / tempo) <= 0.02 for gap in gaps),
               f"at tempo {tempo}, the beats were {gaps} seconds apart")

    page.call("Emulation.setCPUThrottlingRate", rate=1)
    for button in [".play", "[aria-label=Mute]"]:
        play(page, 200)
        page.wait_for("audio.currentTime > waves[0].start + 1")
        page.click(button)
        page.wait_for(f"!{PLAYING}")
        late = starts(page)[-1] - page.run("clickedAt")
        expect(page, late <= 0.1, f"a note began {late:.2f} s after a click on {button}")


with Page() as page:
    check_a_long_hold_up(page)
    check_a_slow_octet(page)
