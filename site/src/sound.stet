// Every sound goes through here, so that none is sent while the player has muted them. Callers give
// times on the page's clock, and only this file turns those into the speaker's.
import storage
import ./speaker { Speaker }
import ./voices { Tone }

// A tone that's sent this long before its time is sure to begin on time.
pub const notice = 100ms

live saved = storage.slot("is_muted", false)
pub live is_muted = @saved.value

// One moment on both clocks. The speaker's moves in steps, so a tune that read it for each tone
// would be uneven.
data Anchor { on_speaker: F64, on_page: MonotonicTime }

fn Anchor.convert(self, time: MonotonicTime) -> F64 {
  @on_speaker + (time - @on_page).float_seconds()
}

var anchor: Anchor? = none

pub fn toggle() { @saved.set(not @is_muted) }

pub fn play(tone: Tone) {
  if not @is_muted { Speaker.play(tone, Speaker.now()) }
}

pub fn play_at(tone: Tone, time: MonotonicTime) {
  if @is_muted { return }

  // If the speaker is too slow to open for the first tone, all the others are as late as that one.
  fixed = @anchor
    else Anchor { on_speaker: Speaker.now(), on_page: min(Clock.monotonic(), time - notice) }
  @anchor = fixed
  Speaker.play(tone, fixed.convert(time))
}

pub fn take_back_after(time: MonotonicTime) {
  if @anchor is some(fixed) { Speaker.cancel(fixed.convert(time)) }
}

// Takes back every tone that hasn't begun.
pub fn take_back_all() {
  if @anchor is not none { Speaker.cancel(Speaker.now()) }
}

// The speaker's clock stops while a phone has suspended it, so it's read again after any pause.
pub fn reset_clock() { @anchor = none }
