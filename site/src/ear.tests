// A fake speaker for the page tests, and what it has heard.
import ./speaker { Speaker }
import ./voices { Tone }

// The tests' time in seconds. As with a real speaker's clock, it isn't the page's.
pub fn ear_time() -> F64 { 1000.0 + F64(Clock.monotonic_micros()) / 1e6 }

// A phone's sound is made a batch at a time, and its clock moves in steps as long as this.
const batch_seconds = 0.025

pub data Ear {}

pub Ear is Speaker {
  fn now(self) -> F64 { (ear_time() / batch_seconds).floor() * batch_seconds }

  fn play(self, _tone: Tone, _start: F64) {}

  fn cancel(self, _after: F64) {}
}

pub data Sounding { tone: Tone, at: F64 }

// The tones that have begun, and weren't taken back, in order of time.
pub fn soundings() -> List<Sounding> {
  (now, recalls) = (ear_time(), Speaker.cancel.calls)
  Speaker.play.calls
    .filter(sent => sent.args.start <= now)
    .filter(
      sent => not recalls.any(
        it => it.start_index > sent.start_index and sent.args.start > it.args.after
      )
    )
    .map(sent => Sounding { tone: sent.args.tone, at: sent.args.start })
    .sorted_by(it => it.at)
}

pub fn heard() -> List<Tone> { soundings().map(it => it.tone) }
