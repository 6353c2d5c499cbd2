// Every sound goes through here, so that the player can turn them all off.
import storage
import ./speaker { Speaker }
import ./voices { Tone }

live saved = storage.slot("is_muted", false)
pub live is_muted = @saved.value

pub fn toggle() { @saved.set(not @is_muted) }

pub fn play(tone: Tone, delay: F64 = 0.0) {
  if not @is_muted { Speaker.play(tone, delay) }
}
