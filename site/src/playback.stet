// Performs the tune, or one ball's part in it.
import ./flight { flight_beats }
import ./game
import ./sound
import ./tune { Part }

// Tones are sent ahead with an exact delay, so that a late frame doesn't upset the rhythm.
const lookahead_seconds = 0.1

pub var part: Part? = none
pub var position = 0.0
pub var beats_a_minute = 200

live cues = if @part is some(playing) { tune.cues(game.work, playing) } else { [] }

// A key stays down for the first part of its beat.
pub live struck_beat = if @part is not none and @position - @position.floor() < 0.6 {
  @position.floor().to_int()
} else {
  none
}

pub live ringing = @cues.filter(cue => cue.beat == @struck_beat).map(cue => cue.tone)

task stop_for_another_puzzle {
  restart on game.id

  stop()
}

pub fn set_tempo(tempo: Int) { @beats_a_minute = tempo }

pub fn toggle(wanted: Part) {
  if @part == wanted { stop() } else { perform(wanted) }
}

pub fn stop() {
  perform.stop()
  @part = none
}

pub action perform(wanted: Part) {
  restart if running

  @part = wanted
  beats = @cues.map(cue => cue.beat)
  if beats.min() is some(first) and beats.max() is some(last) { await play_beats(first, last) }
  @part = none
}

fn play_beats(first: Int, last: Int) {
  @position = F64(first) - flight_beats
  var next = first
  var last_frame = await Window.next_frame()
  while @position < F64(last) + flight_beats {
    now = await Window.next_frame()

    // A hidden tab gets no frames, so the tune waits for the player to come back.
    @position += min((now - last_frame) / 1000.0, lookahead_seconds) / seconds_a_beat()
    last_frame = now
    while seconds_until(next) <= lookahead_seconds {
      sound_beat(next)
      next += 1
    }
  }
}

fn sound_beat(beat: Int) {
  for cue in @cues.filter(it => it.beat == beat) {
    sound.play(cue.tone, delay: max(seconds_until(beat), 0.0))
  }
}

fn seconds_until(beat: Int) -> F64 { (F64(beat) - @position) * seconds_a_beat() }

fn seconds_a_beat() -> F64 { 60.0 / F64(@beats_a_minute) }
