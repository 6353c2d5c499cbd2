// Performs the tune, or one ball's part in it.
import browser
import ./flight { flight_beats }
import ./game
import ./schedule { Schedule }
import ./sound
import ./tune { Part }

// Tones are sent this far ahead with exact times, so that a slow page doesn't upset the rhythm.
const lookahead = 1s

pub var part: Part? = none
pub var position = 0.0
pub var beats_a_minute = 200
var timing: Schedule? = none

live cues = if @part is some(playing) { tune.cues(game.work, playing) } else { [] }

// A key stays down for the first part of its beat.
pub live struck_beat = if @part is not none and @position - @position.floor() < 0.6 {
  @position.floor().to_int()
} else {
  none
}

pub live ringing = @cues.filter(cue => cue.beat == @struck_beat).map(cue => cue.tone)

task stop_for_another_puzzle {
  restart on game.id

  stop()
}

task follow_changes {
  restart on @cues, @beats_a_minute, sound.is_muted

  now = Clock.monotonic()
  take_back(now)
  send_ahead(now)
}

task wait_while_hidden {
  loop {
    await Window.wait_for(["visibilitychange"])
    now = Clock.monotonic()
    take_back(now)
    resume(now)
    send_ahead(now)
  }
}

// A page that's being unloaded is hidden too, but its speaker goes with it, and is left alone.
task end_with_the_page {
  window.on_pagehide(event => if not event.persisted { @timing = none })
}

pub fn set_tempo(tempo: Int) { @beats_a_minute = tempo }

pub fn toggle(wanted: Part) {
  if @part == wanted { stop() } else { perform(wanted) }
}

pub fn stop() {
  perform.stop()
  break_off()
  @part = none
}

pub action perform(wanted: Part) {
  restart if running

  break_off()
  @part = wanted
  beats = @cues.map(cue => cue.beat)
  if beats.min() is some(first) and beats.max() is some(last) { await play_beats(first, last) }
  @timing = none
  @part = none
}

fn break_off() {
  sound.hush()
  @timing = none
}

fn play_beats(first: Int, last: Int) {
  @position = F64(first) - flight_beats
  _ = await Window.next_frame()
  sound.reset_clock()
  @timing = Schedule(first, last, @beats_a_minute, Clock.monotonic())
  loop {
    now = Clock.monotonic()
    send_ahead(now)
    schedule = @timing else return
    @position = schedule.position(now)
    if @position >= schedule.end { return }
    _ = await Window.next_frame()
  }
}

fn send_ahead(now: MonotonicTime) {
  if not Window.is_visible() { return }

  // If the page was held up for longer than the lookahead, the tune waits rather than rushes.
  if @timing?.is_due(now) == true { resume(now) }
  edit schedule = @timing else return
  due = schedule.send(now + lookahead)
  for (beat, time) in due {
    for cue in @cues.filter(it => it.beat == beat) { sound.play_at(cue.tone, time) }
  }
}

// A beat that's about to sound is left alone, since there may be no time to send it again.
fn take_back(now: MonotonicTime) {
  edit schedule = @timing else return
  schedule.take_back(now + sound.notice, @beats_a_minute)
  sound.take_back(now + sound.notice)
}

fn resume(now: MonotonicTime) {
  edit schedule = @timing else return
  schedule.resume(@position, now)
  sound.reset_clock()
}
