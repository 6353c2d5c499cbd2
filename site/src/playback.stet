// Performs the tune, or one ball's part in it. tune.stet says what's heard on each beat, and
// performance.stet when that beat falls on the page's clock. This sends the tones ahead to
// sound.stet, which puts them on the clock of speaker.stet.
import browser
import ./game
import ./performance { Performance }
import ./sound
import ./tune { Part }

// Tones are sent this far ahead with exact times, so that a slow page doesn't upset the rhythm.
const lookahead = 1s

var current: Performance? = none
pub var beats_a_minute = 200

pub live part = @current?.part
pub live position = @current?.position
live cues = if @part is some(playing) { tune.cues(game.work, playing) } else { [] }

// A key stays down for the first part of its beat.
pub live struck_beat = if @position is some(beat) and beat - beat.floor() < 0.6 {
  beat.floor().to_int()
} else {
  none
}

pub live ringing = @cues.filter(cue => cue.beat == @struck_beat).map(cue => cue.tone)

task stop_for_another_puzzle {
  restart on game.id

  stop()
}

task follow_changes {
  restart on @cues, @beats_a_minute

  send_again()
}

// Mute lets no more notes begin, even one that's about to. The tune goes on unheard.
task follow_mute {
  restart on sound.is_muted

  if sound.is_muted { sound.take_back_all() } else { send_again() }
}

task wait_while_hidden {
  loop {
    await Window.wait_for(["visibilitychange"])
    now = Clock.monotonic()
    unsend_later_beats(now)
    resume(now)
    send_ahead(now)
  }
}

// A page that's being unloaded is hidden too, so without this, wait_while_hidden would go on to
// take its tones back. A real speaker wouldn't mind. But the tests' fake one can't be called by
// then, and a test that reloads during a tune would panic. That's also why this doesn't call
// `stop`.
task end_with_the_page {
  window.on_pagehide(event => if not event.persisted { perform.stop() })
}

pub fn set_tempo(tempo: Int) { @beats_a_minute = tempo }

pub fn toggle(wanted: Part) {
  if @part == wanted { stop() } else { perform(wanted) }
}

pub fn stop() {
  perform.stop()
  sound.take_back_all()
}

// There's a performance for just as long as this runs.
pub action perform(wanted: Part) {
  restart if running

  sound.take_back_all()
  sound.reset_clock()
  beats = tune.cues(game.work, wanted).map(cue => cue.beat)
  (some(first), some(last)) = (beats.min(), beats.max()) else return
  @current = Performance(wanted, first, last)
  on_exit(() => { @current = none })

  // Drawing the move that began it may be slow, and mustn't take up the time before the first note.
  _ = await Window.next_frame()
  if edit @current is some(playing) { playing.start(Clock.monotonic(), @beats_a_minute) }
  while play_frame(Clock.monotonic()) { _ = await Window.next_frame() }
}

// Returns false once the performance is over.
fn play_frame(now: MonotonicTime) -> Bool {
  send_ahead(now)
  edit playing = @current else return false
  playing.advance(now)
  not playing.is_over()
}

fn send_ahead(now: MonotonicTime) {
  if not Window.is_visible() { return }

  // If the page was held up for longer than the lookahead, the tune waits rather than rushes.
  if @current?.is_due(now) == true { resume(now) }
  edit playing = @current else return
  due = playing.send(now + lookahead)
  for (beat, time) in due {
    for cue in @cues.filter(it => it.beat == beat) { sound.play_at(cue.tone, time) }
  }
}

fn send_again() {
  now = Clock.monotonic()
  unsend_later_beats(now)
  send_ahead(now)
}

// A beat that's about to sound is left alone, since there may be no time to send it again.
fn unsend_later_beats(now: MonotonicTime) {
  edit playing = @current else return
  playing.replan(now + sound.notice, @beats_a_minute)
  sound.take_back_after(now + sound.notice)
}

fn resume(now: MonotonicTime) {
  edit playing = @current else return
  playing.resume(now)
  sound.reset_clock()
}
