// One playing of a part: how far it has got, when each beat falls on the page's clock, and which
// beats have been sent to the speaker.
import ./flight { flight_beats }
import ./tune { Part }

// The tune is at `beat` at `time`, and moves on evenly from there.
data Pace { beat: F64, time: MonotonicTime, beats_a_minute: Int }

fn Pace.beat_at(self, time: MonotonicTime) -> F64 {
  @beat + (time - @time).float_seconds() * F64(@beats_a_minute) / 60.0
}

fn Pace.time_of(self, beat: Int) -> MonotonicTime {
  seconds = (F64(beat) - @beat) * 60.0 / F64(@beats_a_minute)
  @time + (Duration.from_float_seconds(seconds) else panic("a tempo is above 0"))
}

pub type Performance {
  pub readonly part: Part,
  pub readonly position: F64,  // This is the beat that the picture shows.
  first: Int,
  end: F64,
  pace: Pace? = none,              // Until it has started there's none, and no beat is due.
  sent: List<MonotonicTime> = [],  // These times were given to the beats from `first` on.
}

// The balls are in the air for a while before the first beat, and after the last.
pub fn Performance.new(part: Part, first: Int, last: Int) -> Performance {
  Performance { part, position: F64(first) - flight_beats, first, end: F64(last) + flight_beats }
}

pub fn Performance.start(edit self, now: MonotonicTime, beats_a_minute: Int) {
  @pace = Pace { beat: @position, time: now, beats_a_minute }
}

pub fn Performance.advance(edit self, now: MonotonicTime) {
  if @pace is some(pace) { @position = pace.beat_at(now) }
}

pub fn Performance.is_over(self) -> Bool { @position >= @end }

// Whether a beat that hasn't been sent falls before this time.
pub fn Performance.is_due(self, time: MonotonicTime) -> Bool {
  @pace is some(pace) and F64(@next_beat()) < min(pace.beat_at(time), @end)
}

// Gives each beat that's due before this time, with its own, and counts it as sent.
pub fn Performance.send(edit self, until: MonotonicTime) -> List<(Int, MonotonicTime)> {
  pace = @pace else return []
  var due = List<(Int, MonotonicTime)>()
  while @is_due(until) {
    time = pace.time_of(@next_beat())
    due.push((@next_beat(), time))
    @sent.push(time)
  }

  due
}

// The beats after this time have to be sent again, and come at this tempo.
pub fn Performance.replan(edit self, after: MonotonicTime, beats_a_minute: Int) {
  pace = @pace else return
  @sent.retain(time => time <= after)
  @pace = Pace { beat: pace.beat_at(after), time: after, beats_a_minute }
}

// Goes on from what the picture shows, or from the last beat that was sent if that's further on.
pub fn Performance.resume(edit self, now: MonotonicTime) {
  pace = @pace else return
  @pace = Pace { ..pace, beat: max(@position, F64(@next_beat() - 1)), time: now }
}

fn Performance.next_beat(self) -> Int { @first + @sent.size }
