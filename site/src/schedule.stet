// When each beat of a performance falls, and which beats have been sent to the speaker.
import ./flight { flight_beats }

// The tune is at `beat` at `time`, and moves on evenly from there.
data Pace { beat: F64, time: MonotonicTime, beats_a_minute: Int }

// `sent` has the times that were given to the beats from `first` on.
pub type Schedule { first: Int, pub readonly end: F64, pace: Pace, sent: List<MonotonicTime> = [] }

// The balls are in the air for a while before the first beat, and after the last.
pub fn Schedule.new(first: Int, last: Int, beats_a_minute: Int, now: MonotonicTime) -> Schedule {
  pace = Pace { beat: F64(first) - flight_beats, time: now, beats_a_minute }
  Schedule { first, end: F64(last) + flight_beats, pace }
}

pub fn Schedule.position(self, time: MonotonicTime) -> F64 {
  @pace.beat + (time - @pace.time).float_seconds() * F64(@pace.beats_a_minute) / 60.0
}

// Whether a beat that hasn't been sent falls before this time.
pub fn Schedule.is_due(self, time: MonotonicTime) -> Bool {
  F64(@next_beat()) < min(@position(time), @end)
}

// Gives each beat that's due before this time, with its own, and counts it as sent.
pub fn Schedule.send(edit self, until: MonotonicTime) -> List<(Int, MonotonicTime)> {
  var due = List<(Int, MonotonicTime)>()
  while @is_due(until) {
    seconds = (F64(@next_beat()) - @pace.beat) * 60.0 / F64(@pace.beats_a_minute)
    time = @pace.time + (Duration.from_float_seconds(seconds) else panic("a tempo is above 0"))
    due.push((@next_beat(), time))
    @sent.push(time)
  }

  due
}

// The beats after this time have to be sent again, and come at this tempo.
pub fn Schedule.take_back(edit self, after: MonotonicTime, beats_a_minute: Int) {
  @sent.retain(time => time <= after)
  @pace = Pace { beat: @position(after), time: after, beats_a_minute }
}

// Goes on from this position, or from the last beat that was sent if that's further on.
pub fn Schedule.resume(edit self, position: F64, now: MonotonicTime) {
  @pace = Pace { ..@pace, beat: max(position, F64(@next_beat() - 1)), time: now }
}

fn Schedule.next_beat(self) -> Int { @first + @sent.size }
