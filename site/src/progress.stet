// What's kept between visits.
import json { Json }
import ./ball { Ball }
import ./coloring { Coloring, Mark }
import ./level { Level }
import ./puzzle_id { PuzzleId, puzzles_per_level }

// `is_solved` says that the coloring has been the answer at some time, whatever the marks are now.
pub data Attempt { marks: List<Mark> = [], crossed_out: List<Ball> = [], is_solved: Bool = false }

// Puzzles go by their names. `latest` is the one in which the last move was made.
pub type Progress { attempts: Map<Text, Attempt> = Map(), pub readonly latest: Text = "" }
  // Nothing takes away a puzzle's "Solved".
  claim every method { keeps_solved(old self, self) }

spec fn keeps_solved(before: Progress, after: Progress) -> Bool {
  every id: PuzzleId {
    after.attempt(id).is_solved or not before.attempt(id).is_solved
  }
}

Attempt is Json
pub Progress is Json

pub fn Progress.new() -> Progress { Progress {} }

pub fn Progress.attempt(self, id: PuzzleId) -> Attempt { @attempts.get(id.name()) else Attempt {} }

pub fn Progress.record(edit self, id: PuzzleId, work: Coloring) {
  claim @attempt(id).marks == work.marks and @attempt(id).crossed_out == work.crossed_out
  claim @attempt(id).is_solved == ((old self).attempt(id).is_solved or work.is_solved())

  // A move in one puzzle never touches the work that's kept for another.
  claim every other: PuzzleId { other == id or @attempt(other) == (old self).attempt(other) }

  is_solved = @attempt(id).is_solved or work.is_solved()
  @attempts[id.name()] = Attempt { marks: work.marks, crossed_out: work.crossed_out, is_solved }
  @latest = id.name()
}

pub fn Progress.first_unsolved(self, level: Level) -> PuzzleId {
  claim result.level == level

  // It's the first that has never been solved, or else No. 1.
  claim every id: PuzzleId {
    if id.level == level and not @attempt(id).is_solved {
      not @attempt(result).is_solved and result.number <= id.number
    }
  }

  for number in 1..=puzzles_per_level {
    id = PuzzleId { level, number }
    if not @attempt(id).is_solved { return id }
  }

  PuzzleId { level }
}
