// What's kept between visits.
import json { Json }
import ./coloring { Mark }
import ./level { Level }
import ./puzzle_id { PuzzleId, puzzles_per_level }

pub data Attempt { marks: List<Mark> = [], is_solved: Bool = false }

// Puzzles go by their names. `latest` is the one in which the last move was made.
pub type Progress { attempts: Map<Text, Attempt> = Map(), pub readonly latest: Text = "" }
  // Nothing takes away a puzzle's "Solved".
  claim every method { keeps_solved(old self, self) }

spec fn keeps_solved(before: Progress, after: Progress) -> Bool {
  every id: PuzzleId {
    after.attempt(id).is_solved or not before.attempt(id).is_solved
  }
}

Attempt is Json
pub Progress is Json

pub fn Progress.new() -> Progress { Progress {} }

pub fn Progress.attempt(self, id: PuzzleId) -> Attempt { @attempts.get(id.name()) else Attempt {} }

pub fn Progress.record(edit self, id: PuzzleId, take attempt: Attempt) {
  claim @attempt(id) == attempt

  // A move in one puzzle never touches the work that's kept for another.
  claim every other: PuzzleId { other == id or @attempt(other) == (old self).attempt(other) }

  @attempts[id.name()] = attempt
  @latest = id.name()
}

pub fn Progress.first_unsolved(self, level: Level) -> PuzzleId {
  for number in 1..=puzzles_per_level {
    id = PuzzleId { level, number }
    if not @attempt(id).is_solved { return id }
  }

  PuzzleId { level }
}
