// Names a puzzle in the page's address, as in "sextet-12".
import ./level { Level }

pub const puzzles_per_level = 999

pub type Number = Int where 1 <= it <= puzzles_per_level

pub data PuzzleId { level: Level = :trio, number: Number = 1 }

pub fn PuzzleId.name(self) -> Text { "{@level.name}-{@number}" }

pub fn PuzzleId.title(self) -> Text { "{@level.title} No. {@number}" }

pub fn PuzzleId.parse(name: Str) -> PuzzleId? {
  (level, some(number)) = name.cut('-') else return none
  PuzzleId { level: try Level.from_name(level), number: try Number.of(try number.to_int()) }
}

pub fn PuzzleId.plus(self, steps: Int) -> PuzzleId? {
  PuzzleId { ..self, number: try Number.of(@number + steps) }
}

pub proof fn name_reads_back(id: PuzzleId) { claim PuzzleId.parse(id.name()) == id }

test "a name reads back" (id: PuzzleId) { expect PuzzleId.parse(id.name()) == id }

expect PuzzleId.parse(each("", "trio", "trio-0", "trio-1000", "duet-1", "trio-x")) is none
