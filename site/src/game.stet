// The puzzle that's open, and the player's moves in it.
import router
import ./puzzle_id { PuzzleId }
import ./setter

pub live id = PuzzleId.parse(router.query("puzzle") else "") else PuzzleId {}
pub live puzzle = setter.set(@id.level, @id.number)
pub live grid = @id.level.grid()
