// The puzzle that's open, and the player's moves in it.
import router
import ./ball { Spot }
import ./coloring { Color, Coloring, Mark }
import ./puzzle_id { PuzzleId }
import ./setter

pub live id = PuzzleId.parse(router.query("puzzle") else "") else PuzzleId {}
pub live puzzle = setter.set(@id.level, @id.number)
pub live grid = @id.level.grid()
pub live colors = Color.all.filter(color => color.number() <= @id.level.balls)
pub live work = Coloring(@puzzle.sheet, marks: @marks)
pub live is_solved = @work.is_solved()

// The color that a tap gives to a note.
pub var chosen = Color.red
var marks: List<Mark> = []

task begin_puzzle {
  restart on @id

  @marks = []
  @chosen = :red
}

pub fn choose(color: Color) { @chosen = color }

pub fn tap(spot: Spot) {
  var changed = copy @work
  changed.toggle(Mark { spot, color: @chosen })
  make_move(changed.marks)
}

fn make_move(take new_marks: List<Mark>) {
  @marks = new_marks
  if @work.trail(@chosen) is :steady(_) { choose_free_color() }
}

fn choose_free_color() {
  unused = @colors.first_where(color => @work.trail(color) is :empty)
  unsteady = @colors.first_where(color => @work.trail(color) is not :steady(_))
  @chosen = unused else unsteady else :red
}
