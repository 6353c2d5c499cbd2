// The puzzle that's open, and the player's moves in it.
import router
import storage
import extra/undo
import ./ball { Ball, Spot }
import ./coloring { Color, Coloring, Mark }
import ./hand { Hand }
import ./playback
import ./progress { Progress }
import ./puzzle_id { PuzzleId }
import ./setter
import ./sound

live saved = storage.slot("progress", Progress(), on.outside_change: yield_to_another_tab())
live addressed = PuzzleId.parse(router.query("puzzle") else "")

pub live record = @saved.value
pub live id = @addressed else PuzzleId.parse(@record.latest) else PuzzleId {}
pub live puzzle = setter.set(@id.level, @id.number)
pub live grid = @id.level.grid()
pub live colors = Color.all.filter(color => color.number() <= @id.level.balls)

pub live work =
  Coloring(@puzzle.sheet, marks: @record.attempt(@id).marks.filter(mark => @colors.has(mark.color)))

pub live chosen = @held.color
pub live is_solved = @work.is_solved()
pub live has_been_solved = @record.attempt(@id).is_solved
pub live can_undo = @history.can_undo()
pub live can_redo = @history.can_redo()

pub var held = Hand {}
var history = undo.History<Position>.new()
var last_saved: List<Mark> = []

data Position { marks: List<Mark>, held: Hand }

task begin_puzzle {
  restart on @id

  @history.clear()
  @held = Hand { color: @work.free_color(@colors) else :red }
}

// With the puzzle in the address, it can be shared, and another tab's moves can't switch it.
task name_puzzle {
  run while @addressed is none

  router.replace("?puzzle={@id.name()}")
}

pub fn choose(color: Color) { @held = Hand { color } }

pub fn tap(spot: Spot) {
  var changed = copy @work
  mark = Mark { spot, color: @held.color_for_tap(@work, spot, @colors) }
  changed.toggle(mark)
  sound.play(if changed.marks.has(mark) { :bounce(spot.key, mark.color) } else { :piano(spot.key) })
  make_move(Position { marks: changed.marks, held: hand.after_tap(mark.color, changed, @colors) })
  show_off(mark.color)
}

pub fn throw(ball: Ball) {
  var changed = copy @work
  color = color_for(ball)
  changed.throw(ball, color)
  make_move(Position { marks: changed.marks, held: hand.pass_on(@chosen, changed, @colors) })
  show_off(color)
}

pub fn color_for(ball: Ball) -> Color {
  @work.color_for(ball, @colors, @held.color_for_another_ball(@work, @colors))
}

pub fn clear() { make_move(Position { marks: [], held: Hand {} }) }

pub fn undo_move() {
  var position = current_position()
  if @history.undo(edit position) { go_to(position) }
}

pub fn redo_move() {
  var position = current_position()
  if @history.redo(edit position) { go_to(position) }
}

fn make_move(position: Position) {
  if Set.of(position.marks) == Set.of(@work.marks) { return }
  @history.record(current_position())
  go_to(position)
}

fn show_off(color: Color) {
  if @is_solved {
    playback.perform(:everyone)
  } else if @work.trail(color) is :steady(_) {
    playback.perform(:solo(color))
  }
}

fn current_position() -> Position { Position { marks: @work.marks, held: @held } }

fn go_to(position: Position) {
  save(position.marks)
  @held = position.held
}

fn save(marks: [Mark]) {
  open_id = @id
  changed = Coloring(@puzzle.sheet, marks: marks)
  @saved.change(it => it.record(open_id, changed))
  @last_saved = marks
}

// Undo would erase another tab's moves in this puzzle, so it starts afresh after them.
fn yield_to_another_tab() {
  if @work.marks != @last_saved { @history.clear() }
}
