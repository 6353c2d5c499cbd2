// The puzzle that's open, and the player's moves in it.
import router
import storage
import extra/undo
import ./ball { Ball, Spot }
import ./coloring { Color, Coloring, Mark }
import ./extra_smudge
import ./hand { Hand }
import ./playback
import ./progress { Progress }
import ./puzzle_id { PuzzleId }
import ./setter
import ./sound

live saved = storage.slot("progress", Progress(), on.outside_change: yield_to_another_tab())
live saved_switch = storage.slot("has_extra_smudge", false)
live addressed = PuzzleId.parse(router.query("puzzle") else "")

pub live record = @saved.value
pub live id = @addressed else PuzzleId.parse(@record.latest) else PuzzleId {}
pub live has_extra_smudge = @saved_switch.value

pub live puzzle = if @has_extra_smudge {
  extra_smudge.add(@published, @id.number)
} else {
  @published
}

pub live grid = @id.level.grid()
pub live colors = Color.all.filter(color => color.number() <= @id.level.balls)

live published = setter.set(@id.level, @id.number)
live attempt = @record.attempt(@id)

pub live work = Coloring(
  @puzzle.sheet,
  marks: @attempt.marks.filter(mark => @colors.has(mark.color)),
  crossed_out: @attempt.crossed_out,
)

pub live chosen = @held.color
pub live is_solved = @work.is_solved()
pub live has_been_solved = @attempt.is_solved
pub live can_clear = not @work.marks.is_empty() or not @work.crossed_out.is_empty()
pub live can_undo = @history.can_undo()
pub live can_redo = @history.can_redo()

pub var held = Hand {}
var history = undo.History<Position>.new()
var last_saved = Position {}

data Position { marks: List<Mark> = [], crossed_out: List<Ball> = [], held: Hand = Hand {} }

fn Position.of(work: Coloring, held: Hand) -> Position {
  Position { marks: work.marks, crossed_out: work.crossed_out, held }
}

task begin_puzzle {
  restart on @id

  @history.clear()
  @held = hand.at_opening(@work, @colors)
}

// This follows the switch, and not its handler, since another tab can switch it too.
task forget_moves_after_switching {
  restart on @has_extra_smudge

  @history.clear()
}

// With the puzzle in the address, it can be shared, and another tab's moves can't switch it.
task name_puzzle {
  run while @addressed is none

  router.replace("?puzzle={@id.name()}")
}

// Switching saves no work, so whatever `work` leaves out is kept until the next move.
pub fn set_extra_smudge(is_on: Bool) { @saved_switch.set(is_on) }

pub fn choose(color: Color) { @held = Hand { color } }

pub fn tap(spot: Spot) {
  var changed = copy @work
  mark = Mark { spot, color: @held.color_for_tap(@work, spot, @colors) }
  changed.toggle(mark)
  sound.play(if changed.marks.has(mark) { :bounce(spot.key, mark.color) } else { :piano(spot.key) })
  make_move(Position.of(changed, hand.after_tap(mark.color, changed, @colors)))
  show_off(mark.color)
}

pub fn throw(ball: Ball) {
  var changed = copy @work
  color = @held.color_for_throw(@work, ball, @colors)
  changed.throw(ball, color)
  make_move(Position.of(changed, hand.pass_on(@chosen, changed, @colors)))
  show_off(color)
}

pub fn cross_out_color(color: Color) {
  :steady(ball) = @work.trail(color) else return
  var changed = copy @work
  changed.rub_out(color)
  changed.cross_out(ball)
  make_move(Position.of(changed, Hand { color }))
}

pub fn cross_out(ball: Ball) {
  var changed = copy @work
  changed.cross_out(ball)
  make_move(Position.of(changed, @held))
}

pub fn restore(ball: Ball) {
  var changed = copy @work
  changed.restore(ball)
  make_move(Position.of(changed, @held))
}

pub fn clear() { make_move(Position {}) }

pub fn undo_move() {
  var position = current_position()
  if @history.undo(edit position) { go_to(position) }
}

pub fn redo_move() {
  var position = current_position()
  if @history.redo(edit position) { go_to(position) }
}

fn make_move(position: Position) {
  if Set.of(position.marks) == Set.of(@work.marks) and position.crossed_out == @work.crossed_out {
    return
  }

  @history.record(current_position())
  go_to(position)
}

fn show_off(color: Color) {
  if @is_solved {
    playback.perform(:everyone)
  } else if @work.trail(color) is :steady(_) {
    playback.perform(:solo(color))
  }
}

fn current_position() -> Position { Position.of(@work, @held) }

fn go_to(position: Position) {
  save(position)
  @held = position.held
}

fn save(position: Position) {
  open_id = @id
  changed = Coloring(@puzzle.sheet, marks: position.marks, crossed_out: position.crossed_out)
  @saved.change(it => it.record(open_id, changed))
  @last_saved = position
}

// Undo would erase another tab's moves in this puzzle, so it starts afresh after them.
fn yield_to_another_tab() {
  if @work.marks != @last_saved.marks or @work.crossed_out != @last_saved.crossed_out {
    @history.clear()
  }
}
