// Dragging from one note to another throws a whole ball through them.
import ./ball { Spot }
import ./game
import ./layout { Point }
import ./verdict { Verdict }

// A finger rolls a little as it taps. On a small phone, the next spot is about twice this far.
const slip_pixels = 10.0

// `tip` is none until the pointer has left the note on which it was pressed, by more than a slip.
pub data Drag {
  pointer: Int,
  from: Spot,
  pressed_at: (F64, F64),
  tip: Point? = none,
  can_throw: Bool = true,
}

pub var drag: Drag? = none
var refused: Verdict? = none

// Whether the click that ends the latest press counts.
var is_a_tap = true

// The throw that's being aimed, or else the one that has just been refused.
pub live preview = if @drag is some(drag) { aimed_by(drag) } else { @refused }

task forget_after_a_move {
  restart on game.work, game.chosen

  drop_throw()
}

fn aimed_by(held: Drag) -> Verdict? {
  to = try layout.nearest_spot(game.puzzle.sheet, try held.tip)
  if to == held.from { return none }
  ends = [held.from, to].sorted_by(spot => spot.beat)
  verdict.judge(game.puzzle.sheet, ends[0], ends[1], game.work.crossed_out)
}

pub fn press(from: Spot, event: PointerEvent) {
  if event.button != 0 { return }
  @drag = Drag { pointer: event.id, from, pressed_at: (event.client_x, event.client_y) }
  @refused = none
  @is_a_tap = true
}

// The event has to be the grid's own, since it's measured from that element.
pub fn move(event: PointerEvent) {
  held = @drag else return
  if held.pointer != event.id { return }
  tip = Point { x: 100.0 * event.x / event.width, y: 100.0 * event.y / event.height }
  (across, down) = (event.client_x - held.pressed_at.0, event.client_y - held.pressed_at.1)
  is_a_slip = (across * across + down * down).sqrt() <= slip_pixels
  if not is_a_slip and layout.nearest_spot(game.puzzle.sheet, tip) != held.from {
    @is_a_tap = false
  }

  if held.can_throw and not @is_a_tap { @drag = Drag { ..held, tip } }
}

pub fn release(event: PointerEvent) {
  held = @drag else return
  if held.pointer != event.id { return }
  aimed = aimed_by(held)
  @drag = none
  if aimed is some(:accepted(ball)) { game.throw(ball) } else { @refused = aimed }
}

// A press that's under way is still followed, since it's a tap only if it stays on its note.
pub fn drop_throw() {
  if @drag is some(held) { @drag = Drag { ..held, tip: none, can_throw: false } }
  @refused = none
}

pub fn call_off() {
  if @drag is not none { @is_a_tap = false }
  @drag = none
  @refused = none
}

// The browser ends a press with a click on the note where it began. A key's click has no count.
pub fn click(spot: Spot, event: PointerEvent) {
  if @is_a_tap or event.click_count == 0 { game.tap(spot) }
}
