// Follows a press on a note. It's a tap, or else a drag to another note, which throws a whole ball
// through the two.
import ./ball { Spot }
import ./game
import ./layout { Point }
import ./press { Grip, Press }
import ./verdict { Verdict }

// A finger rolls a little as it taps. On a small phone, the next spot is about twice this far.
const slip_pixels = 10.0

pub var state = Press.idle

// The verdict on the throw that's being aimed, or else on the one that has just been refused.
pub live preview: Verdict? = match @state {
  :aiming(grip, tip) => judge_aim(grip.from, tip)
  :refused(refusal) => refusal
  else => none
}

task forget_after_a_move {
  restart on game.work, game.chosen

  end_throw_but_not_tap()
}

fn judge_aim(from: Spot, tip: Point) -> Verdict? {
  to = try layout.nearest_spot(game.puzzle.sheet, tip)
  if to == from { return none }
  ends = [from, to].sorted_by(spot => spot.beat)
  verdict.judge(game.puzzle.sheet, ends[0], ends[1], game.work.crossed_out)
}

pub fn begin(from: Spot, event: PointerEvent) {
  if event.button != 0 { return }
  @state =
    :tap_or_throw(Grip { pointer: event.id, from, pressed_at: (event.client_x, event.client_y) })
}

// The event has to be the grid's own, since it's measured from that element.
pub fn move(event: PointerEvent) {
  grip = @state.grip() else return
  if grip.pointer != event.id { return }
  tip = Point { x: 100.0 * event.x / event.width, y: 100.0 * event.y / event.height }
  (across, down) = (event.client_x - grip.pressed_at.0, event.client_y - grip.pressed_at.1)
  is_a_slip = (across * across + down * down).sqrt() <= slip_pixels
  is_off_its_note = not is_a_slip and layout.nearest_spot(game.puzzle.sheet, tip) != grip.from
  @state = @state.moved(tip, is_off_its_note)
}

pub fn release(event: PointerEvent) {
  if @state.grip()?.pointer != event.id { return }
  aimed = @preview
  @state = @state.released(aimed)
  if aimed is some(:accepted(ball)) { game.throw(ball) }
}

pub fn end_throw_but_not_tap() { @state = @state.without_its_throw() }

pub fn call_off_press() { @state = @state.called_off() }

// A key's click has no count, and belongs to no press.
pub fn click(spot: Spot, event: PointerEvent) {
  if @state.is_a_tap() or event.click_count == 0 { game.tap(spot) }
}
