// The list of the balls that the player has crossed out.
import ./ball { Ball }
import ./game
import ./tray
import ./words

// The count is always there for a screen reader, which then tells of each change to the list.
pub view CrossedOutList() {
  live balls = game.work.crossed_out

  <h3 aria-live="polite" class.sr-only={@balls.is_empty()}>
    "{@balls.size.with_noun("ball", "balls")} crossed out"
  </h3>
  if not @balls.is_empty() {
    <ul class="crossed-out" aria-label="Crossed-out balls">
      for i, ball in @balls key ball {
        <li>
          <Name ball={ball}/>
          <button
            id="restore-{i}"
            class="pill"
            aria-label="Restore: {words.ball_name(ball)}"
            on.click={restore(ball, i)}
          >
            "Restore"
          </button>
        </li>
      }
    </ul>
  }
}

// On a narrow screen, the name breaks after its comma.
view Name(ball: Ball) {
  name = words.ball_name(ball)
  (start, some(gait)) = name.cut_text(", ") else panic("a ball's name has a comma")

  <span class="name">"{start}, " <span class="gait">{gait}</span></span>
}

// The focus moves to the nearest entry that's left, or else back to the tray.
fn restore(ball: Ball, position: Int) {
  game.restore(ball)
  left = game.work.crossed_out.size
  if left == 0 {
    tray.focus_ball_in_hand()
  } else {
    Window.focus("restore-{min(position, left - 1)}")
  }
}
