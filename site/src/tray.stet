// The balls to choose from, and what's known of each.
import icons { Icon }
import ./coloring { Color }
import ./game
import ./playback
import ./words

pub view Tray() {
  <ul class="tray" aria-label="Balls">
    for color in game.colors { <BallRow color={color}/> }
  </ul>
}

view BallRow(color: Color) {
  live trail = game.work.trail(color)
  live is_playing = playback.part == some(:solo(color))

  <li class="color-{color.name}" class.faulty={@trail is :faulty(_)}>
    <button
      id="choose-{color.name}"
      class="plain choose"
      aria-label="{color.title} ball"
      aria-describedby="summary-{color.name}"
      aria-pressed={color == game.chosen}
      on.click={game.choose(color)}
    >
      <span class="ball">"{color.number()}"</span>
      <span id="summary-{color.name}" class="summary" class.muted={@trail is :empty}>
        {words.summary(game.work, color)}
      </span>
      if @trail is :faulty(_) { <Icon name={icons.triangle_alert}/> }
    </button>
    if @trail is :steady(_) and not game.work.is_crossed_out(color) {
      <button class="pill" aria-label="Cross out the {color.name} ball" on.click={cross_out(color)}>
        "Cross out"
      </button>
    }
    <button
      class="ghost icon solo"
      aria-label="Hear the {color.name} ball alone"
      aria-pressed={@is_playing}
      data-tip="Hear it alone"
      disabled={@trail is :empty}
      on.click={playback.toggle(:solo(color))}
    >
      <Icon name={if @is_playing { icons.square } else { icons.headphones }}/>
    </button>
  </li>
}

// The button goes once it's pressed, so the focus moves to the ball that's now in hand.
fn cross_out(color: Color) {
  game.cross_out_color(color)
  focus_ball_in_hand()
}

pub fn focus_ball_in_hand() { Window.focus("choose-{game.chosen.name}") }
