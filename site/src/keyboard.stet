// The giant keyboard. Each white key is over its own line on the roll.
import widgets/list_keys
import ./game
import ./layout
import ./pitch
import ./playback
import ./sound

pub view Keyboard() {
  <div class="case">
    <div class="keys" role="group" aria-label="Keyboard">
      for key in 0..game.grid.keys { <WhiteKey index={key}/> }
      for key in 0..game.grid.keys - 1 if pitch.has_black_key_after(key) {
        <span class="black" style.left="{layout.width(game.grid, key + 1)}%"></span>
      }
    </div>
  </div>
}

// Tab stops on just the first key, so that the notes are near, and the arrows reach the rest.
view WhiteKey(index: Int) {
  live tone = playback.ringing.first_where(it => it.key() == index)
  live tint = if @tone is some(:bounce(_, color)) { color.name } else { "none" }

  <button
    id="key-{index}"
    class="plain white color-{@tint}"
    class.struck={@tone is not none}
    tabindex={if index == 0 { 0 } else { -1 }}
    on.click={sound.play(:piano(index))}
    on.keydown={move_along(index, event)}
  >
    {pitch.name(index)}
  </button>
}

fn move_along(from: Size, event: KeyEvent) {
  // Alt and an arrow is the browser's Back or Forward.
  if event.alt or event.meta { return }
  move = list_keys.move_for(event.key, :row) else return
  to = list_keys.item_after(move, from, game.grid.keys, :stop, _ => true) else return
  event.prevent_default()
  Window.focus("key-{to}")
}
