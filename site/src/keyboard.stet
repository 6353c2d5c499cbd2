// The giant keyboard. Each white key is over its own line on the roll.
import ./game
import ./layout
import ./pitch
import ./playback
import ./sound

pub view Keyboard() {
  <div class="case">
    <div class="keys" role="group" aria-label="Keyboard">
      for key in 0..game.grid.keys { <WhiteKey index={key}/> }
      for key in 0..game.grid.keys - 1 if pitch.has_black_key_after(key) {
        <span class="black" style.left="{layout.width(game.grid, key + 1)}%"></span>
      }
    </div>
  </div>
}

// The keys are only a toy, so Tab passes over them on its way to the notes.
view WhiteKey(index: Int) {
  live tone = playback.ringing.first_where(it => it.key() == index)
  live tint = if @tone is some(:bounce(_, color)) { color.name } else { "none" }

  <button
    class="plain white color-{@tint}"
    class.struck={@tone is not none}
    tabindex="-1"
    on.click={sound.play(:piano(index))}
  >
    {pitch.name(index)}
  </button>
}
