import icons { Icon }
import ./coach
import ./game
import ./playback
import ./sound

pub view ListeningTools() {
  <div class="toolbar">
    <button class="play" on.click={playback.toggle(:everyone)}>
      if playback.part is some(:everyone) {
        <Icon name={icons.square}/>
        "Stop"
      } else {
        <Icon name={icons.play}/>
        "Play all"
      }
    </button>
    <label class="tempo">
      "Tempo"
      <input
        type="range"
        min="80"
        max="360"
        step="20"
        value={playback.beats_a_minute}
        on.input={playback.set_tempo(value)}
      />
    </label>
    <Tool label={if sound.is_muted { "Unmute" } else { "Mute" }} on.click={sound.toggle()}>
      <Icon name={if sound.is_muted { icons.volume_x } else { icons.volume_2 }}/>
    </Tool>
  </div>
}

pub view SolvingTools() {
  <div class="toolbar">
    <button id="hint" class="hint" disabled={game.is_solved} on.click={coach.ask()}>
      <Icon name={icons.lightbulb}/>
      {coach.button_label}
    </button>
    <Tool label="Undo" disabled={not game.can_undo} on.click={game.undo_move()}>
      <Icon name={icons.undo_2}/>
    </Tool>
    <Tool label="Redo" disabled={not game.can_redo} on.click={game.redo_move()}>
      <Icon name={icons.redo_2}/>
    </Tool>
    <Tool label="Start over" disabled={not game.can_clear} on.click={game.clear()}>
      <Icon name={icons.eraser}/>
    </Tool>
  </div>
}

view Tool(label: Str, children: view(), ...button) {
  <button class="ghost icon" aria-label={label} data-tip={label} ...>children()</button>
}
