// The keyboard shortcuts.
import widgets/shortcuts { Command }
import ./aim
import ./coach
import ./coloring { Color }
import ./game
import ./playback

pub type Action = choose(Color) | play_all | play_chosen | hint | undo | redo | call_off

pub const general: List<Command<Action>> = [
  Command { id: :play_all, label: "Play all, or stop", keys: "p" },
  Command { id: :play_chosen, label: "Hear the chosen ball alone", keys: "s" },
  Command { id: :hint, label: "Hint", keys: "h" },
  Command { id: :undo, label: "Undo", keys: "mod+z" },
  Command { id: :redo, label: "Redo", keys: "mod+shift+z" },
  Command { id: :call_off, label: "Call off a throw", keys: "escape" },
]

live picks = game.colors.map(color => Command {
  id: Action.choose(color),
  label: color.title,
  keys: "{color.number()}",
})

var listener = shortcuts.Listener()

pub fn press(event: KeyEvent) {
  wanted = @listener.press(event, general + @picks) else return

  // Otherwise a key that's held too long would run through the hints, or flip Play and Stop.
  if event.repeat and wanted is not :undo | :redo { return }
  match wanted {
    :choose(color) => game.choose(color)
    :play_all => playback.toggle(:everyone)
    :play_chosen => playback.toggle(:solo(game.chosen))
    :hint => coach.ask()
    :undo => game.undo_move()
    :redo => game.redo_move()
    :call_off => aim.call_off_press()
  }
}
