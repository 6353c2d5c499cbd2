import widgets/tooltips
import ./commands
import ./desk { Desk }
import ./game
import ./keyboard { Keyboard }
import ./masthead { Masthead }
import ./roll { Roll }
import ./speaker { Speaker, Synthesizer }
import ./stage { Stage }

with Speaker = Synthesizer {}

view Page() {
  <main
    class="dark"
    style.--keys={game.grid.keys}
    style.--beats={game.grid.beats}
    on.keydown={commands.press(event)}
  >
    <Masthead/>
    <div class="instrument">
      <Stage/>
      <Keyboard/>
      <Roll/>
    </div>
    <Desk/>
    <tooltips.Tooltips/>
  </main>
}
