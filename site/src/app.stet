import widgets/tooltips
import ./commands
import ./desk { Desk }
import ./game
import ./masthead { Masthead }
import ./roll { Roll }

view Page() {
  <main
    class="dark"
    style.--keys={game.grid.keys}
    style.--beats={game.grid.beats}
    on.keydown={commands.press(event)}
  >
    <Masthead/>
    <div class="instrument">
      <Roll/>
    </div>
    <Desk/>
    <tooltips.Tooltips/>
  </main>
}
