// The panel beside the roll, with the page's advice and its controls.
import ./aim
import ./coach
import ./crossed_out { CrossedOutList }
import ./game
import ./help { Rules }
import ./toolbar { ListeningTools, SolvingTools }
import ./tray { Tray }
import ./words

pub view Desk() {
  <div class="desk">
    <Prompter/>
    <SolvingTools/>
    <ListeningTools/>
    <Tray/>
    <CrossedOutList/>
    <Rules/>
  </div>
}

view Prompter() {
  <div class="prompter" class.solved={game.is_solved}>
    <p role="status">
      if aim.preview is some(trail) {
        {words.verdict(trail)}
      } else if coach.hint is some(hint) {
        {words.hint(hint, game.puzzle.sheet, coach.shows_gait)}
      } else if game.is_solved {
        <strong>"Bravo! "</strong>
        "All {game.puzzle.sheet.notes.size} notes have found their ball."
      } else {
        {words.advice(game.work, game.held, game.colors.size)}
      }
    </p>
    if game.is_solved and game.id.plus(1) is some(next) {
      <a class="button" href="?puzzle={next.name()}">"Next puzzle"</a>
    }
  </div>
}
