// The panel beside the roll, with the page's advice and its controls.
import ./aim
import ./ball { Ball }
import ./coach
import ./crossed_out { CrossedOutList }
import ./game
import ./help { Rules }
import ./toolbar { ListeningTools, SolvingTools }
import ./tray { Tray }
import ./words

pub view Desk() {
  <div class="desk">
    <Prompter/>
    <SolvingTools/>
    <ListeningTools/>
    <Tray/>
    <CrossedOutList/>
    <Rules/>
  </div>
}

view Prompter() {
  <div class="prompter" class.solved={game.is_solved}>
    <p id="advice" role="status">
      if aim.preview is some(verdict) {
        {words.verdict(verdict)}
      } else if coach.hint is some(hint) {
        {words.hint(hint, game.puzzle.sheet, coach.detail)}
      } else if game.is_solved {
        <strong>"Bravo! "</strong>
        "All {game.puzzle.sheet.notes.size} notes have found their ball."
      } else {
        {words.advice(game.work, game.held, game.colors.size)}
      }
    </p>
    if aim.preview is none and coach.detail is :rival(rival) {
      <button class="pill" aria-describedby="advice" on.click={cross_out(rival.ball)}>
        "Cross it out"
      </button>
    }
    if game.is_solved and game.id.plus(1) is some(next) {
      <a class="button" href="?puzzle={next.name()}">"Next puzzle"</a>
    }
  </div>
}

// The button goes with its hint, so the focus moves to where the next hint is asked for.
fn cross_out(rival: Ball) {
  game.cross_out(rival)
  Window.focus("hint")
}
