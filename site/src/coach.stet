// Gives a hint out a little at a time: where to look, then how the ball moves, then the ball
// itself.
import ./aim
import ./game
import ./hints { Hint }

pub var hint: Hint? = none
pub var shows_gait = false

pub live button_label = match @hint {
  some(:step(_)) => if @shows_gait { "Show me" } else { "Tell me more" }
  else => "Hint"
}

task forget_after_a_move {
  restart on game.work

  @hint = none
  @shows_gait = false
}

pub fn ask() {
  aim.cancel()
  match @hint {
    some(:step(step)) => if @shows_gait { game.throw(step.ball) } else { @shows_gait = true }
    else => @hint = hints.find(game.puzzle, game.work)
  }
}
