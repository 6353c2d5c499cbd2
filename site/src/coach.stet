// Gives a hint out a little at a time: where to look, then each ball that it can't be, then how the
// ball moves, then the ball itself.
import ./aim
import ./game
import ./hint_detail { Detail }
import ./hints { Hint }

pub var hint: Hint? = none
var presses: Size = 0

pub live detail: Detail = if @hint is some(hint) {
  hint_detail.after_presses(hint, @presses)
} else {
  :opening
}

pub live button_label = match @hint {
  some(:step(_)) => if @detail is :gait { "Show me" } else { "Tell me more" }
  else => "Hint"
}

task forget_after_a_move {
  restart on game.work, game.has_extra_smudge

  @hint = none
  @presses = 0
}

pub fn ask() {
  aim.end_throw_but_not_tap()
  match @hint {
    some(:step(step)) => if @detail is :gait { game.throw(step.ball) } else { @presses += 1 }
    else => @hint = hints.find(game.puzzle, game.work)
  }
}
