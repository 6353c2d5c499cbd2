// The ball that the player holds, and when it's passed on for the next.
import ./ball { Ball, Spot }
import ./candidates
import ./coloring { Color, Coloring, could_play, is_complete, is_unused }

// A ball's last three notes are a steady ball too. So a ball that taps have made steady lingers
// if it could have more bounces, and the next tap shows whether the player is done with it.
pub data Hand { color: Color = :red, is_lingering: Bool = false }

pub fn Hand.color_for_tap(self, work: Coloring, spot: Spot, colors: [Color]) -> Color {
  claim @is_lingering or result == @color

  // A note that fits the ball in hand always goes to it.
  claim every ball: Ball {
    if could_play(work, ball, @color) and ball.bounces(work.sheet.grid).has(spot) {
      result == @color
    }
  }

  fits = possible_balls(work, @color).any(ball => ball.bounces(work.sheet.grid).has(spot))
  if fits { @color } else { @color_for_another_ball(work, colors) }
}

pub fn Hand.color_for_another_ball(self, work: Coloring, colors: [Color]) -> Color {
  if @is_lingering { pass_on(@color, work, colors).color } else { @color }
}

// `work` is what a tap in this color has left.
pub fn after_tap(color: Color, work: Coloring, colors: [Color]) -> Hand {
  claim if work.trail(color) is not :steady(_) { result == Hand { color } }

  // The ball stays in hand for as long as it could have a bounce that hasn't been tapped.
  claim every ball: Ball {
    if could_play(work, ball, color) and not is_complete(work, ball, color) {
      result.color == color
    }
  }

  if could_be_longer(work, color) { return Hand { color, is_lingering: true } }
  pass_on(color, work, colors)
}

pub fn could_be_longer(work: Coloring, color: Color) -> Bool {
  work.trail(color) is :steady(steady) and possible_balls(work, color).any(it => it != steady)
}

// A steady ball gives way to one that isn't, if there is one.
pub fn pass_on(color: Color, work: Coloring, colors: [Color]) -> Hand {
  // While a color is unused, the next tap can't spoil a ball that was begun earlier.
  claim if any other in colors { is_unused(work, other) } {
    if work.trail(color) is :steady(_) { is_unused(work, result.color) }
  }

  Hand {
    color: if work.trail(color) is :steady(_) { work.free_color(colors) else color } else { color },
  }
}

fn possible_balls(work: Coloring, color: Color) -> List<Ball> {
  claim every ball: Ball { result.has(ball) == could_play(work, ball, color) }

  spots = work.spots_of(color)
  balls = candidates.find(work.sheet).map(candidate => candidate.ball)
  balls.filter(ball => spots.all(spot => ball.bounces(work.sheet.grid).has(spot)))
}
