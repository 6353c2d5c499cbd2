// Which color comes next: the one that's in hand, and the one that a tap or a throw takes.
import ./ball { Ball, Spot }
import ./candidates
import ./coloring { Color, Coloring, could_play, is_complete, is_on_path, is_unused }

// A ball's last three notes are a steady ball too. So a ball that taps have made steady lingers
// if it could have more bounces, and the next tap shows whether the player is done with it.
pub data Hand { color: Color = :red, is_lingering: Bool = false }

pub fn at_opening(work: Coloring, colors: [Color]) -> Hand {
  Hand { color: free_color(work, colors) else :red }
}

pub fn Hand.color_for_tap(self, work: Coloring, spot: Spot, colors: [Color]) -> Color {
  claim @is_lingering or result == @color

  // A note that fits the ball in hand always goes to it.
  claim every ball: Ball {
    if could_play(work, ball, @color) and ball.bounces(work.sheet.grid).has(spot) {
      result == @color
    }
  }

  fits = possible_balls(work, @color).any(ball => ball.bounces(work.sheet.grid).has(spot))
  if fits { @color } else { @color_for_another_ball(work, colors) }
}

// `work` is what a tap in this color has left.
pub fn after_tap(color: Color, work: Coloring, colors: [Color]) -> Hand {
  claim if work.trail(color) is not :steady(_) { result == Hand { color } }

  // The ball stays in hand for as long as it could have a bounce that hasn't been tapped.
  claim every ball: Ball {
    if could_play(work, ball, color) and not is_complete(work, ball, color) {
      result.color == color
    }
  }

  if could_be_longer(work, color) { return Hand { color, is_lingering: true } }
  pass_on(color, work, colors)
}

pub fn could_be_longer(work: Coloring, color: Color) -> Bool {
  work.trail(color) is :steady(steady) and possible_balls(work, color).any(it => it != steady)
}

fn possible_balls(work: Coloring, color: Color) -> List<Ball> {
  claim every ball: Ball { result.has(ball) == could_play(work, ball, color) }

  spots = work.spots_of(color)
  balls = candidates.find(work.sheet).map(candidate => candidate.ball)
  balls.filter(ball => spots.all(spot => ball.bounces(work.sheet.grid).has(spot)))
}

// A steady ball gives way to one that isn't, if there is one.
pub fn pass_on(color: Color, work: Coloring, colors: [Color]) -> Hand {
  // While a color is unused, the next tap can't spoil a ball that was begun earlier.
  claim if any other in colors { is_unused(work, other) } {
    if work.trail(color) is :steady(_) { is_unused(work, result.color) }
  }

  if work.trail(color) is not :steady(_) { return Hand { color } }
  Hand { color: free_color(work, colors) else color }
}

// A ball that lingers counts as passed on.
fn Hand.color_for_another_ball(self, work: Coloring, colors: [Color]) -> Color {
  if @is_lingering { pass_on(@color, work, colors).color } else { @color }
}

// The first unused color, or else the first that isn't steady.
fn free_color(work: Coloring, colors: [Color]) -> Color? {
  claim if colors.first_where(color => is_unused(work, color)) is some(first) { result == first }
  claim (result is none) == every color in colors { work.trail(color) is :steady(_) }
  claim if result is some(color) { colors.has(color) and work.trail(color) is not :steady(_) }

  unused = colors.first_where(color => work.trail(color) is :empty)
  unsteady = colors.first_where(color => work.trail(color) is not :steady(_))
  unused else unsteady
}

pub fn Hand.color_for_throw(self, work: Coloring, ball: Ball, colors: [Color]) -> Color {
  best_color_for(work, ball, colors, @color_for_another_ball(work, colors))
}

// The color has no notes that could all be right along with this ball.
spec fn is_spare(work: Coloring, color: Color, ball: Ball) -> Bool {
  work.trail(color) is :empty | :faulty(_) or any mark in work.marks {
    mark.color == color and any spot in ball.bounces(work.sheet.grid) {
      work.sheet.note_at(spot) == work.sheet.note_at(mark.spot)
    }
  }
}

// A throw completes the color that's already on its path, if there is one.
fn best_color_for(work: Coloring, ball: Ball, colors: [Color], chosen: Color) -> Color {
  claim result == chosen or colors.has(result)
  claim if any color in colors { not is_unused(work, color) and is_on_path(work, color, ball) } {
    not is_unused(work, result) and is_on_path(work, result, ball)
  } else if is_unused(work, chosen) {
    result == chosen
  } else if colors.first_where(color => is_unused(work, color)) is some(first) {
    result == first
  }

  // While a color is unused, no work is replaced, however wrong it may be.
  claim if any color in colors { is_unused(work, color) } { is_on_path(work, result, ball) }

  // Work that might be right is only replaced if it's the chosen color's, and no color is spare.
  claim is_spare(work, result, ball)
    or (result == chosen and every color in colors { not is_spare(work, color, ball) })

  bounces = ball.bounces(work.sheet.grid)
  for i, color in colors {
    invariant every earlier in colors[..i] {
      is_unused(work, earlier) or not is_on_path(work, earlier, ball)
    }

    spots = work.spots_of(color)
    if not spots.is_empty() and spots.all(spot => bounces.has(spot)) { return color }
  }

  if work.trail(chosen) is :empty { return chosen }
  if colors.first_where(color => work.trail(color) is :empty) is some(unused) { return unused }
  if is_wrong_beside(work, chosen, ball) { return chosen }
  colors.first_where(color => is_wrong_beside(work, color, ball)) else chosen
}

// The color is out of step, or has a note that the ball plays.
fn is_wrong_beside(work: Coloring, color: Color, ball: Ball) -> Bool {
  played = work.sheet.played_by(ball)
  work.trail(color) is :faulty(_)
    or work.marks.any(
      mark => mark.color == color
        and work.sheet.note_at(mark.spot) is some(note)
        and played.has(note)
    )
}
