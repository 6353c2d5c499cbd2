// The lines across the roll: of a color, a throw, a hint and the crossed-out balls.
import ./aim
import ./ball { Ball, Spot }
import ./coloring { Color }
import ./flaw { Flaw }
import ./game
import ./layout

pub view TrailView(color: Color) {
  match game.work.trail(color) {
    :unfinished(ball) => <BallLine ball={ball} color={color}/>
    :steady(ball) => <BallLine ball={ball} color={color} is_steady={true}/>
    :faulty(:flawed(ball, flaw)) => <BallLine ball={ball} color={color} flaw={flaw}/>
    :empty | :started | :dead_end | :faulty(:same_beat | :uneven) => {}
  }
}

pub view AimView() {
  match aim.preview {
    some(:accepted(ball) | :crossed_out(ball)) => <BallLine ball={ball} color={color_of(ball)}/>
    some(:flawed(ball, flaw)) => <BallLine ball={ball} color={color_of(ball)} flaw={flaw}/>
    some(:same_beat) | none => <LineToPointer/>
  }
}

// A throw is drawn in the color that it would take.
fn color_of(ball: Ball) -> Color { game.held.color_for_throw(game.work, ball, game.colors) }

view LineToPointer() {
  :aiming(grip, tip) = aim.state else return

  <svg class="trail color-{game.chosen.name}" aria-hidden="true">
    <line
      class="path"
      x1="{layout.x(game.grid, grip.from.key)}%"
      y1="{layout.y(game.grid, grip.from.beat)}%"
      x2="{tip.x}%"
      y2="{tip.y}%"
    />
  </svg>
}

// Until a ball is steady, it has a ring wherever it would land. A hint's ball has no color, and is
// drawn in ink.
pub view BallLine(ball: Ball, color: Color?, is_steady: Bool = false, flaw: Flaw? = none) {
  landings = flaw?.landings(game.puzzle.sheet, ball) else ball.bounces(game.grid)
  last = landings.last() else return
  tint = if color is some(own) { own.name } else { "hint" }

  <svg class="trail color-{tint}" class.steady={is_steady} aria-hidden="true">
    <Line class="path" from={ball.start} to={last}/>
    if not game.grid.has(ball.after(last)) {
      <Line class="exit" from={last} to={ball.after(last)}/>
    }
    if not is_steady {
      for spot in landings key spot { <Landing spot={spot}/> }
    }
  </svg>
}

pub view CrossedOutLines() {
  <svg class="trail crossed-out-lines" aria-hidden="true">
    for ball in game.work.crossed_out key ball { <CrossedOutLine ball={ball}/> }
  </svg>
}

view CrossedOutLine(ball: Ball) {
  last = ball.bounces(game.grid).last() else return

  <Line class="faint" from={ball.start} to={last}/>
}

view Line(from: Spot, to: Spot, ...line) {
  <line
    x1="{layout.x(game.grid, from.key)}%"
    y1="{layout.y(game.grid, from.beat)}%"
    x2="{layout.x(game.grid, to.key)}%"
    y2="{layout.y(game.grid, to.beat)}%"
    ...
  />
}

view Landing(spot: Spot) {
  x = layout.x(game.grid, spot.key)
  y = layout.y(game.grid, spot.beat)

  if game.puzzle.sheet.note_at(spot) is none {
    <text class="miss" x="{x}%" y="{y}%">"×"</text>
  } else {
    <circle class="ring" cx="{x}%" cy="{y}%" r="15"/>
  }
}
