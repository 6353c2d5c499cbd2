// A ball's line across the roll, with a ring wherever it has yet to land.
import ./aim
import ./ball { Ball, Spot }
import ./coloring { Color }
import ./game
import ./layout
import ./trail { Trail }

// A hint's ball has no color, and is drawn in ink.
pub view TrailView(trail: Trail, color: Color?) {
  landings = trail.landings(game.puzzle.sheet)
  first = landings.first() else return
  last = landings.last() else return
  tint = if color is some(own) { own.name } else { "hint" }

  <svg class="trail color-{tint}" class.steady={trail is :steady(_)} aria-hidden="true">
    <Line class="path" from={first} to={last}/>
    if trail.ball() is some(ball) and not game.grid.has(ball.after(last)) {
      <Line class="exit" from={last} to={ball.after(last)}/>
    }
    if trail is not :steady(_) {
      for spot in landings key spot { <Landing spot={spot}/> }
    }
  </svg>
}

pub view CrossedOutLines() {
  <svg class="trail crossed-out-lines" aria-hidden="true">
    for ball in game.work.crossed_out key ball { <CrossedOutLine ball={ball}/> }
  </svg>
}

view CrossedOutLine(ball: Ball) {
  last = ball.bounces(game.grid).last() else return

  <Line class="faint" from={ball.start} to={last}/>
}

view Line(from: Spot, to: Spot, ...line) {
  <line
    x1="{layout.x(game.grid, from.key)}%"
    y1="{layout.y(game.grid, from.beat)}%"
    x2="{layout.x(game.grid, to.key)}%"
    y2="{layout.y(game.grid, to.beat)}%"
    ...
  />
}

view Landing(spot: Spot) {
  x = layout.x(game.grid, spot.key)
  y = layout.y(game.grid, spot.beat)

  if game.puzzle.sheet.note_at(spot) is none {
    <text class="miss" x="{x}%" y="{y}%">"×"</text>
  } else {
    <circle class="ring" cx="{x}%" cy="{y}%" r="15"/>
  }
}

pub view AimView() {
  if aim.preview is some(trail) and trail.ball() is some(ball) {
    <TrailView trail={trail} color={game.color_for(ball)}/>
  } else if aim.drag is some(drag) and drag.tip is some(tip) {
    <svg class="trail color-{game.chosen.name}" aria-hidden="true">
      <line
        class="path"
        x1="{layout.x(game.grid, drag.from.key)}%"
        y1="{layout.y(game.grid, drag.from.beat)}%"
        x2="{tip.x}%"
        y2="{tip.y}%"
      />
    </svg>
  }
}
