// The paper roll that hangs from the keyboard, with the notes on it.
import ./aim
import ./ball { Spot }
import ./coach
import ./game
import ./layout
import ./playback
import ./trail_view { AimView, BallLine, CrossedOutLines, TrailView }
import ./words

pub view Roll() {
  <div class="paper">
    <div
      class="grid"
      role="group"
      aria-label="Notes"
      on.pointermove={aim.move(event)}
      on.pointerup={aim.release(event)}
      on.pointercancel={aim.call_off_press()}
    >
      <Rulings/>
      <CrossedOutLines/>
      <Playhead/>
      for index, note in game.puzzle.sheet.notes key (game.id, index) {
        if note.is_smudge() {
          <Patch
            spots={note.spots}
            class="smudge"
            class.restored={game.work.mark_on(index) is not none}
          />
        }
      }
      for color in game.colors { <TrailView color={color}/> }
      <AimView/>
      if coach.hint is some(hint) {
        if coach.detail.drawn(hint) is some(ball) {
          <BallLine ball={ball} color={none}/>
        }
        for i, spots in coach.detail.circled(hint, game.puzzle.sheet) key i {
          <Patch spots={spots} class="circled"/>
        }
      }
      for index, note in game.puzzle.sheet.notes key (game.id, index) {
        for spot in note.spots key spot { <NoteButton spot={spot} is_smudged={note.is_smudge()}/> }
      }
    </div>
  </div>
}

view Rulings() {
  <svg class="rulings" aria-hidden="true">
    for key in 0..game.grid.keys {
      x = layout.x(game.grid, key)
      <line class.strong={key % 7 == 0} x1="{x}%" x2="{x}%" y1="-3%" y2="100%"/>
    }
    for beat in 0..game.grid.beats {
      y = layout.y(game.grid, beat)
      <line class.strong={beat % 4 == 0} x1="0" x2="100%" y1="{y}%" y2="{y}%"/>
      <text x="-4" y="{y}%">"{beat + 1}"</text>
    }
  </svg>
}

view Playhead() {
  position = playback.position else return

  <div class="playhead" style.top="{(position + 0.5) * layout.height(game.grid, 1)}%"></div>
}

// Covers a block of spots, which are in reading order.
view Patch(spots: [Spot], ...div) {
  first = spots.first() else return
  last = spots.last() else return

  <div
    ...
    style.left="{layout.width(game.grid, first.key)}%"
    style.top="{layout.height(game.grid, first.beat)}%"
    style.width="{layout.width(game.grid, last.key - first.key + 1)}%"
    style.height="{layout.height(game.grid, last.beat - first.beat + 1)}%"
  ></div>
}

// The empty handler makes the button follow a drag, whose moves then bubble up to the grid.
view NoteButton(spot: Spot, is_smudged: Bool) {
  live color = game.work.marks.first_where(mark => mark.spot == spot)?.color
  live is_ringing =
    playback.struck_beat == spot.beat and playback.ringing.any(tone => tone.key() == spot.key)

  <button
    class="plain note"
    class.smudged={is_smudged}
    class.ringing={@is_ringing}
    style.left="{layout.x(game.grid, spot.key)}%"
    style.top="{layout.y(game.grid, spot.beat)}%"
    aria-label={words.place(spot)}
    aria-description={
      if @color is some(color) {
        "{color.title} ball"
      } else if is_smudged {
        "Smudged"
      } else {
        "No ball"
      }
    }
    on.click={aim.click(spot, event)}
    on.pointerdown={aim.begin(spot, event)}
    on.pointermove={}
  >
    if @color is some(color) {
      <span class="ball color-{color.name}" key={color}>"{color.number()}"</span>
    } else {
      <span class="dot"></span>
    }
  </button>
}
