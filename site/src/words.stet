// Puts the game's facts into the words that the player reads.
import ./ball { Ball, Spot }
import ./coloring { Color, Coloring }
import ./flaw { Flaw }
import ./hand { Hand, could_be_longer }
import ./hint_detail { Detail }
import ./hints { Hint }
import ./pitch
import ./sheet { Note, Sheet }
import ./trail { Fault }
import ./verdict { Verdict }
import ./walkthrough { Step }

pub fn place(spot: Spot) -> Text { "{pitch.name(spot.key)} on beat {spot.beat + 1}" }

pub fn gait(ball: Ball) -> Text {
  side = if ball.stride < 0 { "left" } else { "right" }
  stride = if ball.stride == 0 {
    "On the spot"
  } else {
    "{ball.stride.abs().with_noun("key", "keys")} {side}"
  }

  if ball.wait == 1 { "{stride} every beat" } else { "{stride} every {ball.wait} beats" }
}

pub fn ball_name(ball: Ball) -> Text { "From {place(ball.start)}, {gait(ball).lower_ascii()}" }

pub fn summary(work: Coloring, color: Color) -> Text {
  match work.trail(color) {
    :empty => "Still in the air"
    :started => "One bounce so far"
    :unfinished(ball) => "{gait(ball)}…"
    :steady(ball) if not work.is_crossed_out(color) => gait(ball)
    :steady(_) | :dead_end => "Crossed out"
    :faulty(_) => "Out of step"
  }
}

pub fn objection(fault: Fault) -> Text {
  match fault {
    :same_beat => "A ball can't land twice on one beat."
    :uneven => "Those notes aren't evenly spaced."
    :flawed(_, flaw) => flaw_in_words(flaw)
  }
}

fn flaw_in_words(flaw: Flaw) -> Text {
  match flaw {
    :too_short => "That ball would leave the grid after two bounces, and it needs three."
    :clean_paper(spot) => "That ball would land on {place(spot)}, where there's no note."
    :same_smudge => "That ball would land twice in a smudge, which hides just one note."
  }
}

pub fn verdict(aimed: Verdict) -> Text {
  match aimed {
    :accepted(ball) => "{gait(ball)}. That fits, so let go to throw it."
    :same_beat => objection(:same_beat)
    :crossed_out(_) => "You crossed that ball out."
    :flawed(_, flaw) => flaw_in_words(flaw)
  }
}

// What to do next in a puzzle that isn't solved yet. A crossed-out color is explained even if it
// isn't in hand, since the tap that makes a ball steady may pass it on.
pub fn advice(work: Coloring, held: Hand, balls: Int) -> Text {
  next = next_move(work, held, balls)
  crossed_out = Color.all.filter(it => work.is_crossed_out(it))
  first = crossed_out.first() else return next
  color = if crossed_out.has(held.color) { held.color } else { first }
  why = if work.trail(color) is :dead_end {
    "You crossed out every ball that fits the {color.name} notes."
  } else {
    "The {color.name} ball is one that you crossed out."
  }

  // The ball in hand comes first, since a fault's words call it just "That ball".
  if color == held.color { "{why} {next}" } else { "{next} {why}" }
}

fn next_move(work: Coloring, held: Hand, balls: Int) -> Text {
  chosen = held.color
  left = (work.sheet.notes.size - work.marks.size).with_noun("note has", "notes have")
  if work.marks.is_empty() {
    return "{balls} balls played these notes, from the top down. Which played which? Drag from a ball's first note to its second, or tap its notes one by one."
  }

  if work.steady_balls().size == balls {
    return "Every ball is steady, but {left} no ball. Some ball has more bounces, or follows a false alignment."
  }

  if work.marks.size == work.sheet.notes.size
      and not needs_work(work, chosen)
      and Color.all.first_where(color => needs_work(work, color)) is some(color) {
    return "Every note has a color, but the {color.name} ball isn't steady."
  }

  match work.trail(chosen) {
    // Since the last tap, the bounce that was missing may have gone with the extra smudge.
    :steady(_) if held.is_lingering and could_be_longer(work, chosen) =>
      "The {chosen.name} ball is steady, but could have more bounces. "
        + "Tap one of those, or begin the next ball."
    :empty | :steady(_) => "{left} no ball yet."
    :started => "Now tap the {chosen.name} ball's next bounce."
    :unfinished(_) => "That fits. Tap the rings to finish the {chosen.name} ball."
    :dead_end => "Restore one, or tap a note again to rub it out."
    :faulty(fault) => "{objection(fault)} Tap a note again to rub it out."
  }
}

fn needs_work(work: Coloring, color: Color) -> Bool { work.trail(color) is not :empty | :steady(_) }

pub fn hint(given: Hint, sheet: Sheet, detail: Detail) -> Text {
  match given {
    :false_alignment(color, some(note)) => "The {color.name} ball follows a false alignment. "
      + "Keep it, and in the end no ball is left for {note_name(sheet.notes[note])}."
    :false_alignment(color, none) =>
      "The {color.name} ball follows a false alignment, but it takes more than one step to see why."
    :misplaced(spot) => "This smudge's note isn't {place(spot)}."
    :different_balls(a, b) => "{place(a)} and {place(b)} belong to different balls."
    :same_ball(a, b) => "{place(a)} and {place(b)} belong to the same ball."
    :really_thrown(ball) => "{ball_name(ball)}: that ball was really thrown."
    :step(step) => step_detail(step, sheet, detail)
  }
}

fn step_detail(step: Step, sheet: Sheet, detail: Detail) -> Text {
  note = note_name(sheet.notes[step.note])
  match detail {
    :opening => lead(step, note)
    :rival(rival) => "{ball_name(rival.ball)}: "
      + "that would leave {note_name(sheet.notes[rival.stranded])} with no ball."
    :gait => "The ball that plays {note} goes {gait(step.ball)}."
  }
}

fn lead(step: Step, note: Str) -> Text {
  if step.rivals.is_empty() {
    return "Only one ball can still play {note}. Can you find it?"
  }

  "{step.rivals.size + 1} balls could play {note}, but all except one would leave another note with no ball."
}

fn note_name(note: Note) -> Text {
  if note.is_smudge() {
    "the smudge that starts at {place(note.spots[0])}"
  } else {
    place(note.spots[0])
  }
}
