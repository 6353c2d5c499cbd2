// The player's work on a sheet.
import json { Json }
import ./ball { Ball, Spot, is_listed_before, time_settles_the_order }
import ./sheet { Sheet, is_solution }
import ./trail { Trail }

// The player tells the balls apart by color, and each color has a sound of its own.
pub table Color | title: Str {
  red           | "Red"
  blue          | "Blue"
  gold          | "Gold"
  green         | "Green"
  violet        | "Violet"
  orange        | "Orange"
  teal          | "Teal"
  pink          | "Pink"
}

pub fn Color.number(self) -> Int { Int(self) + 1 }

// A mark in a smudge restores the note that's hidden there.
pub data Mark { spot: Spot, color: Color }

Color is Json
Mark is Json

pub type Coloring {
  pub readonly sheet: Sheet,
  pub readonly marks: List<Mark>,
  pub readonly crossed_out: List<Ball>,
}
  claim are_legal(@sheet, @marks)
  claim every ball in @crossed_out { @sheet.allows(ball) }

  // The list is in reading order, and so has no ball twice.
  claim every j, later in @crossed_out {
    every earlier in @crossed_out[..j] { is_listed_before(earlier, later) }
  }

// Clean paper is never colored, and no note has two marks, even if it's a smudge.
pub spec fn are_legal(sheet: Sheet, marks: [Mark]) -> Bool {
  (every mark in marks { sheet.note_at(mark.spot) is not none }) and every i, a in marks {
    every j, b in marks { i == j or sheet.note_at(a.spot) != sheet.note_at(b.spot) }
  }
}

// Saved work may have been tampered with, so it's done again a mark and a ball at a time.
pub fn Coloring.new(take sheet: Sheet, marks: [Mark] = [], crossed_out: [Ball] = []) -> Coloring {
  claim identical(result.sheet, sheet)
  claim every mark in result.marks { marks.has(mark) }

  // Work that was saved comes back as it was.
  claim if are_legal(sheet, marks) { result.marks == marks }
  claim every mark in marks {
    if sheet.note_at(mark.spot) is not none and every other in marks {
      other == mark or sheet.note_at(other.spot) != sheet.note_at(mark.spot)
    } {
      result.marks.has(mark)
    }
  }

  claim every ball: Ball {
    result.crossed_out.has(ball) == (crossed_out.has(ball) and sheet.allows(ball))
  }

  var coloring = Coloring { sheet, marks: [], crossed_out: [] }
  for ball in crossed_out { coloring.cross_out(ball) }

  for mark in marks { coloring.paint(mark) }

  coloring
}

// Painting takes the note from any other ball, and moves a smudge's note to this spot.
pub fn Coloring.paint(edit self, mark: Mark) {
  claim identical(@sheet, old @sheet) and @crossed_out == old @crossed_out
  claim @marks.has(mark) == (@sheet.note_at(mark.spot) is not none)
  claim every other in old @marks {
    @marks.has(other) or @sheet.note_at(other.spot) == @sheet.note_at(mark.spot)
  }

  claim every other in @marks { other == mark or (old @marks).has(other) }

  note = @sheet.note_at(mark.spot) else return
  @marks = @marks.filter(other => @sheet.note_at(other.spot) != note) + [mark]
}

pub fn Coloring.toggle(edit self, mark: Mark) {
  claim identical(@sheet, old @sheet) and @crossed_out == old @crossed_out
  claim @marks.has(mark) == (@sheet.note_at(mark.spot) is not none and not (old @marks).has(mark))

  // A tap changes no other note.
  claim every other: Mark {
    if @sheet.note_at(other.spot) != @sheet.note_at(mark.spot) {
      @marks.has(other) == (old @marks).has(other)
    }
  }

  if @marks.has(mark) { @marks.retain(other => other != mark) } else { @paint(mark) }
}

// Gives the color all of this ball's bounces, in place of whatever it had.
pub fn Coloring.throw(edit self, ball: Ball, color: Color) {
  claim identical(@sheet, old @sheet) and @crossed_out == old @crossed_out
  claim if @sheet.allows(ball) { is_complete(self, ball, color) }

  // The other colors gain nothing, and lose only the notes that this ball plays.
  claim every mark in @marks { mark.color == color or (old @marks).has(mark) }
  claim every mark in old @marks {
    if mark.color != color and @sheet.note_at(mark.spot) is some(note) {
      @marks.has(mark) or @sheet.played_by(ball).has(note)
    }
  }

  // Unless the color had notes off the path, no note changes but those that the ball plays.
  claim if is_on_path(old self, color, ball) {
    every mark: Mark {
      if @sheet.note_at(mark.spot) is some(note) and not @sheet.played_by(ball).has(note) {
        @marks.has(mark) == (old @marks).has(mark)
      }
    }
  }

  @rub_out(color)
  bounces = ball.bounces(@sheet.grid)
  for i, spot in bounces {
    invariant every mark in @marks { mark.color != color or bounces.has(mark.spot) }
    invariant if @sheet.allows(ball) {
      every done in bounces[..i] { @marks.has(Mark { spot: done, color }) }
    }

    @paint(Mark { spot, color })
  }
}

pub fn Coloring.rub_out(edit self, color: Color) {
  claim identical(@sheet, old @sheet) and @crossed_out == old @crossed_out
  claim every mark: Mark {
    @marks.has(mark) == ((old @marks).has(mark) and mark.color != color)
  }

  @marks.retain(mark => mark.color != color)
}

// It's just this ball that's crossed out, and not its tail, or a longer ball on its line.
pub fn Coloring.cross_out(edit self, ball: Ball) {
  claim identical(@sheet, old @sheet) and @marks == old @marks
  claim every other: Ball {
    @crossed_out.has(other)
      == ((old @crossed_out).has(other) or (other == ball and @sheet.allows(ball)))
  }

  if @crossed_out.has(ball) or not @sheet.allows(ball) { return }
  @crossed_out = (@crossed_out + [ball]).sorted_by(it => it.reading_order())
}

pub fn Coloring.restore(edit self, ball: Ball) {
  claim identical(@sheet, old @sheet) and @marks == old @marks
  claim every other: Ball {
    @crossed_out.has(other) == ((old @crossed_out).has(other) and other != ball)
  }

  @crossed_out.retain(other => other != ball)
}

pub fn Coloring.mark_on(self, note: Int) -> Mark? {
  @marks.first_where(mark => @sheet.notes[note].spots.has(mark.spot))
}

// The spots are in order of time.
pub fn Coloring.spots_of(self, color: Color) -> List<Spot> {
  claim every spot: Spot { result.has(spot) == @marks.has(Mark { spot, color }) }
  claim every j in 0..result.size {
    every i in 0..j { result[i].beat <= result[j].beat and result[i] != result[j] }
  }

  @marks.filter(mark => mark.color == color).map(mark => mark.spot).sorted_by(spot => spot.beat)
}

pub fn Coloring.trail(self, color: Color) -> Trail {
  // Notes that one ball could play are never out of step, in whatever order they were colored.
  claim every ball: Ball {
    if could_play(self, ball, color) { result is not :faulty(_) }
  }

  claim if result is :unfinished(ball) | :steady(ball) { could_play(self, ball, color) }
  claim if result is :unfinished(ball) { not @crossed_out.has(ball) }
  claim if result is :dead_end { is_dead_end(self, color) }
  claim (result is :empty) == is_unused(self, color)
  claim (result is :empty | :started) == (@marks.count(mark => mark.color == color) < 2)
  claim every ball: Ball { (result == :steady(ball)) == is_complete(self, ball, color) }

  // The ball that's shown has the fewest bounces, and on a tie it starts latest.
  claim if result is :unfinished(ball) {
    every other: Ball {
      (own, others) = (ball.bounces(@sheet.grid).size, other.bounces(@sheet.grid).size)
      if could_play(self, other, color) and not @crossed_out.has(other) {
        own < others or (own == others and ball.start.beat >= other.start.beat)
      }
    }
  }

  spots = @spots_of(color)
  prove every ball: Ball {
    if is_complete(self, ball, color) { ball.bounces(@sheet.grid) == spots }
  } by {
    time_settles_the_order(ball, @sheet.grid, spots)
  }

  trail.judge(@sheet, spots, @crossed_out)
}

pub fn Coloring.is_crossed_out(self, color: Color) -> Bool {
  spec is_exact = any ball in @crossed_out { is_complete(self, ball, color) }
  claim result
    == (is_exact or (@marks.count(mark => mark.color == color) >= 2 and is_dead_end(self, color)))

  match @trail(color) {
    :steady(ball) => @crossed_out.has(ball)
    :dead_end => true
    else => false
  }
}

// Some ball could play the color's notes, but every one that could is crossed out.
pub spec fn is_dead_end(work: Coloring, color: Color) -> Bool {
  (any ball in work.crossed_out { could_play(work, ball, color) }) and every ball: Ball {
    work.crossed_out.has(ball) or not could_play(work, ball, color)
  }
}

// The color is on all of an allowed ball's bounces, and on nothing else.
pub spec fn is_complete(work: Coloring, ball: Ball, color: Color) -> Bool {
  could_play(work, ball, color)
    and every spot in ball.bounces(work.sheet.grid) { work.marks.has(Mark { spot, color }) }
}

pub spec fn could_play(work: Coloring, ball: Ball, color: Color) -> Bool {
  work.sheet.allows(ball) and is_on_path(work, color, ball)
}

pub spec fn is_unused(work: Coloring, color: Color) -> Bool {
  every mark in work.marks { mark.color != color }
}

// The ball lands on every note that the color has, if it has any.
pub spec fn is_on_path(work: Coloring, color: Color, ball: Ball) -> Bool {
  every mark in work.marks {
    mark.color != color or ball.bounces(work.sheet.grid).has(mark.spot)
  }
}

pub fn Coloring.steady_balls(self) -> List<Ball> {
  claim every ball: Ball {
    result.has(ball) == any color: Color { is_complete(self, ball, color) }
  }

  claim result.all_distinct(ball => ball)

  var balls = List<Ball>()
  for i, color in Color.all {
    invariant every ball: Ball {
      balls.has(ball) == any earlier in Color.all[..i] { is_complete(self, ball, earlier) }
    }

    :steady(ball) = @trail(color) else continue

    // The ball's first note has just one color, so no earlier color gave this ball.
    prove ball.bounces(@sheet.grid).has(ball.start)
    balls.push(ball)
  }

  balls
}

pub fn Coloring.is_solved(self) -> Bool {
  claim result == is_solution(@sheet, @steady_balls())

  @sheet.is_solved_by(@steady_balls())
}

pub proof fn a_color_is_one_ball(work: Coloring, a: Ball, b: Ball, color: Color) {
  require is_complete(work, a, color) and is_complete(work, b, color)
  claim a == b

  time_settles_the_order(b, work.sheet.grid, a.bounces(work.sheet.grid))
}

pub proof fn a_note_has_one_mark(work: Coloring, a: Mark, b: Mark) {
  require work.marks.has(a) and work.marks.has(b)
  require work.sheet.note_at(a.spot) == work.sheet.note_at(b.spot)
  claim a == b
}

pub proof fn steady_balls_are_apart(work: Coloring, a: Ball, b: Ball) {
  require work.steady_balls().has(a) and work.steady_balls().has(b)
  claim every note in work.sheet.played_by(a) { a == b or not work.sheet.played_by(b).has(note) }

  prove every color: Color {
    if is_complete(work, a, color) and is_complete(work, b, color) { a == b }
  } by {
    a_color_is_one_ball(work, a, b, color)
  }
}
