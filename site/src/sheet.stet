// What the player is shown, and what counts as solving it.
import ./ball { Ball, Grid, Spot, min_bounces }

// A dot shows where a note was played. A smudge hides exactly one note, on one of its spots.
pub data Note { spots: List<Spot> }

pub fn Note.dot(spot: Spot) -> Note { Note { spots: [spot] } }

pub fn Note.is_smudge(self) -> Bool { @spots.size > 1 }

// Other modules name a note by its position in `notes`.
pub data Sheet { grid: Grid, notes: List<Note> }

// No spot belongs to two notes.
pub spec fn notes_are_apart(sheet: Sheet) -> Bool {
  every i, note in sheet.notes {
    every j, other in sheet.notes {
      every spot in note.spots { i == j or not other.spots.has(spot) }
    }
  }
}

pub fn Sheet.has_overlap(self) -> Bool {
  claim result == not notes_are_apart(self)

  for i, note in @notes {
    if note.spots.any(spot => @note_at(spot) != i) { return true }
  }

  false
}

// This is none on clean paper.
pub fn Sheet.note_at(self, spot: Spot) -> Int? {
  claim if result is some(note) { 0 <= note < @notes.size and @notes[note].spots.has(spot) }
  claim (result is none) == (every note in @notes { not note.spots.has(spot) })

  @notes.find_where(note => note.spots.has(spot))
}

pub fn Sheet.played_by(self, ball: Ball) -> List<Int> {
  claim every note in result { 0 <= note < @notes.size }
  claim every note in result {
    any spot in ball.bounces(@grid) { @note_at(spot) == note }
  }

  claim every spot in ball.bounces(@grid) {
    if @note_at(spot) is some(note) { result.has(note) }
  }

  ball.bounces(@grid).filter_map(spot => @note_at(spot))
}

// A ball bounces at least three times, never on clean paper, and never twice in one smudge.
pub spec fn keeps_the_rules(sheet: Sheet, ball: Ball) -> Bool {
  bounces = ball.bounces(sheet.grid)
  bounces.size >= 3
    and (every spot in bounces {
      any note in sheet.notes { note.spots.has(spot) }
    })
    and every note in sheet.notes {
      every a in bounces {
        every b in bounces { a == b or not (note.spots.has(a) and note.spots.has(b)) }
      }
    }
}

// Whether this ball could be one of the juggler's, going by it alone.
pub fn Sheet.allows(self, ball: Ball) -> Bool {
  claim if keeps_the_rules(self, ball) { result }
  claim if result and notes_are_apart(self) { keeps_the_rules(self, ball) }
  claim if result { ball.bounces(@grid).size >= 3 }
  claim if result {
    every spot in ball.bounces(@grid) {
      any note in @notes { note.spots.has(spot) }
    }
  }

  bounces = ball.bounces(@grid)
  bounces.size >= min_bounces
    and bounces.all(spot => @note_at(spot) is not none)
    and bounces.all(a => bounces.all(b => a == b or @note_at(a) != @note_at(b)))
}

pub fn Sheet.is_solved_by(self, balls: [Ball]) -> Bool {
  claim result == is_solution(self, balls)

  if not balls.all(ball => @allows(ball)) { return false }
  for note in 0..@notes.size {
    if @count_players(note, balls) != 1 { return false }
  }

  true
}

pub fn Sheet.count_players(self, note: Int, balls: [Ball]) -> Int {
  balls.count(ball => @played_by(ball).has(note))
}

// Every ball is allowed, and every note belongs to exactly one ball.
pub spec fn is_solution(sheet: Sheet, balls: [Ball]) -> Bool {
  (every ball in balls { sheet.allows(ball) })
    and every note in 0..sheet.notes.size { sheet.count_players(note, balls) == 1 }
}

// This is a solution as the player is told it, with none of the code that judges one.
pub spec fn explains(sheet: Sheet, balls: [Ball]) -> Bool {
  (every ball in balls { keeps_the_rules(sheet, ball) })
    and every note in sheet.notes { balls.count(ball => lands_on(sheet, ball, note)) == 1 }
}

pub spec fn lands_on(sheet: Sheet, ball: Ball, note: Note) -> Bool {
  any spot in ball.bounces(sheet.grid) { note.spots.has(spot) }
}

pub proof fn solutions_follow_the_rules(sheet: Sheet, balls: [Ball]) {
  require notes_are_apart(sheet)
  claim is_solution(sheet, balls) == explains(sheet, balls)

  prove every i, note in sheet.notes {
    sheet.count_players(i, balls) == balls.count(ball => lands_on(sheet, ball, note))
  } by {
    count_same(balls, ball => sheet.played_by(ball).has(i), ball => lands_on(sheet, ball, note))
  }
}

pub proof fn no_note_is_shared_or_left_out(sheet: Sheet, balls: [Ball]) {
  require is_solution(sheet, balls)
  claim every note in 0..sheet.notes.size {
    any ball in balls { sheet.played_by(ball).has(note) }
  }

  claim every a in balls {
    every b in balls {
      every note in sheet.played_by(a) { a == b or not sheet.played_by(b).has(note) }
    }
  }

  prove every note in 0..sheet.notes.size {
    every a in balls {
      every b in balls {
        a == b or not sheet.played_by(a).has(note) or not sheet.played_by(b).has(note)
      }
    }
  } by {
    has_one_owner(sheet, balls, note)
  }
}

// A solution's balls are still one in any other order.
pub proof fn order_is_ignored(sheet: Sheet, answer: [Ball], balls: [Ball]) {
  require is_solution(sheet, answer) and balls.all_distinct(ball => ball)
  require every ball: Ball { balls.has(ball) == answer.has(ball) }
  claim is_solution(sheet, balls)

  prove every note in 0..sheet.notes.size { sheet.count_players(note, balls) == 1 } by {
    has_one_owner(sheet, answer, note)
    owners = balls.filter(ball => sheet.played_by(ball).has(note))
    prove owners.size >= 1
    prove owners.size < 2 or owners[0] == owners[1]
  }
}

proof fn has_one_owner(sheet: Sheet, balls: [Ball], note: Int) {
  require sheet.count_players(note, balls) == 1
  claim any owner in balls {
    every ball in balls { sheet.played_by(ball).has(note) == (ball == owner) }
  }

  owners = balls.filter(ball => sheet.played_by(ball).has(note))
  prove owners.size == 1 and balls.has(owners[0])
  prove every ball in balls { sheet.played_by(ball).has(note) == owners.has(ball) }
}
