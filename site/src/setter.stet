// Sets a puzzle, one ball and then one smudge at a time. At each step it takes the choice that
// plants the most false alignments, out of those that deduction can still see through.
import random { Rng }
import ./ball { Ball, Grid, Spot, min_bounces }
import ./candidates
import ./level { Level }
import ./puzzle { Puzzle }
import ./sheet { Note, Sheet }
import ./walkthrough

// Six bounces could always be read as two balls that take turns.
const max_bounces = 5
const max_stride = 5
const max_wait = 4
const choices_per_step = 30
const max_attempts = 100

// Each is a smudge's size, in beats and keys.
const smudge_sizes = [(2, 2), (2, 2), (1, 3), (3, 1)]

data Draft { grid: Grid, balls: List<Ball> = [], smudges: List<Note> = [] }

// The same level and number always give the same puzzle, which catalog.tests pins.
pub fn set(level: Level, number: Int) -> Puzzle {
  var rng = random.stream(number, Int(level))
  for _ in 0..max_attempts {
    if attempt(level, edit rng) is some(puzzle) { return puzzle }
  }

  panic("nearly every attempt succeeds, so a hundred can't all fail")
}

fn attempt(level: Level, edit rng: Rng) -> Puzzle? {
  var draft = Draft { grid: level.grid() }
  throws = possible_throws(draft.grid)
  for _ in 0..level.balls {
    draft = try most_tempting(draft.with_another_ball(throws, edit rng), level)
  }

  for _ in 0..level.smudges {
    draft = try most_tempting(draft.with_another_smudge(edit rng), level)
  }

  if false_alignments(draft.sheet(), draft.balls).is_empty() { return none }
  Puzzle.deduced(draft.sheet())
}

fn most_tempting(drafts: [Draft], level: Level) -> Draft? {
  ranked = drafts
    .map(draft => (temptation(draft) + breadth(draft), draft))
    .sorted_by(((score, _)) => -score)
  for (_, draft) in ranked {
    if walkthrough.effort(draft.sheet()) is some(effort) and effort <= level.max_effort {
      return draft
    }
  }

  none
}

// A note that's in no false alignment gives its ball away, so spreading them over many notes counts
// for more than piling them on a few, and covering a whole ball counts most.
fn temptation(draft: Draft) -> Int {
  sheet = draft.sheet()
  decoys = false_alignments(sheet, draft.balls)
  doubtful = Set.of(decoys.flat_map(decoy => decoy.notes))
  disguised = draft.balls.count(ball => sheet.played_by(ball).all(note => doubtful.has(note)))
  decoys.size + 2 * doubtful.size + 4 * disguised
}

// Left to itself, temptation would huddle the notes on a few keys.
fn breadth(draft: Draft) -> Int { 4 * Set.of(draft.bounces().map(spot => spot.key)).size }

// These are the candidates that mix the notes of several balls.
fn false_alignments(sheet: Sheet, balls: [Ball]) -> List<candidates.Candidate> {
  parts = balls.map(ball => sheet.played_by(ball))
  candidates.find(sheet).filter(it => not parts.any(part => it.notes.all(note => part.has(note))))
}

// Every ball starts in the first half, or the notes would crowd the foot of the sheet.
fn possible_throws(grid: Grid) -> List<Ball> {
  var throws = List<Ball>()
  for start in block(Spot { beat: 0, key: 0 }, grid.beats / 2 + 1, grid.keys) {
    for stride in -max_stride..=max_stride {
      for wait in 1..=max_wait {
        ball = Ball { start, stride, wait }
        if stride != 0 and min_bounces <= ball.bounces(grid).size <= max_bounces {
          throws.push(ball)
        }
      }
    }
  }

  throws
}

// Balls go left and right by turns, so that their paths cross. No two move alike or land together.
fn Draft.with_another_ball(self, throws: [Ball], edit rng: Rng) -> List<Draft> {
  taken = @bounces()
  free = throws.filter(ball => {
    @frames_the_tune(ball)
      and ball.stride * (@balls.last()?.stride else 0) <= 0
      and @balls.all(other => other.stride != ball.stride or other.wait != ball.wait)
      and ball.bounces(@grid).all(spot => not taken.has(spot))
  })

  rng.sample(free, choices_per_step).map(ball => Draft { ..self, balls: @balls + [ball] })
}

// The first ball opens the tune on the first beat, and the second closes it on the last.
fn Draft.frames_the_tune(self, ball: Ball) -> Bool {
  match @balls.size {
    0 => ball.start.beat == 0
    1 => ball.bounces(@grid).any(spot => spot.beat == @grid.beats - 1)
    else => true
  }
}

fn Draft.with_another_smudge(self, edit rng: Rng) -> List<Draft> {
  var drafts = List<Draft>()
  bounces = @bounces()
  for _ in 0..choices_per_step {
    hidden = bounces[rng.below(bounces.size)]
    (beats, keys) = smudge_sizes[rng.below(smudge_sizes.size)]
    corner = Spot { beat: hidden.beat - rng.below(beats), key: hidden.key - rng.below(keys) }
    smudge = Note { spots: block(corner, beats, keys) }
    if @has_room_for(smudge) {
      drafts.push(Draft { ..copy self, smudges: copy @smudges + [smudge] })
    }
  }

  drafts
}

// A smudge hides exactly one note. Two that touched would look like one.
fn Draft.has_room_for(self, smudge: Note) -> Bool {
  smudged = @smudges.flat_map(other => other.spots)
  @bounces().count(spot => smudge.spots.has(spot)) == 1
    and smudge.spots.all(spot => @grid.has(spot) and not smudged.any(other => touches(spot, other)))
}

fn Draft.bounces(self) -> List<Spot> { @balls.flat_map(ball => ball.bounces(@grid)) }

// The notes are in reading order, which says nothing of their balls.
fn Draft.sheet(self) -> Sheet {
  visible = @bounces().filter(spot => not @smudges.any(smudge => smudge.spots.has(spot)))
  notes = visible.map(spot => Note.dot(spot)) + @smudges
  Sheet { grid: @grid, notes: notes.sorted_by(note => (note.spots[0].beat, note.spots[0].key)) }
}

pub fn touches(a: Spot, b: Spot) -> Bool {
  (a.beat - b.beat).abs() <= 1 and (a.key - b.key).abs() <= 1
}

pub fn block(corner: Spot, beats: Int, keys: Int) -> List<Spot> {
  List.filled_by(beats * keys, i => Spot {
    beat: corner.beat + i / keys,
    key: corner.key + i % keys,
  })
}
