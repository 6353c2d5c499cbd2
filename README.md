# Balls Down the Keyboard

A musical logic puzzle. A juggler has sent balls bouncing along a giant keyboard, and their notes are dots on a paper roll, with keys across and beats down. A few are smudged. Work out which ball played which note.

- **Drag** from a ball's first note to its second to color all of it, or **tap** its notes one by one, in any order. A tap in a smudge restores the hidden note there.
- **Listen** to one ball or to all of them. Each has its own instrument, which the page synthesizes.
- **Hint** points out a mistake, or else the next deduction, a little at a time.

There are four levels, from three balls to eight, with 999 puzzles each. The address names the puzzle, and the browser keeps your work.

    stet run --watch    # serves it at http://127.0.0.1:8080, with Node 22.15 or later
    stet test           # some of the tests need Chromium
    stet prove

It's written in Stet, whose pages are experimental. It has been tried only in Chromium.

## The rules

1. Every note belongs to exactly one ball.
2. A ball bounces at least three times, at exactly even spacing in keys and beats, until it leaves the grid.
3. The setter plants false alignments, and keeps them only when deduction can rule them out.

Where SPEC.md is silent, the page has decided:

- A ball may start anywhere, and strides count white keys.
- A ball may bounce on the spot. The setter throws none that do, but allows for them as false alignments.
- A smudge covers three or four spots, and hides exactly one note.
- Deduction means one argument, repeated: a ball is false if it would leave some note with no ball to play it.

A color with two or more notes is judged by the sheet alone, never by the answer or the other colors, so a false alignment fits as well as a true ball.

- It's **out of step** only if no allowed ball lands on all of its spots. That ball may start before them, or bounce between them. The page then says what's wrong with the ball that would start on the earliest spot, and step by the shortest gap.
- It's **steady** if its spots are exactly one allowed ball's bounces.
- Otherwise it's **unfinished**. The page draws the fitting ball with the fewest bounces, and on a tie the one that starts latest.

A drag names a ball's first note and its second, and is refused unless that very ball is allowed. If the chosen color's notes fit some other ball, the drag takes an unused color, as long as there is one.

## What's proved

These hold for calls that return. It isn't proved that the code never panics.

- A ball's bounces are evenly spaced, stay on the grid, and end only when the next would be off it (ball.stet).
- In a solution, each ball bounces at least three times and never on clean paper, and no note is shared or left out (sheet.stet).
- The search for alignments misses no ball that the sheet allows (candidates.stet), and deduction never rules out a ball that's in any solution (deduction.stet).
- So every `Puzzle` has a solution, and no solution uses any other ball (puzzle.stet).
- The player's coloring never marks clean paper, and never gives a note two colors, or a smudge two notes. It counts as solved exactly when its steady balls are a solution (coloring.stet).
- Notes that all belong to one allowed ball are never judged out of step, whichever of them are colored, in whatever order. The ball that's given for notes that fit is allowed, and lands on every one of them (coloring.stet).
- Spots in order of time are judged steady just when they're exactly the bounces of an allowed ball. If they're unfinished, no ball that fits has fewer bounces than the one that's given, or as many and a later start (trail.stet).
- A throw from one spot to a later one is judged to fit just when the ball that begins with those two is allowed (trail.stet).

## What's only tested

- That the sheet allows every ball that the rules do, and that a color's spots are put in order of time to be judged. The verdicts are compared with a model that uses plain arithmetic, on 12 puzzles and on crowded random sheets. That was run once on all 3,996 puzzles.
- Which fault is named when no ball fits.
- That the setter finds a puzzle, with the right numbers of balls and smudges, notes that don't overlap, at least one false alignment, and no more looking ahead than its level allows. The tests check 40 puzzles by plain arithmetic and exhaustive search. The same test was run once on all 3,996.
- The hints, and all that the page draws, says, plays and saves.

The tests check which tones are asked for and when, and not how they sound.

## The code

It's all in site/src.

| Part | Files |
|-|-|
| The rules | ball, sheet, candidates, deduction, puzzle, trail, coloring |
| Setting and hinting | level, puzzle_id, setter, walkthrough, hints |
| Other plain functions | pitch, voices, tune, flight, layout, words, progress |
| The page's state | game, aim, coach, playback, sound, speaker, commands |
| Views | app, masthead, stage, keyboard, roll, trail_view, desk, toolbar, tray, help |

A puzzle is set afresh from its number, so a change to the setter changes the puzzles under people's saved work and links.

The page uses Stet's look, icons, dialog, tooltips, shortcuts and undo. It leaves out tabs, since the levels are links to addresses, and toasts, since advice has to stay in sight while the player thinks.
