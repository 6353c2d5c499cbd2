# Balls Down the Keyboard

A musical logic puzzle. A juggler has sent balls bouncing along a giant keyboard, and their notes are dots on a paper roll, with keys across and beats down. A few are smudged. Work out which ball played which note.

- **Drag** from a ball's first note to its second to color all of it, or **tap** its notes one by one, in any order. A tap in a smudge restores the hidden note there.
- **Cross out** a ball that you've ruled out, so that you don't try it again.
- **Listen** to one ball or to all of them. Each has its own instrument, which the page synthesizes.
- **Hint** points out a mistake, or else the next deduction, a little at a time, with each false alignment that it rules out.
- **Extra smudge** hides one more note, to make a puzzle harder without moving up a level.

There are four levels, from three balls to eight, with 999 numbered puzzles each. The address names the puzzle, and the browser keeps your work.

    stet run --watch       # serves it at http://127.0.0.1:8080, with Node 22.15 or later
    stet test --scripts    # takes a few minutes, and some of the tests need Chromium and Python 3
    stet prove

It's written in Stet, whose pages are experimental. It has been tried only in Chromium. The tests read the labels and the focus that a screen reader would use, but it hasn't been tried with one.

## The rules

1. Every note belongs to exactly one ball.
2. A ball bounces at least three times, at exactly even spacing in keys and beats, until it leaves the grid.
3. The setter plants false alignments, and keeps them only when deduction can rule them out.

Where SPEC.md is silent, the page has decided:

- A ball may start anywhere, and strides count white keys.
- A ball may bounce on the spot. The setter throws none that do, but allows for them as false alignments.
- A smudge covers three or four spots, and hides exactly one note.
- Deduction means one argument, repeated: a ball is false if it would leave some note with no ball to play it.

A color with two or more notes is judged by the sheet alone, never by the answer or the other colors, so a false alignment fits as well as a true ball.

- It's **out of step** only if no allowed ball lands on all of its spots. That ball may start before them, or bounce between them. The page then says what's wrong with the ball that would start on the earliest spot, and step by the shortest gap.
- It's **steady** if its spots are exactly one allowed ball's bounces.
- Otherwise it's **unfinished**. Of the fitting balls that aren't crossed out, the page draws the one with the fewest bounces, and on a tie the one that starts latest.

A tap gives a note to the ball in hand, and a ball that becomes steady is passed on for the next: the first unused color, or else the first that isn't steady. But a ball's last three notes are steady too, so one that could have more bounces stays in hand for another tap. That note joins it if it fits, and otherwise begins the next ball. A second tap rubs a note out, unless its ball has been passed on. A puzzle opens with the first unused color in hand, or else the first that isn't steady.

A drag names a ball's first note and its second, and is refused unless that very ball is allowed, and isn't crossed out. It completes a color whose notes are all on its path. Failing that it takes an unused color: the chosen one if that's unused, and else the first. So while a color is unused, a drag changes no note but those that its ball plays, even in a color that's out of step. With none unused, it replaces one that's out of step or has a note that the ball plays, trying the chosen color first, and if there's no such color, the chosen one. A steady ball that lingers in hand counts as passed on here, so the chosen color is then the next, and the ball that was just finished is spared. "Show me" throws by the same rule.

"Cross out" empties a steady color, puts it in hand, and crosses out that exact ball, true or not. Its tail, or a longer ball on its line, is another ball. Crossed-out balls are drawn faintly, and listed in reading order (beat, then key) of their first bounces, and then of their second. "Restore" takes one off the list, and colors nothing. Both are moves, and Start over clears the list too.

Taps are never refused. A color reads "Crossed out" if it's exactly a crossed-out ball, or if it's unfinished and every ball that fits is crossed out, in which case none is drawn for it. It then has no "Cross out" button, and the advice says why: for the ball in hand, or else for the first such color. Crossing out has no say in what's steady or out of step, which ball is in hand after a tap, or whether the puzzle is solved.

A hint gives the first of these that there is, unless the puzzle is solved:

1. A mistake in the coloring.
2. The first listed ball that's in the answer.
3. A step, with the crossed-out balls treated as gone. "Tell me more" shows each of its rivals in the list's order, with the first note in reading order that it would strand, and then the true ball's gait. "Cross it out" crosses out the rival that's shown, and changes no color. Like any move, it ends the hint.

Of the mistakes, a false alignment comes first. It *strands* a note if neither it nor any finished true ball plays that note, and every allowed ball that could play it shares a note with one of them. Crossing out has no say here. The hint names the first false color in the tray that strands a note, and circles the first such note in reading order. If none strands one, it names the first false color, circles nothing, and says that it takes more than one step to see why.

A puzzle is marked "Solved" just when its coloring has been the answer at some time. Nothing that's done on the page takes the mark away, in any tab, and its level's link passes over it. "Bravo!", "Next puzzle", the closing performance and the disabled Hint follow the coloring that's on the page, so a solved puzzle can be played again, with hints. Start over doesn't ask first.

"Extra smudge" is off at first, applies to every puzzle in every tab, and is remembered. While it's on, a puzzle has the same balls and one more smudge, and may take more looking ahead than its level allows.

- The smudge is three keys wide, on one beat, and hides one plain note: its left spot in No. 1, its middle in No. 2, its right in No. 3, and so on round.
- It's on the first plain note in reading order that will do, and if none will, the puzzle stays as it is. A note will do if it has room, and the puzzle still has one solution that the hints can reach. It has room if the other two spots are clean paper on the grid, and none of the three touches another smudge, even at a corner.
- So a note with room is passed over if hiding it would be unfair, as in Trio No. 46, which would have a second solution. Only Quartet No. 289 has no note that will do, and stays as it is.
- A puzzle has one coloring, one crossed-out list and one "Solved", whichever way the switch is. With it off, a color on one of the two added spots, or a crossed-out ball that lands on one, is left out, and the next move in that puzzle drops it for good.
- Switching isn't a move, and keeps the ball in hand. It ends a hint, even in a puzzle that stays as it is.
- With the switch off, every puzzle is as it was published. Switching on and off, in either order and with no move between, leaves the work as it was.

A tune sounds each note once, and keeps time to within 0.02 seconds at any tempo, so long as the page is never held up for more than a third of a second. The picture may stutter. Stop and Mute let no more notes begin, and those that have begun ring on. Unmuting, a new tempo and a change of color take hold after a tenth of a second. The tune waits while its tab is hidden, and if the page is held up for over a second.

With forced colors, and in print, the notes differ by shape. A plain note is a solid dot, a smudge is an outline with a hollow dot on each spot, and a colored note is a larger disc that keeps its color and its number. With forced colors the roll takes the player's own paper and ink, rings are solid, a hint's circles are dashed, and the focus on a note is square.

A press is made with the mouse or a finger, so Escape doesn't call off a held Space. A press that moves 10 pixels or less is a tap. Escape calls off a press, which then does nothing, wherever it has been or goes. A hint or a change of ball during a press ends its throw, and leaves it a tap only if it stays on its note.

The shortcuts follow the keyboard's layout. Only Undo and Redo repeat while they're held. Undo starts afresh on a reload, on leaving the puzzle, on switching "Extra smudge", and when another tab changes the same puzzle.

## Limits

- A crash of the browser can lose about a minute of play, "Solved" included. Each move is saved at once, but the browser writes to disk later.
- Trio has 916 different puzzles, since 83 of its numbers repeat an earlier one. The other levels have no repeats.
- A save that can't be read is set aside, under the key "progress.unread", and play starts afresh.
- A tab that's still running a version from before crossing out drops the crossed-out balls when it saves. One from before the extra smudge plays as if the switch were off.
- A link names the puzzle and not the switch, so whoever opens it has their own setting.
- When a ball that could be longer is in hand, a note that fits it joins it, even if it's another ball's. Choosing the next color first avoids that.
- Printed with background graphics, some words outside the roll are dark on dark.

## What's proved

The proofs are about the functions that hold the rules, and not about the page. That the page hands them the right things, and then draws, says and saves what they give, is only tested. It isn't proved that the code never panics, or always finishes.

**Balls and puzzles** (ball, sheet, candidates, deduction, puzzle)

- A ball's bounces are evenly spaced, stay on the grid, and end only when the next would be off it.
- A ball is *allowed* just when it bounces at least three times, never on clean paper, and never twice in one smudge. Balls are a solution just when each is allowed, and exactly one lands on each note.
- The search for alignments finds every allowed ball, and no others. Deduction never rules out a ball that's in a solution.
- A puzzle has exactly one solution, and no two of its notes share a spot.
- You never have to guess. Whichever true balls you've found, and whichever false ones you've crossed out, looking one move ahead gives another, until none is left.

The last two are checked each time that a puzzle is set, with or without the extra smudge. What's proved is that no puzzle passes the check without them. That the setter comes up with one that passes is only tested.

**The extra smudge** (extra_smudge)

- The puzzle has the same balls.
- Either the puzzle stays as it is, or one plain note becomes a smudge and no other note changes. That smudge is three keys wide on one beat, has room, and hides the note on the spot that the puzzle's number gives. That a smudge is added at all, and on which note, is only tested.
- With the switch on, all the work that was done with it off is still there. With it off, all that's left out is a color on an added spot, or a crossed-out ball that lands on one.

**Coloring** (coloring, trail, hand, answer)

- Clean paper is never colored, a note never has two colors, and a smudge never holds two notes.
- A color of two or more notes is out of step just when no allowed ball lands on them all. It's steady just when they're exactly an allowed ball's bounces, in whatever order they were tapped.
- The ball that's drawn for an unfinished color is allowed, lands on all of its notes, and isn't crossed out. Of such balls, it has the fewest bounces, and on a tie starts latest. One is drawn if there is one.
- A puzzle is solved just when the coloring is its answer, whatever is crossed out: every bounce is colored, nothing else is, and each ball has one color of its own.
- A tap changes no note but its own.
- After a tap, a ball stays in hand as long as it could have another bounce, and a note that fits it goes to it. A steady ball that's passed on gives way to an unused color, if there is one.
- A drag is accepted just when the ball that begins with its two notes is allowed, and isn't crossed out.
- Throwing that ball makes one color steady, and takes from the others only the notes that it plays. While a color is unused, it changes no other note at all.
- A throw completes a color whose notes are all on its path. Failing that, it takes the chosen color if that's unused, or else the first unused one. With none unused, it replaces one that's out of step or has a note that the ball plays, or else the chosen one. That a lingering ball is passed on first is only tested.

**Crossing out** (coloring)

- The list has only allowed balls, once each, in reading order.
- Adding a ball to the list, or restoring one, changes no other entry and no color. The tray's "Cross out" button also empties its own color, which is only tested.
- Taps and throws leave the list alone.
- A color reads "Crossed out" just when it's exactly a crossed-out ball, or it has two or more notes that only crossed-out balls fit.

**Saved work** (progress, coloring)

These are about the record that the page keeps. Writing it to the browser's storage and reading it back is only tested.

- Work comes back from the record with the same colors and crossed-out balls, and recording one puzzle's work leaves every other's alone.
- A puzzle earns "Solved" just when the coloring that's recorded is its answer, and no later change to the record takes that away.
- A level's link leads to its first puzzle without "Solved", if there is one.

**Hints,** for any coloring of any puzzle, with any balls crossed out (hints, walkthrough)

- There's a hint just when the puzzle isn't solved.
- It names a mistake in the coloring just when a color is where no ball landed, or one color is on two balls, or one ball has two colors. So it never faults right work, however unfinished.
- The mistake is real. A smudge's note isn't on the spot that it names, and two notes do belong to different balls, or to the same one, as it says.
- It names a false alignment just when a steady color isn't part of any true ball. That's the first such color that strands a note, or if none does, the first such color, with no note.
- When it says that no ball is left for a note, the false ball really strands that note, and no earlier one. None of your steady balls plays it, and the false ball takes a note from the one that really does.
- A crossed-out ball that it faults is the first listed one that's in the answer.
- It gives a step just when the puzzle isn't solved, the coloring is right, and no true ball is crossed out. A step gives a true ball that isn't finished yet, and a note that it plays.
- A step's rivals are all the other balls that could still play that note: those that are allowed, aren't crossed out, and share no note with a finished true ball. They're in reading order, and none is in the answer.
- Each rival really strands its circled note. It doesn't play that note, and any ball that could is crossed out, or shares a note with the rival or with a finished true ball. It strands no earlier note.
- "Tell me more" gives each rival a turn, and then the true ball's gait.

## What's only tested

The tests set all 3,996 puzzles (catalog.tests), and check these for each, mostly with a model that uses plain arithmetic (model.tests):

- It can be set, and is the one that was published under its number.
- It has the right numbers of balls and smudges, all on the grid. Its smudges cover three or four spots, and none of its balls bounces on the spot.
- Its notes are in reading order, which a hint relies on to pick the first stranded one.
- It has at least one false alignment, and needs no more looking ahead than its level allows.
- With the extra smudge, it's the model's sheet, with its notes still in reading order, the same balls and one solution. It has one more smudge than its level, unless it's Quartet No. 289.

That runs as native code. The page runs as JavaScript, where the tests read back only a few puzzles. `stet test --js site/src/catalog.tests` checks them all there too, and isn't part of the usual run.

These are tested on samples:

- Which of the true hints is given. On 80 puzzles, every false alignment is called one. On 32, with steady and crossed-out balls drawn at random, the false color and its stranded note are the model's. On 24, for every set of finished balls, with and without some false ones crossed out, the step is the model's easiest and has just its rivals, once each.
- Which fault is named when no ball fits.
- Which ball comes next, when one is passed on and no color is unused.
- That a drag and "Show me" throw in the color that's given, and which color that is when none is unused and several could be replaced.
- That "Cross out" empties its color and puts it in hand, and that Undo, Start over and other tabs follow the list.
- That switching "Extra smudge", in either of two tabs, ends a hint, starts Undo afresh and leaves the saved work alone, and that the next move drops what's left out.
- That when every ball is steady and notes are left, one of the advice's two causes is so.
- That a press is a tap only if it stays on its note and isn't called off, by mouse and by finger.
- That a tune sounds each note once and in time, at frame rates down to three a second, while the tempo, Mute and the tab's hiding change at random.
- All that the page draws, says, plays and saves, which includes a hint's words and circles.

The page's tests check which tones are asked for and when. Three scripts in site/test, which need `--scripts`, go further in Chromium:

- sound.sh records the real synthesizer. The red ball's A4 is silent until its time, and then strongest at 440 Hz, and a tone that's taken back is never heard. No test listens to the other instruments, or wakes a sound that a phone has suspended.
- beat.py plays a solved Octet with the processor slowed six times, and checks the times that Web Audio is given. It reports a skip if the beat fails on a machine so busy that the page is held up for over two thirds of a second.
- contrast.py reads the pixels of each kind of mark with forced colors, light and dark, and of the notes in print. The forced colors are Chromium's emulation, and the print is its print styles with the backgrounds taken out.

## The code

It's all in site/src, apart from those scripts.

| Part | Files |
|-|-|
| The rules | ball, sheet, candidates, deduction, puzzle, trail, coloring, hand, answer |
| Setting and hinting | level, puzzle_id, setter, extra_smudge, walkthrough (with its lemmas in proofs/), hints |
| Other plain functions | pitch, voices, tune, schedule, flight, layout, words, progress |
| The page's state | game, aim, coach, playback, sound, speaker, commands |
| Views | app, masthead, stage, keyboard, roll, trail_view, desk, toolbar, tray, crossed_out, help |

A puzzle is set afresh from its number, so a change to the setter changes the puzzles under people's saved work and links. catalog.tests has their fingerprints, and fails if any puzzle moves. The model pins each extra smudge.

The page uses Stet's look, icons, dialog, tooltips, shortcuts, list_keys and undo. It leaves out tabs, since the levels are links to addresses, data_table, since the crossed-out balls are a plain list in a fixed order, and toasts, since advice has to stay in sight while the player thinks.
