# Balls Down the Keyboard

This is a musical logic puzzle that runs in a web page. A juggler has sent balls bouncing along a giant keyboard, and their notes are dots on a paper roll, with keys across and beats down. A few of the notes are smudged. You work out which ball played which note, and color them to match. Each ball has its own instrument, which the page synthesizes, so you can listen to one ball or to all of them.

There are four levels, which are Trio, Quartet, Sextet and Octet, and they have three, four, six and eight balls. Each level has 999 numbered puzzles. The address names the puzzle, and the browser keeps your work.

## Running it

The page is written in Stet, and serving it needs Node 22.15 or later. Run these from this folder.

    stet run --watch       # This serves the page at http://127.0.0.1:8080.
    stet test --scripts    # This takes a few minutes, and needs Chromium and Python 3.
    stet prove             # This checks the proofs.

## A first game

Run `stet run --watch`, and open http://127.0.0.1:8080/?puzzle=trio-1. The first time, it shows these notes. Each `o` is a dot, and `~` is a smudge, which hides one note somewhere under it.

             C4 D4 E4 F4 G4 A4 B4 C5 D5 E5
    beat 1    .  .  .  .  .  .  .  .  .  o
         2    .  .  .  .  .  .  .  .  .  .
         3    .  .  .  .  .  .  o  o  .  .
         4    .  .  .  .  .  .  .  .  .  .
         5    .  .  o  ~  ~  ~  .  .  .  .
         6    .  .  .  .  o  .  .  .  .  .
         7    o  .  .  .  .  o  .  .  .  .
         8    .  .  .  .  .  .  .  .  .  .
         9    .  o  .  .  .  .  .  .  o  .

1. Drag from E5 on beat 1 to B4 on beat 3. Four notes turn red, among them the smudge's, which is F4. The red ball now reads "3 keys left every 2 beats".
2. Tap or click C5 on beat 3, G4 on beat 6 and D4 on beat 9. They turn blue.
3. Press "Hint". It says "Only one ball can still play E4 on beat 5. Can you find it?"
4. Drag from E4 on beat 5 to A4 on beat 7. The last three notes turn gold, all the balls play together, and the page says "Bravo! All 10 notes have found their ball."

In a harder puzzle, you can cross out a ball that you've ruled out, so that you don't try it again. "How to play", on the page, lists the keyboard shortcuts.

## The rules

SPEC.md is the owner's brief. These rules include what has been decided where it's silent.

### Balls and puzzles

The roll is a grid of white keys against beats, and a *spot* is one key on one beat. A *note* is either a dot on one spot, or a *smudge*, which covers three or four spots and hides exactly one bounce. Every other spot is *clean paper*. *Reading order* goes by beat, and then by key.

A *ball* may start on any spot. It then moves the same number of keys and waits the same number of beats between bounces, until it leaves the grid. Those two numbers are its *gait*. A ball is *allowed* if it bounces at least three times, never on clean paper, and never twice in one smudge. Its tail, or a longer ball on the same line, counts as another ball.

A *solution* is a set of allowed balls in which every note belongs to exactly one ball. Each puzzle has just one, which is its *answer*, and the balls in it are *true*. A *false alignment* is an allowed ball that isn't a true ball or a part of one.

A ball *strands* a note if keeping it would leave no ball to play that note. *Deduction* is one argument, repeated: a ball that strands a note isn't true.

The *setter* is the code that makes a puzzle from its level and number. It plants false alignments, and keeps them only when deduction can rule them out. A ball that stays on one key is allowed, and can be a false alignment, but the setter never makes it a true ball.

### Colors

The *tray* beside the roll has a color for each ball, and a color is *unused* while it has no notes. A color with two or more notes is judged by the roll alone, and never by the answer or the other colors, so a false alignment does as well as a true ball. An allowed ball *fits* a color if it lands on all of the color's spots. It may start before them, or bounce between them.

- A color is *steady* if its spots are exactly one allowed ball's bounces. A true ball is *finished* when a steady color has all of its bounces.
- It's *out of step* if no ball fits. The page then says what's wrong with the ball that would start on the earliest spot, and step by the shortest gap.
- Otherwise it's *unfinished*. The page draws one ball that fits and isn't crossed out, with a ring on each bounce. That's the one with the fewest bounces, and on a tie the one that starts latest.

### Tapping, and the ball in hand

One color is the ball *in hand*, and you can pick another in the tray or by its number key. The *next color* is the first unused one, or else the first that isn't steady. A puzzle opens with that color in hand.

A *tap* gives a note to the ball in hand, and is never refused. You can tap a ball's notes in any order, and a tap in a smudge restores the hidden note on that spot.

A ball that becomes steady is *passed on*, which puts the next color in hand. But a ball's last three notes are steady too, so a ball that could have more bounces *lingers* in hand for another tap. That note joins it if a ball would still fit, and otherwise begins the next color.

A second tap rubs a note out, unless its ball has been passed on.

### Throwing

To *throw* a ball is to color all of its bounces at once, by dragging between its first note and its second. A throw is refused unless that very ball is allowed, and isn't crossed out.

A throw takes the first of these colors that there is. A ball that lingers counts as passed on here, so that the throw spares it.

1. It completes a color whose notes are all on the ball's path.
2. It takes the color in hand if that's unused, or else the first unused one.
3. It replaces a color that's out of step or has a note that the ball plays, trying the one in hand first.
4. It replaces the color in hand.

So while a color is unused, a throw changes no note but those that its ball plays, even in a color that's out of step.

### Presses and keys

A *press* is made on a note with the mouse or a finger, and is a tap if it moves 10 pixels or less. Escape calls off a press, which then does nothing, wherever it has been or goes. A held Space isn't a press, so Escape doesn't call it off. A hint or a change of the ball in hand during a press ends its throw, and leaves it a tap only if it stays on its note.

The shortcuts follow the keyboard's layout. Only Undo and Redo repeat while they're held.

### Crossing out

"Cross out" empties a steady color, puts it in hand, and crosses out that exact ball, whether it's true or not. Crossed-out balls are drawn faintly, and are listed in reading order of their first bounces, and then of their second. "Restore" takes one off the list, and colors nothing.

A color reads "Crossed out" if it's exactly a crossed-out ball, or if it's unfinished and every ball that fits is crossed out, in which case none is drawn for it. It then has no "Cross out" button. The advice above the controls says why, for the ball in hand or else for the first such color.

Crossing out has no say in what's steady or out of step, which ball is in hand after a tap, or whether the puzzle is solved.

### Hints

Unless the puzzle is solved, "Hint" gives the first of these that there is.

1. It names a steady color that's a false alignment. That's the first one in the tray that strands a note, and the first such note in reading order is circled. If none strands a note, it names the first false color, circles nothing, and says that it takes more than one step to see why.
2. It points out any other mistake in the coloring.
3. It names the first crossed-out ball in the list that's true.
4. It gives a *step*, which is a note whose ball can now be deduced.

In a hint, a ball strands a note if neither it nor any finished true ball plays that note, and every allowed ball that could play it shares a note with one of them. A step treats the crossed-out balls as gone, but crossing out has no say in what a false color strands.

A step's *rivals* are the other balls that could still play its note. "Tell me more" shows each rival in the list's order, with the first note in reading order that it would strand. "Cross it out" crosses out the rival that's shown, and changes no color. After the rivals comes the true ball's gait, and then "Show me" throws that ball, in the color that a drag would take.

### Moves, Undo and "Solved"

A *move* is a change to the coloring or to the crossed-out list. Each move is saved, can be undone, and ends any hint. "Start over" is a move that clears both, and it doesn't ask first. Undo starts afresh on a reload, on leaving the puzzle, and when another tab changes the same puzzle.

A puzzle is marked "Solved" just when its coloring has been the answer at some time. Nothing that's done on the page takes the mark away, in any tab, and the level's link passes over that puzzle. "Bravo!", "Next puzzle", the closing performance and the disabled Hint follow the coloring that's on the page, so a solved puzzle can be played again, with hints.

### The extra smudge

The "Extra smudge" switch makes a puzzle harder without moving up a level. It's off at first, applies to every puzzle in every tab, and is remembered. While it's on, a puzzle has the same balls and one more smudge. It may then have more rivals to see through than the setter permits at its level.

- The smudge is three keys wide, on one beat, and hides one dot. The dot is its left spot in No. 1, its middle in No. 2, its right in No. 3, and so on round.
- A dot *has room* if the other two spots are clean paper on the grid, and none of the three touches another smudge, even at a corner.
- The smudge is on the first dot in reading order that has room, and leaves the puzzle one solution that the hints can reach. So Trio No. 46 passes over a dot that would give it a second solution. Only Quartet No. 289 has no such dot, and it gets no extra smudge.
- A puzzle has one coloring, one crossed-out list and one "Solved", whichever way the switch is. With it off, a color on one of the two added spots, or a crossed-out ball that lands on one, is left out, and the next move in that puzzle drops it for good.
- Switching isn't a move, so switching there and back changes no work. It keeps the ball in hand, but ends a hint and starts Undo afresh, even in Quartet No. 289.

### The tune

A tune sounds each note once, and keeps time to within 0.02 seconds at any tempo, so long as the page is never held up for more than a third of a second. The picture may stutter. The tune waits while its tab is hidden, and if the page is held up for over a second.

Stop and Mute let no more notes begin, and those that have begun ring on. Unmuting, a new tempo and a change of color take hold after a tenth of a second.

### High contrast and print

With forced colors, as in a high-contrast theme, and in print, the notes differ by shape. A dot is solid, a smudge is an outline with a hollow dot on each spot, and a colored note is a larger disc that keeps its color and its number. With forced colors the roll takes the player's own paper and ink, rings are solid, a hint's circles are dashed, and the focus on a note is square.

## Limits

- Stet's pages are experimental, and this one has been tried only in Chromium. The tests read the labels and the focus that a screen reader would use, but it hasn't been tried with one.
- A crash of the browser can lose about a minute of play, "Solved" included. Each move is saved at once, but the browser writes to disk later.
- Trio has 916 different puzzles, since 83 of its numbers repeat an earlier one. The other levels have no repeats.
- A save that can't be read is set aside, under the key "progress.unread", and play starts afresh.
- A tab that's still running a version from before crossing out drops the crossed-out balls when it saves. One from before the extra smudge plays as if the switch were off.
- A link names the puzzle and not the switch, so whoever opens it has their own setting.
- While a ball lingers in hand, a note that fits it joins it, even if it's another ball's. Picking the next color first avoids that.
- Printed with background graphics, some words outside the roll are dark on dark.

## What's proved

A proof holds for every input. The proofs are about the functions that hold the rules, and not about the page. That the page hands them the right things, and then draws, says and saves what they give, is only tested. It isn't proved that the code never panics, or always finishes. Each heading below names its files in site/src.

**Balls and puzzles** (ball, sheet, candidates, deduction, puzzle)

- A ball's bounces are evenly spaced, stay on the grid, and end only when the next would be off it.
- The code allows a ball just when it bounces at least three times, never on clean paper, and never twice in one smudge. It takes balls for a solution just when each is allowed, and exactly one lands on each note.
- The search for alignments finds every allowed ball, and no others. Deduction never rules out a ball that's in a solution.
- A puzzle has exactly one solution, and no two of its notes share a spot.
- You never have to guess. Whichever true balls you've found, and whichever false ones you've crossed out, looking one move ahead gives another, until none is left.

The last two are checked each time that a puzzle is set, with or without the extra smudge. What's proved is that no puzzle passes the check without them. That the setter comes up with one that passes is only tested.

**The extra smudge** (extra_smudge)

- The puzzle has the same balls.
- Either the puzzle stays as it is, or one dot becomes a smudge and no other note changes. That smudge is three keys wide on one beat, has room, and hides the note on the spot that the puzzle's number gives. That a smudge is added at all, and on which note, is only tested.
- With the switch on, all the work that was done with it off is still there. With it off, all that's left out is a color on an added spot, or a crossed-out ball that lands on one.

**Coloring** (coloring, trail, verdict, hand, answer)

- Clean paper is never colored, a note never has two colors, and a smudge never holds two notes.
- A color of two or more notes is out of step just when no allowed ball lands on them all. It's steady just when they're exactly an allowed ball's bounces, in whatever order they were tapped.
- The ball that's drawn for an unfinished color is allowed, lands on all of its notes, and isn't crossed out. Of such balls, it has the fewest bounces, and on a tie starts latest. One is drawn if there is one.
- A puzzle is solved just when the coloring is its answer, whatever is crossed out: every bounce is colored, nothing else is, and each ball has one color of its own.
- A tap changes no note but its own.
- After a tap, a ball stays in hand as long as it could have another bounce, and a note that fits it goes to it. A steady ball that's passed on gives way to an unused color, if there is one.
- A throw is accepted just when the ball that begins with its two notes is allowed, and isn't crossed out.
- Throwing that ball makes one color steady, and takes from the others only the notes that it plays. While a color is unused, it changes no other note at all.
- A throw completes a color whose notes are all on its path. Failing that, it takes the color in hand if that's unused, or else the first unused one. With none unused, it replaces one that's out of step or has a note that the ball plays, or else the one in hand. That a lingering ball is passed on first is only tested.

**Crossing out** (coloring)

- The list has only allowed balls, once each, in reading order.
- Adding a ball to the list, or restoring one, changes no other entry and no color. The tray's "Cross out" button also empties its own color, which is only tested.
- Taps and throws leave the list alone.
- A color reads "Crossed out" just when it's exactly a crossed-out ball, or it has two or more notes that only crossed-out balls fit.

**Saved work** (progress, coloring)

These are about the record that the page keeps. Writing it to the browser's storage and reading it back is only tested.

- Work comes back from the record with the same colors and crossed-out balls, and recording one puzzle's work leaves every other's alone.
- A puzzle earns "Solved" just when the coloring that's recorded is its answer, and no later change to the record takes that away.
- A level's link leads to its first puzzle without "Solved", if there is one.

**Hints** (hints, true_hint, hint_detail, walkthrough)

These hold for any coloring of any puzzle, with any balls crossed out.

- There's a hint just when the puzzle isn't solved.
- It names a mistake in the coloring just when a color is where no ball landed, or one color is on two balls, or one ball has two colors. So it never faults right work, however unfinished.
- The mistake is real. A smudge's note isn't on the spot that it names, and two notes do belong to different balls, or to the same one, as it says.
- It names a false alignment just when a steady color isn't part of any true ball. That's the first such color that strands a note, or if none does, the first such color, with no note.
- When it says that no ball is left for a note, the false ball really strands that note, and no earlier one. None of your steady balls plays it.
- A crossed-out ball that it faults is the first listed one that's in the answer.
- It gives a step just when the puzzle isn't solved, the coloring is right, and no true ball is crossed out. A step gives a true ball that isn't finished yet, and a note that it plays.
- A step's rivals are all the other balls that could still play that note: those that are allowed, aren't crossed out, and share no note with a finished true ball. They're in reading order, and none is in the answer.
- Each rival really strands the note that's given for it, and no earlier one.
- "Tell me more" gives each rival a turn, and then the true ball's gait.

## What's only tested

The tests set all 3,996 puzzles (catalog.tests), and check these for each, mostly with a model that uses plain arithmetic (model.tests):

- It can be set, and is the one that was published under its number.
- It has the right numbers of balls and smudges, all on the grid. Its smudges cover three or four spots, and none of its balls bounces on the spot.
- Its notes are in reading order, which a hint relies on to pick the first stranded one.
- It has at least one false alignment, and has no more rivals to see through than its level permits.
- With the extra smudge, it's the model's sheet, with its notes still in reading order, the same balls and one solution. It has one more smudge than its level, unless it's Quartet No. 289.

That runs as native code. The page runs as JavaScript, where the tests read back only a few puzzles. `stet test --js site/src/catalog.tests` checks them all there too, and isn't part of the usual run.

The rest is tested on samples.

- The hint that's given is the right one of those that are true. On 80 puzzles, every false alignment is called one. On 32, with steady and crossed-out balls drawn at random, the false color and its stranded note are the model's. On 24, for every set of finished balls, with and without some false ones crossed out, the step is the model's easiest and has just its rivals, once each.
- The right fault is named when no ball fits, or a throw is refused.
- A puzzle opens with the next color in hand, and with no color unused, the next is the first that isn't steady.
- A drag and "Show me" throw in the color that the rules give, even when none is unused and several could be replaced.
- "Cross out" empties its color and puts it in hand, and Undo, Start over and other tabs follow the list.
- Switching "Extra smudge", in either of two tabs, ends a hint, starts Undo afresh and leaves the saved work alone. The next move drops what's left out.
- When every ball is steady and notes are left, one of the advice's two causes is so.
- A press is a tap only if it stays on its note and isn't called off, by mouse and by finger.
- A tune sounds each note once and in time, at frame rates down to three a second, while the tempo, Mute and the tab's hiding change at random.
- The page draws, says, plays and saves what it should, which includes a hint's words and circles, and the first game above.

The page's tests check which tones are asked for and when. Three scripts in site/test, which need `--scripts`, go further in Chromium:

- sound.sh records the real synthesizer. The red ball's A4 is silent until its time, and then strongest at 440 Hz, and a tone that's taken back is never heard. No test listens to the other instruments, or wakes a sound that a phone has suspended.
- beat.py checks the times that Web Audio is given, for a solved Octet with the processor slowed six times, and for a Trio that's held up for three seconds. It reports a skip if the beat fails on a machine so busy that the page is held up for over two thirds of a second.
- contrast.py reads the pixels of each kind of mark with forced colors, light and dark, and of the notes in print. The forced colors are Chromium's emulation, and the print is its print styles with the backgrounds taken out.

## The code

It's all in site/src, apart from those scripts. The code calls a puzzle's notes and grid its *sheet*, and the color in hand `chosen`.

| Part | Files |
|-|-|
| The rules | ball, sheet, candidates, deduction, puzzle, flaw, trail, verdict, coloring, hand, answer |
| Setting a puzzle | level, puzzle_id, setter, extra_smudge |
| Hints | walkthrough, hints, true_hint, hint_detail, and the lemmas in proofs/ |
| Other plain functions | pitch, voices, tune, performance, flight, layout, press, words, progress |
| The page's state | game, aim, coach, playback, sound, speaker, commands |
| Views | app, masthead, stage, keyboard, roll, trail_view, desk, toolbar, tray, crossed_out, help |
| The tests' helpers | playing (which works the page), ear (a fake speaker), model, samples |

A puzzle is set afresh from its number, so a change to the setter changes the puzzles under people's saved work and links. catalog.tests has their fingerprints, and fails if any puzzle moves. The model pins each extra smudge.

The page uses Stet's look, icons, dialog, tooltips, shortcuts, list_keys and undo. It leaves out tabs, since the levels are links to addresses, data_table, since the crossed-out balls are a plain list in a fixed order, and toasts, since advice has to stay in sight while the player thinks.
