# Reviews

Bugs 1, 4, 5 and 6 have since been fixed, and so have the advice and the printed puzzle in the second review's list. The questions that the owner has answered are left out, and README.md gives each answer as a rule or a limit.

## 2027-01-09, of ff46956

"E5@1" is E5 on beat 1. Everything here was seen in the built page, in Chromium, or counted from the setter's own puzzles.

### Bugs, worst first

**1. In high-contrast mode, the notes can't be seen.**

- Input: open any puzzle, such as Trio No. 1, with forced colors on, as Windows' contrast themes have them. I used Chromium's emulation of `forced-colors: active`, both light and dark.
- Right: the notes and smudges show. SPEC.md has them "as dots on a grid", and the game can't be played without them.
- Seen: a grid with no dots and no smudges. A note is just a small gap in the ruled lines, and nothing shows which spots make up a smudge. The rest of the page is drawn, and nothing says that anything is missing.

**2. 83 of the Trio puzzles repeat an earlier one.** The owner keeps them.

**3. With no color unused, a drag can replace a color other than the one that shows as chosen.** The owner says that this is right, since it spares the ball that was just finished.

### For the owner to decide

- **A second tap doesn't always rub a note out,** though "How to play" says that it does. In Trio No. 1, tap E5@1, B4@3, F4@5 and C4@7, and then C4@7 again. It turns blue, since the finished ball was passed on.
- **With no color unused, "begin the next ball" can spoil an earlier one.** In Trio No. 1, give blue C5@3 and G4@6, gold E4@5, and red B4@3, F4@5 and C4@7. The advice says to begin the next ball. A tap on A4@7 goes to blue, which is then out of step.
- **Start over is easily made final.** It doesn't ask first, and after it, switching "Extra smudge" or a look at the next puzzle leaves no Undo.
- **A save that can't be read is set aside without a word.** With the save cut short, the page opens with no work and no "Solved", in any puzzle, and doesn't say why.

### What I tried, and found right

- All 3,996 puzzles, with and without the extra smudge, against a separate model. Each has one solution that the hints can reach, and has the smudge where README.md says.
- About 10,000 random steps in 150 puzzles, by mouse, keys and touch, against a model of the rules: taps, drags, crossing out, hints, Undo, Redo, Start over, switching and reloading. Some touches were lost when they came at once after a flick or another touch. A bare page loses them after a flick too, and none was lost at a person's pace.
- Two tabs, coming Back to a page after another tab's moves, full storage, odd addresses, held keys, double clicks, and shortcuts behind the help dialog.
- A save with all 3,996 puzzles solved (3.8 MB), with which a tap takes a quarter of a second. Phones from 320 pixels wide. The pitches and times that the synthesizer is given, and Mute during a tune.

I didn't try another browser or a screen reader, or listen to the sound.

## 2027-01-09, a second review, of 3c38ec6

The code is the same, so bugs 1 to 3 still stand, and the numbers go on from them. Everything here was seen in the built page, in Chromium, or counted from the setter's own puzzles.

### Bugs, worst first

**4. A hint says that no ball is left for a note that has one.**

- Input: in Trio No. 5, drag from F4@1 to A4@5, from E4@2 to D4@3, and from C5@5 to B4@7. All three balls are steady, and only E5@1 has no color. Press Hint.
- Right: red is false, and the hint's reason is one that the player can check. Here the note that's left with no ball is E5@1.
- Seen: "The red ball follows a false alignment. Keep it, and in the end no ball is left for B4 on beat 7." It circles B4@7, which the steady gold ball plays. The player has kept red to the end, and the roll shows the opposite of what the hint says.
- README.md says that these words aren't proved. For 25,315 of the 68,115 false alignments, in 2,709 puzzles, an allowed ball could still play the circled note without sharing a note with the false one. Ruling that ball out takes more deduction, which the hint doesn't show. The false alignment itself is always really false.

**5. On a slow device, an Octet's beat isn't steady.**

- Input: solve Octet No. 1 in a window of 390 by 800, and slow the processor four times with Chromium's CPU throttling. Press "Play all", or hear the red ball alone, at the first tempo.
- Right: a note every 0.30 seconds, or at least evenly spaced notes. SPEC.md's balls keep "a steady beat", and that's what the player listens for.
- Seen: in one run, the red ball's five bounces were 0.38, 0.64, 0.40 and 0.51 seconds apart. In three runs of "Play all", the beats were from 0.30 to 0.62 seconds apart. An unsolved Octet stumbles too. At full speed it's even, and so is a slowed Trio. These are the times given to Web Audio, and I had no real phone to try.

**6. A throw that's called off early colors a note.**

- Input: in Trio No. 1, press the mouse on E5@1, and press Escape before moving. Move to B4@3, and let go.
- Right: nothing is colored. "How to play" says that Escape calls off a throw, and README.md's tap is a press that moves 10 pixels or less.
- Seen: E5@1 turns red, as if it had been tapped. Undo takes it back.

### For the owner to decide

- **Tapping the right balls, each from its first note, can spoil one.** README.md lists this limit, and it can happen in 851 puzzles. In Trio No. 41, tap A4@5, B4@7 and C5@9, which is a true ball. The advice offers "begin the next ball", but that ball's F4@1 and E4@2 both go to red, which is then out of step.
- **A reload changes the ball in hand.** In Trio No. 1, tap E5@1 and B4@3, reload, and tap red's ring on F4@5. It turns blue. The tray does show blue as chosen.
- **The advice can miss the real trouble.** In Quartet No. 1, drag from D4@1 to A4@3, E4@1 to D4@2, G4@3 to B4@5, and G4@5 to F4@7. It says "Some ball starts earlier, or follows a false alignment", but red is a true ball from its first note, and only lacks the bounces between.
- **A printed puzzle has no dots,** with Chromium's default of no background graphics. It looks as it does in bug 1.
- **The shortcuts depend on the keyboard's layout.** With a Russian layout's key events, H gives no hint, though Ctrl+Z works. With a French layout's, the number keys need Shift.

### What I tried, and found right

- The sound that the synthesizer really makes. All eight instruments' A4 is strongest at 440 Hz, a solved Octet doesn't clip even at the fastest tempo, and a key wakes a suspended sound.
- All 3,996 puzzles as JavaScript, by `stet test --js site/src/catalog.tests`. The hint for every allowed ball of every puzzle, with the switch on and off: each false alignment is called one, and no part of a true ball is.
- Storage that's blocked, which the page reports, and storage that's cleared from another tab. A tab that's frozen while another plays and switches.
- Drags that end outside the window, or meet a right click, a number key, Back or a second finger. Long presses, and a finger that lands beside its note.
- Shortcuts with Caps Lock, from the Tempo slider, and after the focused button is disabled. Windows from 320 to 3,840 pixels wide, with text half as large again. With text twice as large, a phone scrolls sideways, and can still be played.
- Opening an Octet takes about 0.15 seconds, and about a second with the processor slowed six times.

I didn't try another browser, a screen reader or a real phone, and I measured the sound without hearing it.
