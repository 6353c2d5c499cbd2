# Reviews

## 2027-01-09, of ff46956

"E5@1" is E5 on beat 1. Everything here was seen in the built page, in Chromium, or counted from the setter's own puzzles.

### Bugs, worst first

**1. In high-contrast mode, the notes can't be seen.**

- Input: open any puzzle, such as Trio No. 1, with forced colors on, as Windows' contrast themes have them. I used Chromium's emulation of `forced-colors: active`, both light and dark.
- Right: the notes and smudges show. SPEC.md has them "as dots on a grid", and the game can't be played without them.
- Seen: a grid with no dots and no smudges. A note is just a small gap in the ruled lines, and nothing shows which spots make up a smudge. The rest of the page is drawn, and nothing says that anything is missing.

**2. 83 of the Trio puzzles repeat an earlier one.**

- Input: open Trio No. 29 and No. 67, or No. 386 and No. 390.
- Right: different puzzles. README.md says that each level has 999.
- Seen: the same notes and the same smudge, on the same spots. Trio has 916 different puzzles, and Nos. 147, 174, 286 and 899 are all one. The other levels have no repeats. Mending this would change published puzzles, so the owner may prefer to change the number in README.md.

**3. With no color unused, a drag can replace a color other than the chosen one.**

- Input: in Trio No. 1, choose blue and tap C5@3. Choose gold and tap G4@6. Choose red and tap B4@3, F4@5 and C4@7. Red still shows as chosen. Drag from E4@5 to A4@7.
- Right: red is replaced. No color is unused, out of step or on a note that the ball plays, and README.md says that a drag then replaces "the chosen one".
- Seen: blue is replaced, and C5@3 loses its color. Pressing "Red ball" just before the drag, when it's already chosen, makes the same drag replace red. Undo brings the note back.

### For the owner to decide

- **README.md's question about the extra smudge overstates its case.** It says that the ticket's note would break rule 3 in 640 puzzles. In 234 of them, there would be one solution, and deduction as README.md defines it would find it. Only the hints, which look one move ahead, would get stuck. Its own example is one: in Octet No. 2 the ticket's smudge is D5@3 to F5@3, and the page's is F4@7 to A4@7. Of the other 406, 339 would have a second solution, and 67 would have one that deduction can't reach.
- **A second tap doesn't always rub a note out,** though "How to play" says that it does. In Trio No. 1, tap E5@1, B4@3, F4@5 and C4@7, and then C4@7 again. It turns blue, since the finished ball was passed on.
- **With no color unused, "begin the next ball" can spoil an earlier one.** In Trio No. 1, give blue C5@3 and G4@6, gold E4@5, and red B4@3, F4@5 and C4@7. The advice says to begin the next ball. A tap on A4@7 goes to blue, which is then out of step.
- **Start over is easily made final.** It doesn't ask first, and after it, switching "Extra smudge" or a look at the next puzzle leaves no Undo.
- **A save that can't be read is set aside without a word.** With the save cut short, the page opens with no work and no "Solved", in any puzzle, and doesn't say why.

### What I tried, and found right

- All 3,996 puzzles, with and without the extra smudge, against a separate model. Each has one solution that the hints can reach, and has the smudge where README.md says.
- About 10,000 random steps in 150 puzzles, by mouse, keys and touch, against a model of the rules: taps, drags, crossing out, hints, Undo, Redo, Start over, switching and reloading. Some touches were lost when they came at once after a flick or another touch. A bare page loses them after a flick too, and none was lost at a person's pace.
- Two tabs, coming Back to a page after another tab's moves, full storage, odd addresses, held keys, double clicks, and shortcuts behind the help dialog.
- A save with all 3,996 puzzles solved (3.8 MB), with which a tap takes a quarter of a second. Phones from 320 pixels wide. The pitches and times that the synthesizer is given, and Mute during a tune.

I didn't try another browser or a screen reader, or listen to the sound.
