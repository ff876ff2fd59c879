# Reviews

## 2027-01-09, at 168a56a

### Bugs, worst first

**1. A double click on a plan's "Remove" deletes two machines, and the second can't be had back.**
- Input: under Study, add "Rushed" as A. Build a machine of your own (4.2 s, ball 9 heavy, "Shuffle", a baffle) and add it as B. Pick "Well mixed", add it as C, and let the lesson's Undo run out. Double-click the × beside A. Two clicks 150 ms apart do it too.
- Right answer: only "Rushed" goes, since that's the machine that was pointed at. Elsewhere the page allows for this: a double click on "Stop" doesn't go on to press "Hide results", which takes its place.
- What happened: A and B both went, leaving "A 6.0 s · none heavy · standard". There was no message and no Undo, and a reload didn't bring B back. The plan had the only copy of its shuffled rack.

**2. At 1024 by 600, the verdict's bars run out of their panel and off the window.** This one is only about looks.
- Input: at 1024 by 600, choose "Lopsided" and 10×, and press "Run again" until it's caught at 1,000 draws or later, which 4 of 20 seeds were.
- Right answer: the bars and their labels stay in the panel, as they do at 1280 by 720. It's a stock lesson at a size that the page is made for, and the labels are what says which look a bar is.
- What happened: with "Bias found at 1,000 draws" and "No ball found the tube in 28 of 1,928 runs.", the bars crossed the panel's border, and the labels "200" to "10k" began at y = 601, below the window. The whole page has to be scrolled to see them. When it was caught at 400 draws, the labels were in view, with the border running through them.

### For the owner to decide
README.md describes each of these, so none is counted as a bug.
- **"Start" replaces the last study's results without asking, even while they're hidden.** After a completed study, "Hide results" and "Start", the CSV had only its headings. The notebook keeps the verdicts, but each ball's wins are gone. Should it ask first, or offer Undo?
- **"Biased toward" can name a ball that's just lucky.** In one run of "Three heavy" it named 9, then 9 and 10, 7 and 10, 2, 7 and 10, 2 and 10, and 9 and 10 again, all within 2,000 draws. Nobody had touched those balls. It follows the ticket's band, but a pupil may take each name as a finding.
- **No ball is named before "Bias found", and so none ever is during a study.** The ticket doesn't make that exception, though SPEC.md supports it. Is it what you want?
- **A reload shrinks the running experiment's line in the notebook.** "Rushed" at 2,687 draws came back as 241 draws, with the same verdict.

### What was tried, and held
- In Chromium, on its software GPU: the page at 1024 by 600 and 390 wide; double presses of "Start" and "Stop"; two lessons in a row over your own machines; a study of 40 repeats with the notebook open, then its CSV and a reload; sorting the notebook while draws land; scrolling a notebook of 320 long lines to its end; five kinds of handle moved 48 steps by the keys, then a reload; and full storage, which gives a warning.
- The rules alone: 15,000 runs of 3,000 random machines. No winner left the tube, and no other ball ended up wholly in it. Four times a ball was left in the tube's mouth, as README.md allows. Slits of 50% to 90% of a ball's width gave no draw in 40,000 runs.
- Each lesson, with 20 seeds: "Rushed" was always caught at 200 draws, "Nearly enough" at 700 to 5,000, and "Well mixed" passed 19 times.
- Four slips, made together in a scratch copy, left every claim proved: swapping the arrows, running machine A on every turn of a study, a wrong mixing time in the notebook, and wrong wins in the verdict's explanation. README.md now says that these are only tested.
- Not tried: a real GPU, a real touch screen or a screen reader.

## 2027-01-09, a second review, at 22acb25

The code is the same as above, so those two bugs still stand. This review looked at dragging, touch, the rack and long runs.

### Bugs, worst first
None of them gives a wrong draw, count or verdict.

**1. In "Baffled", dragging a baffle by its middle dot stretches it, when the machine is small.**
- Input: at 390 by 844, choose "Baffled", put a finger on the middle one of the left baffle's three dots, and drag 40 pixels to the right. A mouse does the same at 1024 by 600 while a study's results are shown.
- Right answer: the whole baffle moves and keeps its shape, as README.md says, and as it does at 1280 by 720. It's a stock lesson, at two sizes that the page is made for.
- What happened: the upper end stayed put and the lower end moved, so the baffle's length went from 0.27 to 0.66 of the chamber's radius, and its slope changed. At both sizes, every point of the middle dot takes hold of an end. At 1024 by 600 with no results, half of the dot still does. There's no Undo.

**2. On a touch screen, a column shows its wins for only one tap.**
- Input: at 390 by 844 or 1024 by 768, run "Rushed" and pause it. Tap ball 5's column three times, a second or two apart.
- Right answer: "Ball 5, from row 1: 30 wins", since README.md says to point at a column to read its wins. If the second tap is meant to put that away, the third should bring it back.
- What happened: the first tap showed it. The second and third both left "The line is a fair share, and the band is the usual wobble." Column 5 worked again after a tap on another column.

**3. A part that's dragged back to where it began doesn't go back.** This one is small.
- Input: at 1280 by 800, choose "Rushed". Drag the exit tube 30 pixels to the right, bring the pointer back to the very pixel where it was pressed, and let go.
- Right answer: the tube is at the top again, under the pointer, and the machine is "Rushed".
- What happened: the tube stayed at the pointer's last place but one. Coming back a pixel at a time left it a pixel off, with "This machine is your own". Coming back in one jump left it 30 pixels from the pointer.

### For the owner to decide
- **On a phone, a swipe to scroll that starts on the blower moves the blower.** One swipe up swung it 60 degrees and took 964 draws to 0, and the page didn't scroll. The handles are live under Tamper too, and only lessons have Undo. Should they work only under Build?
- **A study's dots and the verdict's bars vanish in high-contrast mode** (forced colors). A completed study showed "Caught in 5 of 5" under an empty row. Nothing promises that mode, but a pupil who needs it can't see the dots at all.
- **Two machines in a study can't always be told apart.** Two shuffles of "Rushed" both read "2.0 s · none heavy · reordered", and the CSV has no loading order. README.md allows this. But the loading order is the page's own question, and a planned machine can't be put back on the stage afterward to see which was which.
- **"Start" while paused says "Running A, repeat 1 of 5", and nothing runs.** The pressed "Pause" is the only sign of why. It says the same in a browser with no WebGPU.
- **A lesson's Undo also throws away what was changed after the lesson.** Balls 9 and 10, made heavy in those ten seconds, were lost with no second Undo.

### What was tried, and held
- In Chromium, with its own mouse, key and emulated touch events: letting go of a handle outside the window, a right click or Tab during a drag, and two fingers on one handle. None left the machines waiting. In the rack, 60 drags and click-to-place moves and one by the keys all landed where they were aimed.
- 1,830 random clicks, taps, drags, keys, resizes and reloads, which started 24 studies. After each, the arrows, the named balls and the rows' shares were worked out afresh from the columns' wins, and the notebook and the number of dots were compared with the saved study. All agreed, no past line of the notebook changed, and nothing panicked.
- Seven minutes at 10× with no mixing, to 43,899 draws: the verdict held, and the heap stayed under 9 MB.
- Sorting the notebook by mixing time, heavy balls, study and verdict, with 10.0 s and repeat 10 among them; the notebook and the verdict on phones, upright and sideways; and a double click on the plan's last "Remove", which doesn't go on to press "Start".
- The rules alone: 60 experiments with 10 s of mixing had chi-squares of 6 to 32 at 2,000 draws, and one was accused, as a fair machine's would be. At the end of a run in each of 4,000 random machines, no two balls overlapped by as much as a tenth of their width.
- Not tried: a real GPU, a real touch screen, a screen reader, or any browser but Chromium.
