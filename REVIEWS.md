# Reviews

## 2027-01-09, at 168a56a

### Bugs, worst first

**1. A double click on a plan's "Remove" deletes two machines, and the second can't be had back.**
- Input: under Study, add "Rushed" as A. Build a machine of your own (4.2 s, ball 9 heavy, "Shuffle", a baffle) and add it as B. Pick "Well mixed", add it as C, and let the lesson's Undo run out. Double-click the × beside A. Two clicks 150 ms apart do it too.
- Right answer: only "Rushed" goes, since that's the machine that was pointed at. Elsewhere the page allows for this: a double click on "Stop" doesn't go on to press "Hide results", which takes its place.
- What happened: A and B both went, leaving "A 6.0 s · none heavy · standard". There was no message and no Undo, and a reload didn't bring B back. The plan had the only copy of its shuffled rack.

**2. At 1024 by 600, the verdict's bars run out of their panel and off the window.** This one is only about looks.
- Input: at 1024 by 600, choose "Lopsided" and 10×, and press "Run again" until it's caught at 1,000 draws or later, which 4 of 20 seeds were.
- Right answer: the bars and their labels stay in the panel, as they do at 1280 by 720. It's a stock lesson at a size that the page is made for, and the labels are what says which look a bar is.
- What happened: with "Bias found at 1,000 draws" and "No ball found the tube in 28 of 1,928 runs.", the bars crossed the panel's border, and the labels "200" to "10k" began at y = 601, below the window. The whole page has to be scrolled to see them. When it was caught at 400 draws, the labels were in view, with the border running through them.

### For the owner to decide
README.md describes each of these, so none is counted as a bug.
- **"Start" replaces the last study's results without asking, even while they're hidden.** After a completed study, "Hide results" and "Start", the CSV had only its headings. The notebook keeps the verdicts, but each ball's wins are gone. Should it ask first, or offer Undo?
- **"Biased toward" can name a ball that's just lucky.** In one run of "Three heavy" it named 9, then 9 and 10, 7 and 10, 2, 7 and 10, 2 and 10, and 9 and 10 again, all within 2,000 draws. Nobody had touched those balls. It follows the ticket's band, but a pupil may take each name as a finding.
- **No ball is named before "Bias found", and so none ever is during a study.** The ticket doesn't make that exception, though SPEC.md supports it. Is it what you want?
- **A reload shrinks the running experiment's line in the notebook.** "Rushed" at 2,687 draws came back as 241 draws, with the same verdict.

### What was tried, and held
- In Chromium, on its software GPU: the page at 1024 by 600 and 390 wide; double presses of "Start" and "Stop"; two lessons in a row over your own machines; a study of 40 repeats with the notebook open, then its CSV and a reload; sorting the notebook while draws land; scrolling a notebook of 320 long lines to its end; five kinds of handle moved 48 steps by the keys, then a reload; and full storage, which gives a warning.
- The rules alone: 15,000 runs of 3,000 random machines. No winner left the tube, and no other ball ended up wholly in it. Four times a ball was left in the tube's mouth, as README.md allows. Slits of 50% to 90% of a ball's width gave no draw in 40,000 runs.
- Each lesson, with 20 seeds: "Rushed" was always caught at 200 draws, "Nearly enough" at 700 to 5,000, and "Well mixed" passed 19 times.
- Four slips, made together in a scratch copy, left every claim proved: swapping the arrows, running machine A on every turn of a study, a wrong mixing time in the notebook, and wrong wins in the verdict's explanation. README.md now says that these are only tested.
- Not tried: a real GPU, a real touch screen or a screen reader.
