# Is the Raffle Fair?

An air-blown raffle machine tumbles 20 numbered balls, while 240 small copies run round it from slightly different starts. Each winner flies into a chart, in the color of the place where it was loaded. A chi-square test, fixed in advance, says whether the draw is biased, or that there are too few draws to tell.

    stet run     # serves it at http://127.0.0.1:8080, for a browser that has WebGPU
    stet prove   # proves the claims
    stet test    # runs the tests, some of them in Chromium

- **Tamper:** shorten the mixing time, or make some balls heavier. Two seconds of mixing is caught at the first look, three and a half usually takes a couple of thousand draws, and six passes.
- **Build:** drag the balls into any loading order. On the large machine, drag the blower, its aim, the exit tube and up to four baffles, or move them with the arrow keys. A lesson replaces the machine, and offers Undo for ten seconds if it was your own. Only lessons have Undo.
- **Watch:** click a copy to see it large, point at a column to read that ball's wins and follow it in every machine, and run at up to ten times the speed. Tab reaches the columns too, and a slider that chooses the large machine. Six lessons give places to start, and the notebook compares how many draws each experiment took to catch. The large machine's caption is below the machines, where no part can cover it.
- **Study:** add up to four machines to a plan, and have the page repeat the experiment on each. The results stand beside the machines, with "Stop" and "Download CSV".

Work lasts for the tab alone, so the next class at a shared computer starts afresh. That's the machine, the notebook, and a study's plan and results. A reload starts the count again, and the notebook keeps the experiment that was running as it stood at its latest look.

## The test
It looks at the tally ten times: at 200, 400, 700, 1,000, 1,500, 2,000, 3,000, 5,000, 7,000 and 10,000 draws. A look fails if chi-square is over 38.582, which luck does about once in 200 times. So at most about one fair experiment in 20 is accused. The test asks whether every number is equally likely, and can't say whether the loading or a weight is to blame. There's no second test.

Any change to the machine starts a new experiment. A run in which no ball finds the tube within 2.5 seconds isn't a draw, and the page says how many there were. The gate doesn't wait for a ball that's only partly in the tube, which is put back, or stays in the mouth if a baffle is in the way. Runs are counted in a fixed order, so that quick winners don't come first.

## Naming balls
Once a look has failed, words above the chart name the balls that are outside its band, as in "Biased toward 1, 5 and 19. Biased against 2 and 14." Each named ball's column has an arrow, up or down.

- **No ball is named until the verdict is "Bias found".** The page reports bias only when the test fails, and even a fair machine usually has a ball outside the band. A study's repeat ends at the look that fails, so it never names any.
- **The band** is the one that's drawn: a fair share, give or take two standard deviations. A ball exactly on its edge is inside.
- **The words and arrows follow the chart as draws land,** while the verdict stays with the look that failed. So they can change, and may name nobody.
- **Numbers are in rising order,** whatever the chart's order, and a sentence with no ball to name is left out.

## Studies
One experiment gives a noisy answer, so a study repeats it and compares machines.

- **The plan** has one to four different machines, lettered from A, and 5, 10 or 20 repeats for all. Machines that differ only in an extra weight that no ball carries are the same. Any other difference counts, even one that their descriptions don't show, such as where a baffle is.
- **The machines take turns,** and each repeat is an ordinary experiment with fresh starts. It's *caught* when a look fails, *not caught* when all ten pass, and has *too few draws* if fewer than 200 of its first 1,000 runs have a winner. Its draws are exactly those of that last look, or of those 1,000 runs, counting any that are still flying to the chart.
- **While a study runs,** every way of watching works. The plan is fixed, "Run again" and all that changes the machine are disabled, and a lesson's Undo is withdrawn. Like any experiment, it waits while the tab is hidden.
- **"Stop" or a reload ends it for good,** and keeps its finished repeats. However it ends, the machine from before "Start" comes back, and begins a new experiment.
- **The results** have a row for each machine, with a dot for each finished repeat. They're kept until the next "Start", and keep their own letters if the plan is changed. Only a completed study sums up a machine, with "Caught in 7 of 10" and then "Too few draws to say" if any repeat ended so, or else the earliest look by which at least half of all its repeats were caught, or else "Fewer than half were caught".
- **"Hide results"** is offered once a study has ended, and gives their room back to the machines. "Show results", under Study, brings them back, and so does "Start" or a reload. Neither changes a draw, a count or a record.
- **The notebook** has each repeat that had a look, marked with its study, letter and repeat. That includes one that was cut short, which has no dot and no line in the CSV.
- **The CSV** has the finished repeats in the order run, and can be downloaded while the study is still going.

## The rules
These are proved. The proofs stop at the numbers and words that the page is given to show, so all that reaches the screen is only tested.

**The machines**
- **Each machine always has exactly one ball of every number.** The balls start in the rack in the order of loading, with their own weights. Where the rack's places are is only tested.
- **The blower is on for the whole mixing time, and only then does the gate open.** That its air keeps the balls flying is only tested.
- **A ball is drawn only when it's in the tube.** That means that it has cleared the wall, with its center between the tube's sides, to within a thousandth of the chamber's radius. While the gate is open, a ball in the tube always means a draw, and a run's winner never changes. That the winner stays in the tube is only tested.
- **A ball's center leaves the chamber only through the open tube, and never crosses a baffle. No move leaves a ball sunk in a baffle** by more than 5% of its width. Every move is checked as it's made, and is undone if it breaks this rule, as when a ball is squeezed into a corner. The formulas for crossing and sinking are only tested, and so is a ball's way back in from the tube.
- **Every run is counted once, when it's over, under its winner's number.** Draws land in the order that their runs ended. No run is lost, no draw is made up, and an experiment's machine never changes.
- **A caption names a ball only if that machine drew it,** and says that none found the tube only when the gate's time is up.

**The test**
- **Bias is reported exactly when a planned look has failed.** Looks come only at the ten numbers of draws above, none is skipped, and later draws can't change a final verdict.
- **A look fails exactly when chi-square is over the limit,** with no rounding. A perfectly even tally never fails. From 1,000 draws on, a look always fails if some ball has never won.
- **The verdict's words follow the test, and the notebook has the same verdict.** If a look has failed, they are "Bias found at" that look. Otherwise they are "Too few draws" under 200, "No bias found yet" under 10,000, and then "No bias found". Of the explanation below them, just the opening words are proved, and its figures are only tested.
- **A ball is named exactly when a look has failed and its wins are now outside the band.** It's named in the sentence for its side, in rising order, and a sentence with no ball is left out. A ball on the band's edge is inside. Writing the list as "1, 5 and 19" is only tested, and so are the arrows and the band that's drawn.
- **A rack row's share is that of the balls that were loaded in it,** to the nearest percent, and each draw belongs to one row.

**Studies**
- **A plan refuses a machine exactly when it already has four, or has the same one.** What counts as the same is only tested. An empty plan can't be started, and a study's plan never changes.
- **A repeat is caught only when one of its own planned looks fails, and then has just that look's draws.** It has too few draws exactly when fewer than 200 of its first 1,000 runs have a winner. Otherwise it ends as soon as a look fails or the tenth passes. Running on past its end changes neither its outcome nor its draws.
- **A study keeps each repeat that it's given exactly once, under the letter whose turn it was,** whatever the outcome. The letters take turns, a completed study has exactly the planned repeats of each, and one that has ended never gains another. That the repeat was run on that letter's machine is only tested.
- **Each repeat has one dot, in the column of its outcome, and only a completed study is summed up,** by the rule under Studies above.
- **A finished repeat's line in the notebook has its draws and its outcome,** and one with too few draws has no line.

The proofs about the tube rely on its direction having a length of 1, which is checked whenever the tube is placed. Those about chi-square leave out a tally so large that its sum would overflow, which a look's 10,000 draws can't reach.

These smaller rules are proved too, but only if Stet's experimental model of a page is right:
- The code that moves the balls runs while the blower is on, and is told the truth about the blower and the gate.
- Each experiment is given a random seed.
- The buttons for speed and for the chart's order never call `start_over`, which is how "Run again" and a change to the machine restart the count.
- "Hide results" and "Show results" don't begin a new experiment, or write to the saved work.

These are only tested:
- **The way of watching never changes the draws or the count.** That's the speed, the chart's order, the machine shown large, the ball picked out and the window's size. A test changes them all, and compares the page with the same experiment run unwatched.
- **Any change to the machine starts the count again,** and "Run again" gives new draws. No two runs have the same start.
- **The page hands each finished repeat to the study and the notebook once, and starts the next afresh, so no draw counts in two.** A test watches a study in changing ways, and compares its dots, notebook and CSV with the same experiments run alone. The CSV's cells, the notebook's marks and the words that describe a machine are only tested too.
- **Nothing changes the machine or the plan during a study.** "Stop" and a reload end it, and the machine from before comes back.
- **The words and arrows keep up with the chart,** each arrow is on its own ball's column in either order, and all 20 balls can be named at 1024 by 600 and at 390 wide. The words are plain text, which a screen reader can read but doesn't announce at each change. No real screen reader has been tried.
- **Hiding a study's results** gives the large machine its old size, and leaves the draws, the notebook, the CSV and the saved work as they were.
- The caption is clear of the machines and their handles. The notebook's draws have commas, and sort by size.
- At 1024 by 600, Tamper and Build need no scrolling. There and at 390 wide, four machines' results show together with the large machine. Very long descriptions may have to be scrolled to.
- Balls bounce off the wall and off each of four baffles, don't jump, and keep their momentum in a collision. Baffles turn the air, and nothing is drawn through a blocked tube or a gap that's an eighth narrower than a ball.
- Moving a baffle keeps its shape, and a drag undoes nothing that someone else changes meanwhile. Every kind of change outlasts a reload.
- The numbers are only paint: with the same start and weights, the same place wins whichever ball is in it.
- The limit matches the chi-square curve, fair draws are accused in under 5% of trials, and the page is right about how large an edge could still be hiding.
- The chi-square that's shown for a look is over the limit that's shown just when that look fails. To keep it so, a pass at 38.5 is labeled 38.
- The lessons turn out as described, for one seed each.
- What the page shows. Tests read all four verdicts, the wins, the rows' shares, the looks and the empty runs. They look in the picture for the machines, balls, numerals, air, baffles, flying draws and chart.

The physics is a toy. The air is one flow with fixed eddies, which the balls don't disturb, and spin is only drawn. It says nothing about how long a real machine needs. The page has only been run on Chromium's software GPU.

## The code
It's all in site/src. The balls move on the CPU, where the claims are about the code that really runs, and the GPU draws them.

| For | Read |
|-|-|
| The test | tally, trial, shares, naming, wording, notebook |
| A machine | loading, chamber, setup, parts, lessons, air, ball, rig, machine |
| Many machines | hall, experiment |
| A study | planning, ending, study, results, spreadsheet |
| The picture | scene, layout, machines, cabinet, marble, numerals, wisps, streak, flights, chart, paint |
| The page | app, lab, watching, seeds, player, controls, tampering, building, studying, handles, swatch, chart_panel, verdict_panel, results_panel, notebook_dialog |

The page uses Stet's look, icons, tabs, dialog, tooltips, toasts, sortable and data_table. A study's results don't use data_table, since its columns are at least 48 pixels wide and become cards on a phone, where twelve have to share one axis. The chart's columns have no tooltips, since one keeps the words that it opened with while the wins go up. The machine's handles don't use extra/sortable/dragging, since there a finger has to rest before it can drag. They don't use widgets/shortcuts either, since their arrow keys belong to the handle that has the focus.
