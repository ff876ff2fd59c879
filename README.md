# Is the Raffle Fair?

An air-blown raffle machine tumbles 20 numbered balls, while 240 small copies run round it from slightly different starts. Each winner flies into a chart, in the color of the place where it was loaded. A chi-square test, fixed in advance, says whether the draw is biased, or that there are too few draws to tell.

    stet run     # serves it at http://127.0.0.1:8080, for a browser that has WebGPU
    stet prove   # proves the claims
    stet test    # runs the tests, some of them in Chromium

- **Tamper:** shorten the mixing time, or make some balls heavier. Two seconds of mixing is caught at the first look, three and a half usually takes a couple of thousand draws, and six passes.
- **Build:** drag the balls into any loading order. On the large machine, drag the blower, its aim, the exit tube and up to four baffles, or move them with the arrow keys.
- **Watch:** click a copy to see it large, point at a column to follow that ball in every machine, and run at up to ten times the speed. Six lessons give places to start, and the notebook compares how many draws each experiment took. It lasts until the page is reloaded.

## The test
It looks at the tally ten times: at 200, 400, 700, 1,000, 1,500, 2,000, 3,000, 5,000, 7,000 and 10,000 draws. A look fails if chi-square is over 38.582, which luck does about once in 200 times. So at most about one fair experiment in 20 is accused. The test asks whether every number is equally likely, and can't say whether the loading or a weight is to blame.

Any change to the machine starts a new experiment. A run in which no ball finds the tube within 2.5 seconds isn't a draw, and the page says how many there were. Runs are counted in a fixed order, so that quick winners don't come first.

## The rules
These are proved:
- **Each machine has exactly one ball of every number,** at every tick and in any loading order.
- **A ball is drawn only when it's in the tube,** and only after the whole mixing time. While the gate is open, a ball that's in the tube always means a draw, and a run's winner never changes. The geometry of "in the tube" is only tested.
- **No run is lost and no draw is made up.** Each run that has reported is either counted, on its way to the chart, or empty, and it reports its own machine's winner. That every run reports once, and that the same number reaches the tally, is only tested.
- **Bias is reported exactly when a planned look has failed.** Looks come only at the planned numbers of draws, none that's due is skipped, and later draws can't change a final verdict.
- **The verdict is "too few draws" exactly while there are under 200,** and it's never the final "no bias found" before 10,000.
- **A look fails exactly when chi-square is over the limit,** worked out in whole numbers. A perfectly even tally never fails, and one of 1,000 draws or more in which some ball has never won always does.

These are only tested:
- Balls leave the chamber only through the open tube, bounce off baffles, and keep their momentum in a collision. A blocked tube draws nothing.
- The numbers are only paint: with the same start and weights, the same place wins whichever ball is in it.
- The limit matches the chi-square curve, fair draws are accused in under 5% of trials, and the page is right about how large an edge could still be hiding.
- The lessons turn out as described, for one seed each.
- A change to the machine starts the count again.
- What the page shows. Tests read its words, and look in the picture for the machines, balls, numerals, air, baffles, flying draws and chart.

The physics is a toy. The air is one flow with fixed eddies, which the balls don't disturb, and spin is only drawn. It says nothing about how long a real machine needs. The page has only been run on Chromium's software GPU.

## The code
It's all in site/src. The balls move on the CPU, where the claims are about the code that really runs, and the GPU draws them.

| For | Read |
|-|-|
| The test | tally, trial, wording, notebook |
| A machine | loading, chamber, setup, parts, lessons, air, ball, rig, machine |
| Many machines | hall, experiment |
| The picture | scene, layout, machines, cabinet, marble, numerals, wisps, streak, flights, chart, paint |
| The page | app, lab, player, controls, tampering, building, handles, swatch, chart_panel, verdict_panel, notebook_dialog |

The page uses Stet's look, icons, tabs, dialog, tooltips, sortable and data_table. The machine's handles don't use extra/sortable/dragging, since there a finger has to rest before it can drag. They don't use widgets/shortcuts either, since their arrow keys belong to the handle that has the focus.
