# Reviews

## 2027-01-07, after `max_step`

I read the code, and called the package from a program of my own. It followed the advice on chains
of 1 to 10 stages, with and without steps and noise, through rising rates, slowdowns, hangs and
batches. I also tried the README's example, odd names, the largest and smallest numbers, 100,000
stages through `observe`, `advise`, `apply`, `revise` and printing, and 10,000 sources. Nothing
panicked. Both bugs show only over a run of advices.

Below, the settings are those for running unattended unless it says otherwise:
`Settings { warm_up: 1, smoothing: 3, headroom: 0.2, tolerance: 0.15 }`. In "a window at 100", every
worker reports 60s busy, and 100 items a second (6000) both in and out. Each window is followed by
`advise` and `apply`.

### Bugs

**1. After a slowdown, a stage with a `max_step` is cut again and again when it needs to grow.**
- *Input.* A lone stage has 10 workers and a `max_step` of 10. Ask for 5000 items/s, with a budget
  of 1000. Windows 1 to 40 are at 100, and it has 60 workers from window 20. From window 41 on,
  every window is at 50, whatever the count.
- *Right answer.* It grows a step at a time, and has 100 workers after window 53. Its workers never
  get in each other's way, and every report since window 41 shows it too slow. README.md says only
  that a slowdown is seen later, and NOTES.md that earlier results are scaled to match a change in
  cost at one count.
- *What it did.* It advised 70 after window 41, and then 60 after window 45, with "The desired rate
  will be met", though 60 carry 3000. It went on to 50, 40 and 30, each with "a gains too little
  from more workers". That halved what the stage could carry, to 1500. It got to 100 only after
  window 85, so the stage was too slow for 45 windows.
- With windows at 33, it was cut to 20 and too slow for 77. With 10% noise and a slowdown to 50, it
  was cut to 40 or fewer in over half of 100 runs. A stage that starts at 60 is only cut once, from
  70 to 60. So is one with no step: with windows at 40, it went to 75, then 60, and then 150.

**2. Two stages can hold each other back for over a hundred windows, with budget to spare.**
- *Input.* `a` (6 workers, every window at 100) links to `b` (17 workers, every window at 37). There
  are no steps or maximums, and the budget is 10,000. Ask for 500 items/s in windows 1 to 10, 580 in
  window 11, and 5000 from then on.
- *Right answer.* The rate is met within a hold or two of window 12. SPEC.md promises the counts for
  all stages together, in one pass. If the jump to 5000 comes while neither stage is held, one
  advice does give 60 and 163.
- *What it did.* It advised (7, 17), (7, 19), (8, 19), (8, 22), (9, 22), (9, 25) and so on. Each
  shortfall blamed whichever stage was resized last, as "hasn't been measured at its new count".
  After window 71 it gave 2109 of 5000. The rate was met after window 136, and 62 more resizes. Each
  advice keeps NOTES.md's rules, but no owner would want the run.
- The default settings do it too, if `a` reports in odd windows and `b` in even ones. Asked for 600,
  then 620 in window 9 and 5000 from window 10, they met the rate after window 72.
- A rate that rises by 12% a window for 20 windows is enough to start it. Random two-stage chains
  then caught up a median of 66 windows later. With 10% noise that fell to 2, but was 28 for chains
  of ten stages.

### For the owner to decide

These follow from what README.md or NOTES.md says, but could hurt a user.
- **An outage just after a resize is learned as diminishing returns.** With the default settings, a
  stage at 100 goes from 10 workers to 20 for 2000 items/s. It's busy with nothing done for five
  windows, and then runs one at 100. It's cut to 10, and stays at half the rate for 101 windows
  (107 with the unattended settings).
- **Output in batches that don't line up with the windows swings the next stage.** `smoothing`
  doesn't apply to ratios. A stage takes in 6000 items a window, and sends them 7000 at a time. The
  next stage needs 10 workers, and moves between 14 and 7 for good. It's cut to 7 with `:met`.
- **Headroom can cost rate later.** Two unlinked sources at 100 share a budget of 72. `a` has 50
  workers, a `max_step` of 2 and a rate of 5000. `b` has 10, and its rate jumps from 1000 to 2200.
  It's short for 4 windows while `a` sheds spare workers, and for none without headroom.
- **Asking for a little more can get less.** With the default settings, a stage has run at 95 with
  10 workers, and at 10 with 100. Asked for 1000 items/s, it keeps 100. Asked for 1001, it's cut to
  11 and will get 954.8.
- **Many sources that are short of a step take minutes.** For separate chains of three stages, each
  with a `max_step` of 4, one advice took 1.5 seconds with 1,000 sources, 12 with 3,000 and 123 with
  10,000. README.md gives half a minute for 10,000 that are short of budget.
- **A deep cut gets no advice for any stage.** A stage with 30 workers and a `max_step` of 4 makes
  `advise` fail if its maximum or the budget is cut to 20. This is NOTES.md's first open question.
- **A small step stalls in noise.** On the way from 10 workers to 100 with 10% noise, a stage was
  stopped for diminishing returns in 70% of 1000 windows with a step of 1, 40% with 2, and none with
  8. This is the second open question.
- **A saturated stage keeps its workers.** One that carries 400 of 1000 items/s at any count starts
  with 200. With the default settings it's tried at 500, and never below 200, as README.md warns.
