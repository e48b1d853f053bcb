# Reviews

## 2027-01-07, after `max_step`

I read the code, and called the package from a program of my own. It followed the advice on chains
of 1 to 10 stages, with and without steps and noise, through rising rates, slowdowns, hangs and
batches. I also tried the README's example, odd names, the largest and smallest numbers, 100,000
stages through `observe`, `advise`, `apply`, `revise` and printing, and 10,000 sources. Nothing
panicked. Both bugs show only over a run of advices.

Below, the settings are those for running unattended unless it says otherwise:
`Settings { warm_up: 1, smoothing: 3, headroom: 0.2, tolerance: 0.15 }`. In "a window at 100", every
worker reports 60s busy, and 100 items a second (6000) both in and out. Each window is followed by
`advise` and `apply`.

### Bugs

**1. After a slowdown, a stage with a `max_step` is cut again and again when it needs to grow.**
- *Input.* A lone stage has 10 workers and a `max_step` of 10. Ask for 5000 items/s, with a budget
  of 1000. Windows 1 to 40 are at 100, and it has 60 workers from window 20. From window 41 on,
  every window is at 50, whatever the count.
- *Right answer.* It grows a step at a time, and has 100 workers after window 53. Its workers never
  get in each other's way, and every report since window 41 shows it too slow. README.md says only
  that a slowdown is seen later, and NOTES.md that earlier results are scaled to match a change in
  cost at one count.
- *What it did.* It advised 70 after window 41, and then 60 after window 45, with "The desired rate
  will be met", though 60 carry 3000. It went on to 50, 40 and 30, each with "a gains too little
  from more workers". That halved what the stage could carry, to 1500. It got to 100 only after
  window 85, so the stage was too slow for 45 windows.
- With windows at 33, it was cut to 20 and too slow for 77. With 10% noise and a slowdown to 50, it
  was cut to 40 or fewer in over half of 100 runs. A stage that starts at 60 is only cut once, from
  70 to 60. So is one with no step: with windows at 40, it went to 75, then 60, and then 150.

**2. Two stages can hold each other back for over a hundred windows, with budget to spare.**
- *Input.* `a` (6 workers, every window at 100) links to `b` (17 workers, every window at 37). There
  are no steps or maximums, and the budget is 10,000. Ask for 500 items/s in windows 1 to 10, 580 in
  window 11, and 5000 from then on.
- *Right answer.* The rate is met within a hold or two of window 12. SPEC.md promises the counts for
  all stages together, in one pass. If the jump to 5000 comes while neither stage is held, one
  advice does give 60 and 163.
- *What it did.* It advised (7, 17), (7, 19), (8, 19), (8, 22), (9, 22), (9, 25) and so on. Each
  shortfall blamed whichever stage was resized last, as "hasn't been measured at its new count".
  After window 71 it gave 2109 of 5000. The rate was met after window 136, and 62 more resizes. Each
  advice keeps NOTES.md's rules, but no owner would want the run.
- The default settings do it too, if `a` reports in odd windows and `b` in even ones. Asked for 600,
  then 620 in window 9 and 5000 from window 10, they met the rate after window 72.
- A rate that rises by 12% a window for 20 windows is enough to start it. Random two-stage chains
  then caught up a median of 66 windows later. With 10% noise that fell to 2, but was 28 for chains
  of ten stages.

### For the owner to decide

These follow from what README.md or NOTES.md says, but could hurt a user.
- **An outage just after a resize is learned as diminishing returns.** With the default settings, a
  stage at 100 goes from 10 workers to 20 for 2000 items/s. It's busy with nothing done for five
  windows, and then runs one at 100. It's cut to 10, and stays at half the rate for 101 windows
  (107 with the unattended settings).
- **Output in batches that don't line up with the windows swings the next stage.** `smoothing`
  doesn't apply to ratios. A stage takes in 6000 items a window, and sends them 7000 at a time. The
  next stage needs 10 workers, and moves between 14 and 7 for good. It's cut to 7 with `:met`.
- **Headroom can cost rate later.** Two unlinked sources at 100 share a budget of 72. `a` has 50
  workers, a `max_step` of 2 and a rate of 5000. `b` has 10, and its rate jumps from 1000 to 2200.
  It's short for 4 windows while `a` sheds spare workers, and for none without headroom.
- **Asking for a little more can get less.** With the default settings, a stage has run at 95 with
  10 workers, and at 10 with 100. Asked for 1000 items/s, it keeps 100. Asked for 1001, it's cut to
  11 and will get 954.8.
- **Many sources that are short of a step take minutes.** For separate chains of three stages, each
  with a `max_step` of 4, one advice took 1.5 seconds with 1,000 sources, 12 with 3,000 and 123 with
  10,000. README.md gives half a minute for 10,000 that are short of budget.
- **A deep cut gets no advice for any stage.** A stage with 30 workers and a `max_step` of 4 makes
  `advise` fail if its maximum or the budget is cut to 20. This is NOTES.md's first open question.
- **A small step stalls in noise.** On the way from 10 workers to 100 with 10% noise, a stage was
  stopped for diminishing returns in 70% of 1000 windows with a step of 1, 40% with 2, and none with
  8. This is the second open question.
- **A saturated stage keeps its workers.** One that carries 400 of 1000 items/s at any count starts
  with 200. With the default settings it's tried at 500, and never below 200, as README.md warns.

## 2027-01-07, a second look

I looked where the review above didn't: branching graphs, runs of a week (10,080 windows), single
odd windows, rare output and missing reports. I called the package from a program of my own, and
found three bugs. Nothing panicked. These showed nothing wrong:
- 40,000 random graphs with joins, shares, several sources, steps and ties. The counts matched my
  own arithmetic, and the order of the stages didn't change what the worst-off source got.
- Following the advice on 3,000 random graphs with no noise. All settled, and fell well short of the
  best rate only where a stage slows down with more workers (see below).
- 10,000 stages that feed one, 10,000 that one feeds, and 500,000 links. Each advice took a tenth of
  a second or less.

The settings and "a window at 100" are as above, and each window is again followed by `advise` and
`apply`. In "a window of 400 in all", every worker reports 60s busy, and they share 400 items a
second (24,000) in and out as evenly as they can, whatever their count. That's a stage whose
resource, such as a database, is saturated.

### Bugs

**1. A saturated stage that already meets its rate is grown until it has the whole budget.**
- *Input.* A lone stage has 4 workers, and no step or maximum. Ask for 350 items/s, with a budget of
  1000. It runs four windows of 360 in all, then four of 440, and so on in turn.
- *Right answer.* It stays at about 4 workers, and goes back there after any trial of more. Those
  cover the rate in every window, and no higher count ever carries more. SPEC.md says that the
  adviser learns diminishing returns from earlier changes, and README.md that they still apply to
  spare workers. NOTES.md's rule 6 rules out the rest.
- *What it did.* It advised 5, 6, 8, 11, 15, 20, 26, 33 and so on, once every 8 windows, and never
  fewer. It had 105 after window 115 and 1000 after window 235, and still had them at the end of the
  week. It called at most 204 of them spare. From window 4 on, every advice said "The desired rate
  will be met", so nothing warns the user.
- It doesn't need a pattern. With windows of 400 in all and 10% random noise, 40 runs of a week
  ended with 167 to 1000 workers, and half of them with 1000. Without noise it keeps 4, and so it
  does when asked for 300. The default settings keep 4 at 350, but had over 900 when asked for 390.

**2. A saturated stage that can't meet its rate takes the budget too, and another source loses over
half its rate.**
- *Input.* Two unlinked sources share a budget of 200. `a` has 4 workers, runs the windows of bug 1
  and is asked for 1000 items/s. `b` has 50, runs every window at 100 and is asked for 5000.
- *Right answer.* `a` gets about 400 with a few workers, the cause is `:diminishing_returns`, and
  `b` gets its 5000. That's what happens if every window is of 400 in all: `a` is tried with 12 now
  and then, and goes back to 4.
- *What it did.* Each time that `a` was tried with more workers, it kept some of them: 14 after
  window 12, 47 after 124, 144 after 236 and 177 after 340. `b` was short in every window from then
  on, and ended the week with 20 workers and 2000 of 5000. `a` had 180, and carried what 4 had.
- With `a` alone and a budget of 1000, it has them all from window 452 on, and the advice says "a
  needs more workers than the budget has left". No budget would help, so that breaks NOTES.md's rule
  10, and tells the owner to buy more.
- With random noise, `a` alone ended the week with all 1000 in 40 of 40 runs at 10%, typically after
  about 3,200 windows. The default settings did the same at 10% and at 5%. A stage that follows
  Amdahl's law (100 a worker, 20% contention, asked for 2000) stops at 76 workers without noise.
  With 10% it went to 1000, for 5% more rate.
- This isn't README.md's limit about a small step, since there's no step, nor the one about a stage
  that starts with too many. The adviser added these workers itself.

**3. After a silence, a stage with a rare output leaves the next one too small for many windows,
where README.md says one.**
- *Input.* With the default settings, `a` (1 worker) links to `b` (10 workers). Ask for 100 items/s
  with a budget of 100, and don't apply the advice. In every window `a` takes in 6000 items in 60s.
  It sends 5 in each of windows 1 to 60, none in 61 to 660, and 5 in each from then on. `b` takes
  120s for each.
- *Right answer.* `b` is advised 10 again after window 662. README.md's limits say that if a stage
  "has really begun to send more, the stages after it are too small for one more window".
- *What it did.* It advised 1, with "The desired rate will be met", after each of windows 661 to
  671, and 10 only after 672. With 1 item a window in place of 5, that lasted for 59 windows. With
  30 or more it's one window, as promised.

### For the owner to decide

These follow from what README.md or NOTES.md says, but could hurt a user.
- **One odd window causes a long run of resizes.** With the default settings, a stage of 100 workers
  runs at 100 and is asked for 10,000 items/s, with a budget of 10,000. After a single window at
  200, it's advised 50, 75, 84, 88 and so on. That's 13 resizes, and 12 windows too slow, each with
  `:met`. After a single window at 10, it's resized 36 times, and has 130 workers or more for 100
  windows. The unattended settings make 4 and 3 resizes, and are too slow for 8 windows in the first
  case.
- **The adviser can jump past a stage's best count, and never look back.** Say that n workers carry
  100n / (1 + 0.002n(n - 1)) items/s, which peaks at 1143 with 22. With the default settings, start
  with 2, ask for 10,000 for 20 windows and then for 1000, which 14 would carry. It stays at 55 and
  gets 793 for the whole week, since no lower count is tried. README.md warns of that only by a
  stage that starts with too many.
- **Workers that stop reporting still count as working.** If only 2 of a stage's 10 workers report
  for 200 windows, or none does, the outlook stays `:met` for a rate that needs all 10. So a hang is
  only seen if the hung workers go on reporting.
- **Idle polling that's reported as busy is charged to the next items.** With the default settings,
  a stage that needs 10 workers gets no items for 480 windows, and is busy for 0.6s of each. Its
  first window back at 100 takes it to 58 workers, and it has 17 or more for 100 windows. README.md
  could say to report polling as `starved`.
- **With several sources, `:budget` can be the cause where a larger budget gives less.** Rule 10
  leaves this case out. In one graph, a source got 74 items/s with `:budget`, and 60.5 once the
  budget was ample, as another source then took its share of a common stage. An ample budget was no
  help in 49 of the 40,000 graphs, and in 1,421 one more worker of budget lowered some source's
  rate.
