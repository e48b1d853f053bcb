# Notes

README.md explains window, stretch, held, measured, hung, stalled, saturated and base.

## Rules that must always hold
1. Time that my workers spend starved or blocked never counts as processing cost.
2. Every stage gets a whole number of workers within its bounds.
3. All the stages together never get more workers than my budget.
4. A stage without enough measurements keeps the count that it has.
5. If I won't get the rate that I asked for, I'm told, and told which stage limits it.
6. I'm not told to run a worker that the pipeline has no use for. The spare workers that I ask for
   with `headroom` and `tolerance` don't count as useless, and nor do those that a stage's
   `max_step` keeps it from shedding yet, or that it will need once a limiting stage's hold ends.
7. A refused call changes nothing, and no call crashes my program or runs forever.
8. A stage that feeds another and has yet to send anything is never taken to drop everything, unless
   I said so.
9. A shortfall never prints the same number for what I get and what I asked for.
10. With one source, I'm never told that the budget is the limit when the adviser's forecast says
    that no budget would help. The real stage may be saturated before the forecast shows it.
11. Headroom never costs me rate. With the same measurements, the outlook is the same as without it,
    and no stage gets fewer workers or can carry less.
12. A stage's speed while warming up never counts toward its true rate, or what's learned of its
    capacity.
13. No advice moves a stage by more than its `max_step`, spare workers included.
14. A stage's step is blamed for a shortfall only if it's advised to grow by that whole step.
15. A stage that has hung is never advised to grow, even by spare workers, unless its minimum
    requires it.

## Other rules that a user would notice

### Measuring
- A window may have fewer reports than the stage has workers, but not more.
- A warm-up's windows count only toward the output ratio and whether the stage has sent anything.
  A window of nothing but waiting doesn't use one up.
- An output ratio survives a resize, and is taken over enough windows to include `min_items` items
  out, once there have been that many. It doesn't fall between two batches, until more items have
  come in than went into the last.
- A stage feeds another if it now has a link with a share above 0. It waits for a first item out
  once, after it's added or forgotten. One that feeds no other is measured at 0 if it sends nothing.
- A hang's time is charged to the items that end it.

### Forecasting
- Between measured counts, the cost per item changes in a straight line. Past the highest count, it
  follows the trend from a count that's at least a fifth lower, and never falls. Below the lowest,
  it stays the same.
- If a stage's cost changes while its count doesn't, its earlier results are scaled to match. So
  they are if it goes back to a count and is slower there, apart from the one at the count that it
  has just left. A result that would be scaled by more than a factor of two is forgotten.
- A held stage is expected to carry what its earlier results predict. It has stalled if its busy
  time shows that it's slower than that, even allowing for `min_items` and for each worker's share
  of the last stretch that it was measured by, and it's then expected to carry that much less. One
  that stalls before it's ever measured is only listed as unknown.
- A capacity within a billionth of a load covers it, and a gain of less than a billionth is no gain.
  So such workers are never spare, and the budget isn't blamed for lacking them.

### Saturation
- A stage's base starts at its first measured count. It moves to the current count whenever the
  stage is measured at or under it, carries over twice what it last did there, or carries under half
  the most that it has since the last such swing. A suspect stage's base also moves if a cut leaves
  it with under four fifths of what it carried there.
- A stage is suspected of being saturated once it has three times its base's workers, at over twice
  the cost per item, and its result there has been scaled or forgotten. Until the base moves, that
  result stands unscaled, and any trend past the highest count rises at least as fast as the cost
  has from there. An earlier result whose last worker adds less than `min_gain`, on a line from the
  base's, is forgotten, unless its count is at least a quarter over the current one.
- A suspect stage is tried with more workers again once `memory` has run out, counting from when its
  base's result was taken, or else from when it was last tried.

### Choosing the counts
- A stage whose load is out of reach stops where a worker adds less than `min_gain`, and only gives
  workers back where a lower count's result shows that. But up to its highest measured count, it
  gets any workers that do cover its load.
- A stage's `max_step` narrows its bounds for one advice, and all its counts are chosen within them.
  So a load that no count within the step covers is out of reach, and workers that it can't shed yet
  aren't spare. A step that seems to add nothing isn't taken, even on the way to one that would add
  more. A resize by hand may be of any size.
- A stage that's fed through an unknown output ratio may grow for the known part of its load, but
  doesn't shrink (except to its maximum), even if that makes the budget too small.
- A hung stage may still shrink.
- When a rate can't be met, the other stages are sized for the rate that can, and some of the budget
  may go unspent. But while a held stage limits a source, they grow early, for the rate that the
  held stages are expected to allow in their next advice. That only uses workers that no source can
  use now, and they aren't spare. A stage that's named in a shortfall has none of them, and the
  shortfall is still for what the source gets now.
- Sources that share a limit get the same fraction of their desired rates, and a source that doesn't
  feed the limiting stage isn't held back by it. Workers that are too few to help them all go to any
  source that can use them, and no other gets less for it. The sources' order is no priority, but
  the same calls always give the same advice.

### Spare workers
A stage's *plain count* is what it would get with no headroom, and its `spare` is the rest. Its
*count for a margin* m is what it would get, with an unlimited budget, for 1 + m times the load that
will really reach it, with each short source at its achievable rate. That's never less than its
plain count, and its maximum and diminishing returns still apply.
- A stage keeps its current count if that's at least its count for `headroom - tolerance`, and at
  most its count for `headroom + tolerance`. Otherwise it gets its count for `headroom`.
- A stage gets its plain count if it's held, is named in a shortfall, or would carry no more with
  spare workers. Any other that a short source feeds gets no more than the larger of its plain and
  current counts. For this, a source feeds itself and each stage that its items may reach, even
  through an unknown ratio, but not through a ratio or a share of 0.
- If the budget is too small for all that, each stage is also capped at its count for one common
  margin, the highest up to `headroom + tolerance` at which they all fit. Stages that tie for a last
  spare worker all go without it, so some budget may go unspent.

### What's printed and named
- If stages tie as the limit, one that a larger budget wouldn't help is named.
- If a shortfall's two numbers would print alike, both get the fewest extra decimal places that tell
  them apart, without trailing zeros. Each adds them to its usual places: 4 under 1, 2 under 100,
  and otherwise 1.
- The table has a last column for the spare workers when any stage has some.
- Advice is refused with `:held_out_of_bounds` if a held stage is outside its bounds, with
  `:too_far_out_of_bounds` if a measured one is more than its step outside them, and with
  `:budget_too_small` if the stages can't shrink to the budget. No rule is broken to avoid that.
