# Notes

## Rules that must always hold
1. Time that my workers spend starved or blocked never counts as processing cost.
2. Every stage gets a whole number of workers within its bounds.
3. All the stages together never get more workers than my budget.
4. A stage without enough measurements keeps the count that it has.
5. If I won't get the rate that I asked for, I'm told, and told which stage limits it.
6. I'm not told to run a worker that the pipeline has no use for. The spare workers that I ask for
   with `headroom` and `tolerance` don't count as useless, and nor do those that a stage's
   `max_step` keeps it from shedding yet, or that it will need once a limiting stage's hold ends.
7. A refused call changes nothing, and no call crashes or hangs my program.
8. A stage that feeds another and has yet to send anything is never taken to drop everything, unless
   I said so.
9. A shortfall never prints the same number for what I get and what I asked for.
10. With one source, I'm never told that the budget is the limit when the adviser's forecast says
    that no budget would help. The real stage may be saturated before the forecast shows it.
11. Headroom never costs me rate. With the same measurements, the outlook is the same as without it,
    and no stage gets fewer workers or can carry less.
12. A stage's speed while warming up never counts toward its true rate, or what's learned of its
    capacity.
13. No advice moves a stage by more than its `max_step`, spare workers included.
14. A stage's step is blamed for a shortfall only if it's advised to grow by that whole step.
15. A stage that has been busy for over twice as long as its latest stretch took, without ending
    another, is never advised to grow, even by spare workers, unless its minimum requires it.

## Other rules that a user would notice
- If the rules conflict, the adviser refuses to advise, and says why. It doesn't pick one to break.
  That happens when a stage has to keep a count that's outside its bounds or leaves too little of
  the budget. So a budget that's cut just after `apply` may get no advice until the next window, and
  a held stage that gets no items may block it until it's resized by hand. It also happens when a
  stage's `max_step` keeps it from getting within its bounds, or from leaving enough of the budget.
- A stage's `max_step` narrows its bounds for one advice. So a load that no count within the step
  covers is out of reach, and "all the workers that a stage could still get" are those within it. A
  step that seems to add nothing isn't taken, even on the way to a count that would add more.
- A stage that's fed through an unknown output ratio may grow for the known part of its load, but
  doesn't shrink (except to its maximum), even if that makes the budget too small.
- A source's rate is what it takes in, as for any other stage.
- When the rate can't be met, the other stages' plain counts are for the rate that can, and some of
  the budget may go unspent. But while a held stage limits a source, they're for the rate that the
  held stages are expected to allow in their next advice. That growth only uses workers that no
  source can use now, and a stage that's named in a shortfall has none of it.
- Sources that share a limit get the same fraction of their desired rates. A source that doesn't
  feed the limiting stage isn't held back by it. Workers that are too few to help them all go to
  any source that can use them, which needn't be the first, and no other source gets less for it.
- Any of the sources that tie for a last worker may get it, but the same calls always give the same
  advice. Their order is no priority.
- If stages tie as the limit, one that a larger budget wouldn't help is named.
- A stage's rate comes from its latest `smoothing` stretches of enough work at its current count,
  plus any windows since. A stretch ends with the window that brings it to `min_items` and
  `min_busy`.
- A window in which a stage is warming up doesn't age what was learned, or show that it has hung.
- Whether a stage feeds another goes by its links as they are now. Resizing or revising it doesn't
  make it wait for a first item again. One that feeds no other is measured at 0 if it sends nothing.
- An output ratio survives a resize, and is taken over enough windows to include `min_items` items
  out, once there have been that many. It doesn't fall between two batches, until more items have
  come in than went into the last.
- A burst after a silence is a batch, and is spread over the silence.
- A stage's rate doesn't allow for batches, so that a hang is seen at once.
- A hung stage may still shrink. Under its maximum, the cause of its shortfall is diminishing
  returns even if the budget is short too, or its minimum makes it grow by a whole step.
- A stage that was just resized is held, but its earlier results still predict what it can carry.
  If its busy time shows that it's slower than that, even allowing for `min_items` and for each
  worker's share of the last stretch that it was measured by, it's expected to carry that much less.
- Between measured counts, the cost per item changes in a straight line. Past the highest count, it
  follows the trend from a count that's at least a fifth lower, and never falls. Below the lowest,
  it stays the same.
- If the cost changes while the count doesn't, the items have changed, and all the earlier results
  are scaled to match. One that would be scaled by more than a factor of two is forgotten.
- So they are if a stage goes back to a count and is slower than its result there said, apart from
  the result at the count that it has just left. Being faster there scales nothing.
- A stage's base is its first measured count. It moves to the current count whenever the stage is
  measured at or under it, carries over twice what it last did there, or carries under half the most
  that it has since the last such swing.
- A stage is suspected of being saturated once it has three times its base's workers, at over twice
  the cost per item, and its result there has been scaled or forgotten. Until the base moves, that
  result stands unscaled, and the cost past the highest count rises at least as fast as it has from
  there. An earlier result whose last worker adds less than `min_gain`, on a line from the base's,
  is forgotten, unless its count is at least a quarter over the current one.
- A suspect stage's base also moves if a cut leaves it with under four fifths of that result.
- A stage whose load is out of reach stops where a worker adds less than `min_gain`, even if it has
  run with more. But up to its highest measured count, it gets any workers that do cover its load.
- No lower count is tried for a load that's out of reach. Such a stage only gives workers back
  where a lower count's result shows them to add too little.
- A stage that's limited by diminishing returns is tried with more workers again, once `memory`
  measurements have passed. For a suspect one, they count from when its base's result was taken,
  or else from when it was last tried.
- If a shortfall's two numbers would print alike, both get the fewest extra decimal places that tell
  them apart, without trailing zeros. Each adds them to its usual places: 4 under 1, 2 under 100,
  and otherwise 1.
- A capacity within a billionth of a load covers it. Likewise, if all the workers that a stage could
  still get would add less than a billionth, the cause is diminishing returns and not the budget.
- A window may have fewer reports than the stage has workers, but not more.
- For headroom, a short source feeds itself and each stage that its items may reach, even through an
  unknown ratio, but not through a ratio or a share of 0.
- Spare workers that would add less than a billionth to what a stage carries aren't advised, and
  take none of the budget from the other stages.
- Stages that tie for a last spare worker all go without it.
- If a stage's count for `headroom - tolerance` is over its count for `headroom + tolerance`, as it
  can be once that load is out of reach, no count lies between them.
