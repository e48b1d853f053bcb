# Notes

## Open questions
- **What if the rules conflict?** A stage without enough measurements has to keep its count, but
  that count may be outside its bounds or leave too little of the budget. The adviser then refuses
  to advise, and says why. It doesn't pick a rule to break. So a budget that's cut just after
  `apply` may get no advice until the next window, and a held stage that gets no items may block it
  until it's resized by hand.
- **How big should a stage be when one that feeds it has no known output ratio?** Its load is then
  only partly known. It may grow for the known part, but doesn't shrink (except to its maximum),
  even if that makes the budget too small. A stage's `assumed_ratio` avoids this.
- **Is the "source rate" what a source takes in or gives out?** It's what it takes in, as for any
  other stage. A source that makes its own items reports each as one in and one out.
- **Which source gets a last worker, when several tie for it?** The spec doesn't say. Of two equal
  sources it's the second, so their order can't be used as a priority.
- **Does a stage that has sent nothing yet drop everything?** After `min_items` in and none out, its
  ratio is 0, even if it has an `assumed_ratio`. So until its first batch or rare item, the stages
  after it shrink to their minimums and the outlook may be `:met`. Keeping the assumed ratio until
  `min_items` have come out would avoid that, but would overstaff after a stage that does drop all.
- **Is a burst after a long silence a batch or a change?** It's taken as a batch, and spread over
  the silence. If it was a change, the stages after it are too small for one more window.
- **Should a stage's rate allow for batches too?** It doesn't, so that a hang is seen at once. A
  stage that reports its items in less often than once a window looks up to twice as slow between
  batches, and its advice swings. Windows that are longer than a batch avoid this.
- **Should it ever try fewer workers than a stage has been measured with, when the load is out of
  reach?** It only does so where a lower count's result shows them to add too little. A stage that
  starts with 200 workers on a resource that 4 would saturate keeps all 200.

## Rules that must always hold
1. Time that my workers spend starved or blocked never counts as processing cost.
2. Every stage gets a whole number of workers within its bounds.
3. All the stages together never get more workers than my budget.
4. A stage without enough measurements keeps the count that it has.
5. If I won't get the rate that I asked for, I'm told, and told which stage limits it.
6. I'm not told to run a worker that the pipeline has no use for.
7. A refused call changes nothing, and no call crashes or hangs my program.

## Other rules that a user would notice
- When the rate can't be met, the other stages are sized for the rate that can, and some of the
  budget may go unspent.
- Sources that share a limit get the same fraction of their desired rates. A source that doesn't
  feed the limiting stage isn't held back by it. Workers that are too few to help them all go to
  any source that can use them, which needn't be the first, and no other source gets less for it.
- If stages tie as the limit, one that a larger budget wouldn't help is named.
- A stage's rate comes from its latest stretch of enough work, plus any windows since. It isn't
  smoothed over a longer time, so longer windows give steadier advice.
- An output ratio survives a resize, and is taken over enough windows to include `min_items` items
  out, once there have been that many. It doesn't fall between two batches, until more items have
  come in than went into the last.
- A stage that was just resized is held, but its earlier results still predict what it can carry.
  If its busy time shows that it's slower than that, even allowing for `min_items` and for each
  worker's share of its last measurement, it's expected to carry that much less.
- Between measured counts, the cost per item changes in a straight line. Past the highest count, it
  follows the trend from a count that's at least a fifth lower, and never falls. Below the lowest,
  it stays the same.
- If the cost changes while the count doesn't, the items have changed, and all the earlier results
  are scaled to match. One that would be scaled by more than a factor of two is forgotten.
- A stage whose load is out of reach stops where a worker adds less than `min_gain`, even if it has
  run with more. But up to its highest measured count, it gets any workers that do cover its load.
- A stage that's limited by diminishing returns is tried with more workers again, once `memory`
  measurements have passed.
- A capacity within a billionth of a load covers it.
- A window may have fewer reports than the stage has workers, but not more.
