# Pipeline Parallelism Adviser

A Stet package that works out how many workers every stage of a branching pipeline needs, in one
pass. One slow stage makes its neighbors look slow too, so the adviser ignores time spent starved or
blocked. It derives each stage's true rate and output ratio, carries your desired source rate
through the graph, and learns diminishing returns from the changes that you make. It only computes:
you collect the reports, and start and stop the workers.

## Using it

Add it to your project with `stet add PATH_TO_THIS_FOLDER local/adviser`.

```stet
import local/adviser { Adviser, Link, Report, Stage }

fn main() {
  var pipeline = Adviser(
    [
      Stage { name: "read", workers: 2 },
      Stage { name: "parse", workers: 1, max_workers: 8 },
      Stage { name: "store", workers: 1 },
    ],
    [Link { from: "read", to: "parse" }, Link { from: "parse", to: "store" }],
  )

  // One report from each worker, of what it did since its last one.
  reader = Report { items_in: 3000, items_out: 3000, busy: 3s, blocked: 57s }
  pipeline.observe("read", [reader, reader])
  pipeline.observe("parse", [Report { items_in: 6000, items_out: 12_000, busy: 60s }])
  pipeline.observe("store", [Report { items_in: 12_000, items_out: 0, busy: 12s, starved: 48s }])

  advice = pipeline.advise([("read", 1000.0)], budget: 16)
  Console.print("{advice}")

  // Give each of advice.stages its `workers`, and then tell the adviser that you have.
  pipeline.apply(advice)
}
```
```
stage  condition   true rate  ratio  load  now  advised
read   blocked          1000      1  1000    2        1
parse  bottleneck        100      2  1000    1        8
store  bottleneck       1000      0  2000    1        2
read will get 800 of 1000 items/s: parse is at its maximum.
```

`store` is starved today, but would be the next bottleneck, so it grows in the same pass. Repeat
`observe`, `advise` and `apply` for each window of time. demo/main.stet goes on to a second window,
in which the adviser learns that a stage's workers get in each other's way.

| Call | What it does |
|-|-|
| `Adviser(stages, links, options)` | Describes the pipeline. It may branch and join, but has no cycles. `options` is an optional `Settings`. |
| `observe(stage, reports)` | Takes one window's reports from a stage. Skip a window in which its count changed. |
| `advise(rates, budget)` | Returns an `Advice`, for the items per second that each source should take in. It changes nothing. |
| `apply(advice)`, `resize(stage, workers)` | Record the counts that are really running. |
| `revise(stages, links)` | Changes the description, and keeps the measurements. Give each stage the `workers` that it runs now, since any other count is taken as a resize. |
| `forget(stage)` | Drops a stage's measurements, such as after its code changes. |

A call that's refused fails with a `Problem` (core/problem.stet), and changes nothing.

**Describing.** A `Stage` has at least one worker, and may have `min_workers`, `max_workers`, a
`max_step` (see below) and an `assumed_ratio` to use until its own is measured. A `Link` carries all
of a stage's output, unless you give it a `share` from 0 to 1. A source that makes its own items
reports each as one in and one out.

A stage that feeds another, by a link with a share above 0, has no measured ratio until it has sent
an item since it was added or forgotten. Until then its `assumed_ratio` stands, so give it one of 0
if it may drop everything. Without one, the stages after it may grow but don't shrink.

**Reading the advice** (core/advice.stet). Each of `advice.stages` has the advised `workers`, and a
`condition`: a `:bottleneck` is too slow for the desired rate at its current count, and the others
are merely `:starved`, `:blocked` or `:busy`, or else `:unmeasured`. `advice.outlook` is one of:
- `:met`.
- `:short(shortfalls)`. Each gives a source, the rate that it can get, the limiting stage, and the
  cause: `:max_workers`, `:max_step`, `:budget`, `:diminishing_returns` or `:unmeasured`. If a stage
  has never been measured or has no known ratio, any source that feeds it may get less, listed or
  not.
- `:unknown(stages)`. No limit was found, but items may reach these stages, which have never been
  measured or have no known ratio. A stage that hangs before it's ever measured is listed here,
  since it has no earlier result to fall short of.

| Setting | Default | Meaning |
|-|-|-|
| `min_items`, `min_busy` | 30, 10ms | The work that makes one *stretch*, which is the least that a stage is measured by. Windows add up. |
| `min_gain` | 0.05 | A worker that would add less than this fraction of an average one isn't worth trying, or keeping for a load that's out of reach. |
| `memory` | 100 | How many measurements later an earlier count's result is forgotten, though a stage's base can come back (see below). Once a stage is measured, each window with any work in it counts as one. |
| `warm_up` | 0 | After a stage is added, forgotten or given another count, this many of its windows count only toward its output ratio and whether it has sent anything. A window of nothing but waiting doesn't use one up. |
| `smoothing` | 1 | A stage's true rate is its items in over its busy time, in this many of its latest stretches at its current count, plus any windows since. Until it has that many, it's unmeasured and held. |
| `headroom` | 0 | Asks for spare workers, by sizing each stage for this fraction more than its load. |
| `tolerance` | 0 | A stage keeps a count that's right for any margin within this much of `headroom`. It's from 0 to `headroom`. |

The adviser assumes that a stage's items are spread evenly over its workers. What it learns is
kept only in memory.

## Running unattended

The defaults size for exactly the rate that you ask, from the latest window, so noise resizes stages
often. To apply every advice without looking, start with:

```stet
Settings { warm_up: 1, smoothing: 3, headroom: 0.2, tolerance: 0.15 }
```

On a simulated pipeline with 10% noise, whose stages are slow for a window after each resize, that
resized in 4 of 8,000 windows and never missed the rate. The defaults resized in over 90% of them,
and missed it in 5%. Keep `headroom - tolerance` above the noise that's left after smoothing, and
make `warm_up` as many windows as a stage takes to settle.

The price, besides the spare workers:
- **A real slowdown is seen later.** It takes `smoothing` stretches to show in full, and doesn't
  show at all during a warm-up.
- **A resized stage is held longer, with its spare workers.** That's for `warm_up` windows and then
  `smoothing` stretches. Until then it can't grow or shrink, no other stage can have those workers,
  and a budget that's cut may get no advice.

**How spare workers are given.** A stage's *plain count* is what it would get with no headroom. Its
*count for a margin* m is what it would get, with an unlimited budget, for 1 + m times the load that
will really reach it, with each short source at its achievable rate. That's never less than its
plain count, and its maximum and diminishing returns still apply.
- A stage keeps its current count if that lies from its count for `headroom - tolerance` to its
  count for `headroom + tolerance`. Otherwise it gets its count for `headroom`.
- A stage that's held, or named in a shortfall, gets its plain count. Any other stage that a short
  source feeds gets no more than the larger of its plain and current counts.
- If the budget is too small for all that, each stage is also capped at its count for one common
  margin, the highest at which they all fit. That margin is at most `headroom + tolerance`. Some
  budget may go unspent.
- A stage that would carry no more than at its plain count gets its plain count.

Missing headroom is no shortfall. Each stage's `spare` is its advised count less its plain count,
and the table has a last column for it when any stage has some.

## While a stage is held

A resized stage keeps its count until it has been measured there. If it limits a source meanwhile,
that source's other stages **grow early**, and don't wait. They're sized for what it's expected to
carry once its hold ends, within its maximum, its step and the budget. So a new rate doesn't have to
wait for them to be held in their turn. Those workers are part of a stage's plain count, and aren't
`spare`. They never lower a source's rate in that advice, and the shortfall is still for what you
get now.

## Limiting how far a stage moves

If a big jump hurts a stage, give it a `max_step`: the most workers that it may gain or lose in one
advice, spare ones included. It's at least 1, and by default there's no limit. `revise` can change
it, and you can still record a resize of any size yourself.

```stet
Stage { name: "store", workers: 10, max_step: 4 }
```

Within that distance of its current count, the stage's count is chosen as usual, and so are its
plain count and its counts for a margin. So workers that it can't shed yet aren't `spare`. The other
stages are sized for the rate that results. A shortfall's cause is `:max_step` if the limiting stage
is advised to grow by its whole step, and that leaves it under its maximum, unless it has hung.

The price:
- **A large change takes several advices, with the stage held after each.** From 10 workers to 20,
  that stage goes to 14, then 18, then 20. It's held after each for `warm_up` windows and then
  `smoothing` stretches, and you're short of the rate until the last. On the way down, no other
  stage can have the workers that it has yet to shed.
- **A deep cut may get no advice.** `advise` fails with `:budget_too_small` if the stages can't
  shrink to the budget in one step, and with `:too_far_out_of_bounds` if a measured stage is more
  than its step outside its bounds. Make such a change a step at a time, or resize the stage
  yourself.

## Noise, saturation and slowdowns

The adviser learns by comparing each count with the last, so noise can make every step look like a
gain. It therefore also remembers a stage's *base*: the lowest count that it has run at since what
it carries last doubled or halved. Once the stage has three times those workers, and each is under
half as fast, it's judged by what it really did there, however long ago, and gives back those that
added too little. If that leaves it a fifth under what it carried there, they were needed, and it
grows again.

After a slowdown, a higher count can seem to carry less than a lower one did. The stage then goes
back, and if it's slower there too, its older results are scaled to match, and it grows.

Reports can't always tell these three apart, so that has limits:
- **A saturated stage isn't kept at its best count.** It can creep to about three times its base
  before it's sent back, and if the budget runs out first, the budget is blamed. Noise of 10% can
  pass for a gain that's worth about five times, or more if it keeps time with the holds. It's also
  still tried with as many workers as its load would need, for one hold, each time that `memory`
  runs out. Set its `max_workers` if that would hurt.
- **A swing of a factor of two moves the base,** to whatever count the stage has then. So can a cut
  on a very bad window. Noise of over about 20% after smoothing, or frequent outages, can therefore
  still let it grow. Raise `smoothing`, or set its `max_workers`.
- **A slowdown can cost one cut,** back to where the stage was, and the hold after it. One that
  starts while the stage is held can cost more, or pass for diminishing returns until `memory` runs
  out. If you know of a slowdown, `forget` the stage.
- **A gradual slowdown that triples a stage's count looks like saturation.** The stage is then cut
  to find out, and is too slow until it has grown back. With no step, that's a hold or two, with as
  little as a third of its workers. With one, it's cut a step at a time until it has lost a fifth.
  Either may first stop for diminishing returns, until `memory` runs out. To avoid that, `forget`
  the stage before its count has tripled.

## Limits, and what to do about them

- **A burst after a silence is taken as a batch,** and spread over the silence. If the stage has
  really begun to send more, the stages after it can be advised too few workers, with the rate
  promised, until it has sent `min_items` and then that many again. If `min_items` take n windows to
  go through it, that's up to 2n - 1 windows: with the default of 30, it's 1 at 30 items a window or
  more, 11 at 5, and 59 at 1. A later stage that's held by then has to wait out its hold too. If you
  know of such a change, `forget` the stage before you report that window. Otherwise, keep a reserve
  with the later stages' `min_workers`.
- **A stage's rate doesn't allow for batches.** One that reports its items in less often than once a
  window looks up to twice as slow between batches, and its advice swings. Use windows that are
  longer than a batch, or add up that stage's reports and `observe` them when a batch ends.
- **A short hang looks like a batch.** A measured stage has *hung* once it's been busy for over
  twice as long as its latest stretch took, without ending another. From then until it ends one, it
  only grows if its minimum requires it, and any shortfall that it causes is for
  `:diminishing_returns`, or `:max_workers` at its maximum. Before then it just looks up to three
  times as slow, so it may be advised more workers, with the rate promised. A stage whose batches
  get over twice as long is taken to have hung too. So is one that polls an empty queue and calls
  that `busy`, and the time is charged to its next items. Report idle polling as `starved`.
- **No lower count is tried for a load that's out of reach.** A stage that starts with 200 workers
  on a resource that 4 would saturate keeps all 200. Run it with fewer for a window, and tell the
  adviser with `resize` and `observe`. To keep it there once `memory` has run out, set its
  `max_workers`.
- **A very small step teaches little.** If one step adds less than the noise, it can seem to add
  nothing, and the stage then stops for diminishing returns until `memory` runs out or you `forget`
  it. With 10% noise and the settings for running unattended, a simulated stage that needed 100
  workers was stopped in over half the windows with a step of 1 or 2, and hardly ever with 8. A
  saturated stage also goes on growing until it has tripled, unless it can grow by a quarter within
  `memory` measurements. So make the step about a tenth of the stage's count, or more.

## What's proved, and what's tested

Proved, after any calls, of any advice that's returned (the claims are in adviser.stet):
- Each stage's count is a whole number within the bounds that you last gave it, and the counts add
  up to no more than the budget.
- No stage's count, spare workers included, is further from its current one than the `max_step`
  that you last gave it.
- A stage that has hung, as the limits above define it, gets no more workers than it has, spare ones
  included, or else just its minimum.
- A stage keeps its count, and is called `:unmeasured`, until it has had `warm_up` windows and then
  `smoothing` stretches since it was added, forgotten or given another count. It isn't called that
  afterward.
- A stage that feeds another, and has sent nothing since it was added or forgotten, has just the
  `assumed_ratio` that you last gave it, or else no ratio.
- If any stage's `capacity` is more than a billionth under its `load`, the outlook is `:short`.
- The outlook is never `:met` while items may reach a stage that has never been measured or has no
  `output_ratio`. An `:unknown` outlook names just those stages.
- Each shortfall names a stage that its source feeds, and whose `capacity` doesn't cover its `load`.
  The cause is `:max_workers` just if the stage is advised its maximum. Otherwise it's `:unmeasured`
  just if the stage is held, and `:diminishing_returns` if it has hung. For any other stage, it's
  `:max_step` just if it's advised to grow by its whole step.

Proved, of the calls:
- Time starved or blocked changes nothing in any advice but the stages' `condition` (proved.stet).
  A window of nothing but waiting doesn't even age what was learned.
- In any one advice, headroom only adds `spare` workers, and only where they raise a stage's
  `capacity` (proved.stet). From the same counts and reports, an adviser without headroom has the
  same refusals, outlook, loads and conditions. Once you apply the advice, though, spare workers can
  cost rate: no other stage can have them while theirs is held, or until its step lets them go.
- A window in which a stage is warming up leaves all that's known of its speed as it was. How long
  its workers were busy in it, if they were at all, changes nothing in any later advice but the
  stages' `condition` (proved.stet).
- A refused call changes nothing, and the settings never change.
- `observe`, `resize`, `apply` and `forget` accept all that's valid. `advise` never refuses over
  bounds or budget if the current counts keep to them, and only calls a stage too far out of bounds
  if it's more than its step outside them.
- Every call ends, and none panics. That includes printing what `advise` returns, but not running
  out of memory. There are two exceptions: `observe`, once one stage has had 2^64 reports, and
  `total_workers`, if you edit the counts to add up to more than an Int holds. `stet add`
  mentions those two, and four loops that it doesn't try to prove but `stet prove` does.

The proofs take each `load` and `capacity` as the adviser works it out, so a `:met` is a forecast.
Nor do they say where a run of advices leads. These are only tested:
- That following the advice reaches your rate, and gives back workers that added nothing.
- The true rates, the measured output ratios, the loads and the learned capacities, and that a stage
  that has stalled is noticed.
- That the stages after an unknown ratio don't shrink.
- That the plain counts give the best rate that the steps allow, with no worker that could be shed
  but those that are needed once a hold ends.
- How many spare workers a stage gets, and that the advice is steadier with these settings.
- That a shortfall names the slowest of the stages that are too slow, that every source which falls
  short has one, its `desired` and `achievable` rates, and whether its cause is `:budget` or
  `:diminishing_returns` if the stage hasn't hung.
- That a shortfall's two numbers never print alike.
- Whether a measured stage is called a bottleneck, starved, blocked or busy.
- That there's still advice when stages have to be resized to fit a new budget or new bounds.
- That a valid description and valid rates are accepted, and that bad ones are refused.

Besides examples, the tests:
- Try every staffing of four-stage pipelines, with held stages, stages that have yet to send,
  unknown ratios, steps and curves of any shape.
- Look for waste in pipelines of up to ten stages, with many sources that tie.
- Check, with one source and curves that dip and recover, that the cause is `:budget` just if a
  larger budget would give it more.
- Compare the spare workers and the smoothed rates with slow models, for any curves, steps and
  budget.
- Run generated histories of all the calls, with numbers of any size, and with and without the
  settings for running unattended.
- Follow the advice on a simulated pipeline with contention, a saturated resource, a changing
  workload, noise and slow starts.
- Follow it for saturated stages with up to 10% noise, random or in turns, and any rate and step.
- Follow it through slowdowns to as little as a fifth of the speed, at any time and with any step.
- Follow it for chains whose rate changes while stages are held, and which report at any intervals.
- Run stages that send in batches of any size, and that stall after any change of count.
- Time 100,000 stages, and 1,000 sources, which each took about 2 seconds when short of budget. The
  time grows with the stages times the sources that fall short: 10,000 such sources, timed by hand,
  took half a minute. Sharing a tight budget's spare workers among 100,000 stages took a second.
  While a held stage is a limit, the stages are sized twice, so an advice can take twice as long.
