# Pipeline Parallelism Adviser

This Stet package tells you how many workers each stage of a data pipeline needs. One slow stage
makes its neighbors look slow too, so the adviser ignores the time that workers spend starved of
input or blocked on output. It works out each stage's true rate and output ratio, carries the rate
that you want through the pipeline, and sizes all the stages at once. It also learns from your
changes when more workers stop helping. It only computes: you collect the workers' reports, and you
start and stop the workers.

## Getting advice

In your project, run `stet add PATH_TO_THIS_FOLDER local/adviser`. Save this as src/main.stet, and
run it with `stet run`.

```stet
import local/adviser { Adviser, Link, Report, Stage }

fn main() {
  var pipeline = Adviser(
    [
      Stage { name: "read", workers: 2 },
      Stage { name: "parse", workers: 1, max_workers: 8 },
      Stage { name: "store", workers: 1 },
    ],
    [Link { from: "read", to: "parse" }, Link { from: "parse", to: "store" }],
  )

  // One report from each worker, of what it did since its last one.
  reader = Report { items_in: 3000, items_out: 3000, busy: 3s, blocked: 57s }
  pipeline.observe("read", [reader, reader])
  pipeline.observe("parse", [Report { items_in: 6000, items_out: 12_000, busy: 60s }])
  pipeline.observe("store", [Report { items_in: 12_000, items_out: 0, busy: 12s, starved: 48s }])

  advice = pipeline.advise([("read", 1000.0)], budget: 16)
  Console.print("{advice}")

  // Give each of advice.stages its `workers`, and then tell the adviser that you have.
  pipeline.apply(advice)
}
```
```
stage  condition   true rate  ratio  load  now  advised
read   blocked          1000      1  1000    2        1
parse  bottleneck        100      2  1000    1        8
store  bottleneck       1000      0  2000    1        2
read will get 800 of 1000 items/s: parse is at its maximum.
```

`store` is starved today, but it would be the next bottleneck, so it grows in the same pass. A real
program repeats `observe`, `advise` and `apply`. demo/main.stet goes on to a second round.

## Words that this page uses

- A **window** is the time that one round of reports covers, such as a minute.
- A **stretch** is the least work that a stage is measured by. Its windows add up until they have
  `min_items` items in and `min_busy` of busy time, and then the next stretch begins.
- A stage is **held** after it's added, forgotten or given another count. It keeps that count until
  it has had `warm_up` windows and then `smoothing` stretches, and after that it's **measured**.
- A measured stage has **hung** if it has been busy for over twice as long as its latest stretch
  took, without ending another. A held stage that's busy but finishes next to nothing has
  **stalled**.
- A stage is **saturated** if more workers add nothing, as when they share a busy database. To
  notice that despite noise, the adviser remembers each stage's **base**, which is the lowest count
  that it has run at since what it carries last doubled or halved.

## The calls

| Call | What it does |
|-|-|
| `Adviser(stages, links, options)` | Describes the pipeline, which may branch and join but has no cycles. `options` is an optional `Settings`. |
| `observe(stage, reports)` | Takes one window's reports from a stage. Skip a window in which its count changed. |
| `advise(rates, budget)` | Returns an `Advice` for the items per second that each source should take in. It changes nothing. |
| `apply(advice)`, `resize(stage, workers)` | Record the counts that are really running. |
| `revise(stages, links)` | Changes the description, and keeps the measurements. A stage with different `workers` is taken as resized. |
| `forget(stage)` | Drops a stage's measurements, such as after its code changes. |

A refused call fails with a `Problem` (core/problem.stet), and changes nothing.

A `Stage` has at least one worker, and may have `min_workers` and `max_workers`. Its step,
`max_step`, is the most workers that it may gain or lose in one advice, and is at least 1. Its
`assumed_ratio` stands in for its items out per item in, until that's measured. A stage that feeds
another has no measured ratio until it has sent an item, so assume 0 if it may drop everything.

A `Link` carries all of a stage's output, unless you give it a `share` from 0 to 1. A stage that no
link leads to is a source. If a source makes its own items, report each as one in and one out.

Each of `advice.stages` (core/advice.stet) has the advised `workers` and a `condition`. A
`:bottleneck` is too slow for your rate at its current count, and a held stage is `:unmeasured`. The
others are merely `:starved`, `:blocked` or `:busy`. `advice.outlook` is one of these:
- `:met` means that the advised counts are expected to carry your rates.
- `:short(shortfalls)` gives each source that falls short, the rate that it can get, the limiting
  stage and the cause. That's `:max_workers`, `:max_step`, `:budget`, `:diminishing_returns` or
  `:unmeasured`.
- `:unknown(stages)` means that no limit was found, but items may reach these stages, which have
  never been measured or have no known ratio.

## Settings

| Setting | Default | Meaning |
|-|-|-|
| `min_items`, `min_busy` | 30, 10ms | This much work makes a stretch. |
| `min_gain` | 0.05 | A worker that would add less than this fraction of an average one isn't worth trying. |
| `memory` | 100 | What a stage did at an earlier count is forgotten after this many more windows of work while it's measured. |
| `warm_up` | 0 | This many windows at the start of a hold say nothing of a stage's speed. |
| `smoothing` | 1 | A stage's true rate is taken over this many stretches, plus any windows since. |
| `headroom` | 0 | Each stage gets `spare` workers for this fraction more than its load, if the budget allows. |
| `tolerance` | 0 | A stage keeps a count that's right for any margin within this much of `headroom`. It's from 0 to `headroom`. |

The defaults size for exactly your rate from the latest window, so noise resizes stages often. To
apply every advice without looking, start with these *unattended settings*:

```stet
Settings { warm_up: 1, smoothing: 3, headroom: 0.2, tolerance: 0.15 }
```

On a simulated pipeline with 10% noise and slow starts, they resized in 4 of 8,000 windows and never
missed the rate. The defaults resized in over 90% of them, and missed it in 5%. Keep
`headroom - tolerance` above the noise that's left after smoothing, and make `warm_up` as many
windows as a stage takes to settle. NOTES.md has the finer rules.

## Limits, by what you see going wrong

### The rate is promised, but you don't get it
- **Workers that stop reporting still count as working.** Watch for that yourself, and `resize` the
  stage to those that are left.
- **A slowdown is seen late.** It takes `smoothing` stretches to show in full, and doesn't show
  during a warm-up. Lower those settings if you need to know sooner.
- **A burst after a silence is taken as a batch,** and spread over the silence. The stages after it
  can then be too small for up to 2n - 1 windows, where sending `min_items` takes n, and then for
  any hold. `forget` the stage before you report the burst, or raise the later stages'
  `min_workers`.
- **A stage that stops finishing items looks up to three times as slow until it has hung,** so it
  may be advised more workers. Its `max_workers` or `max_step` limits that.
- **Items are assumed to be spread evenly over a stage's workers.** If they aren't, add `headroom`.

### A stage stops growing, or is cut, when it needs more workers
A stage that's wrongly blamed for `:diminishing_returns` can stay too small until `memory` runs out.
To end that sooner, `forget` it.
- **An outage just after a resize is learned as diminishing returns,** and the stage is cut back.
  `forget` it when the outage ends.
- **A slowdown can cost one cut,** back to where the stage was, and the hold after it. One that
  starts during a hold can cost more, or pass for diminishing returns. `forget` a stage that you
  know has slowed.
- **A gradual slowdown that triples a stage's count looks like saturation.** The stage may stop
  growing, and is cut to find out. With no step, it has as little as a third of its workers for a
  hold or two. With one, it's cut until it carries a fifth less. `forget` it before it has tripled.
- **A step that adds less than the noise can seem to add nothing.** With 10% noise, a stage that
  needed 100 workers was stopped in over half the windows with a step of 1 or 2, and hardly ever
  with 8. Make `max_step` a tenth of the count, or more.
- **A stage that hasn't really hung can be taken to have,** and a hung stage doesn't grow. That
  happens if its batches get over twice as long, or if it reports idle polling as `busy`, which is
  then charged to its next items. Use longer windows, and report polling as `starved`.
- **Asking for a little more can get less.** Once your rate is out of a stage's reach, it gives back
  the workers that add under `min_gain`. Ask for a rate that it can reach, or lower `min_gain`.

### A stage has workers that add nothing
- **No lower count is tried for a load that's out of reach.** A stage that starts with 200 workers
  where 4 would do keeps them all. The adviser itself can also jump past a stage's best count, and
  stay there. Run the stage with fewer for a window, and report that. To keep it there, set its
  `max_workers`.
- **A saturated stage isn't kept at its best count.** With 10% noise it can creep to three to five
  times its base, or more if the noise keeps time with the holds. If the budget runs out first, the
  budget is blamed. Each time that `memory` runs out, it's also tried for one hold with all that its
  load would need. Set its `max_workers` if that would hurt.
- **Heavy noise can grow a saturated stage for good.** A swing of a factor of two moves its base,
  and so can a cut on a very bad window. If it has frequent outages, or noise of over about 20%
  after smoothing, raise `smoothing` or set its `max_workers`.
- **Small steps hide saturation.** A stage that can't grow by a quarter before `memory` runs out
  goes on until it has tripled. Raise its `max_step`, or `memory`.

### The counts keep changing
- **One odd window causes a run of resizes,** and the stage can be too slow meanwhile, with the rate
  promised. In one test that was 13 resizes with the defaults, so use the unattended settings, which
  made 4.
- **A stage that reports its items in batches looks up to twice as slow between them.** Use windows
  that are longer than a batch, or add up its reports and `observe` them when a batch ends.
- **Output in batches that don't line up with the windows swings the next stage,** which is then
  too small at times. `smoothing` doesn't apply to ratios, so set that stage's `min_workers`.

### A source is short for longer, or by more, than you expect
- **A large change takes several advices if a stage has a `max_step`,** with a hold after each. Use
  a larger step, or `resize` the stage yourself.
- **Spare workers can cost another source its rate later.** No other stage can have a stage's
  workers while it's held, or until its step lets them go. Leave some budget over, or lower
  `headroom`.
- **With several sources, a larger budget may not help one that's told `:budget`.** It can even give
  it less, as another source takes its share of a common stage. Call `advise` with the larger budget
  before you pay for it.
- **A source may get less than its shortfall says, or be short without one,** if it feeds a stage
  that has never been measured or has no known ratio. Report that stage's windows, and give it an
  `assumed_ratio`.

### There's no advice, or it's slow
- **A deep cut is refused.** `advise` fails if a hold or a `max_step` keeps the stages from fitting
  the budget or their bounds. Wait for the hold to end, make the cut a step at a time, or `resize`
  the stage yourself. A held stage that gets no items has to be resized by hand.
- **Many short sources are slow,** since the time grows with the stages times the sources that fall
  short. 100,000 stages or 1,000 sources take about 2 seconds. 10,000 sources took half a minute
  when short of budget, and two minutes when short of a step. A held limiting stage can double the
  time. Give unconnected pipelines their own advisers and budgets.
- **What's learned is only kept in memory.** After a restart, every stage is held until you've
  reported enough windows again.

## What's proved, and what's only tested

`stet prove` checks the proofs, and `stet test --scripts` runs the tests.

These are proved of any advice, after any calls (adviser.stet):
- Each stage's count is within its bounds and its `max_step`, and the counts fit the budget.
- A stage is called `:unmeasured` just while it's held, and it then keeps its count.
- A hung stage gets no more workers than it has, or else just its minimum.
- A stage that feeds another and has yet to send anything has just its `assumed_ratio`, if any.
- If any stage's `capacity` is more than a billionth under its `load`, the outlook is `:short`.
- The outlook is never `:met` while items may reach a stage that has never been measured or has no
  known ratio. An `:unknown` outlook names just those stages.
- Each shortfall names a stage that its source feeds, and that's too slow for its `load`. The cause
  is the first of these that applies: `:max_workers` if the stage is advised its maximum,
  `:unmeasured` if it's held, `:diminishing_returns` if it has hung, and `:max_step` if it's advised
  to grow by its whole step. Otherwise it's `:budget` or `:diminishing_returns`.

These are proved of the calls (adviser.stet and proved.stet):
- Time starved or blocked changes nothing in any advice but the stages' `condition`. A window of
  nothing but waiting doesn't even age what was learned.
- A window in a stage's warm-up leaves all that's known of its speed as it was. How long it was busy
  then, if it was at all, changes nothing in any later advice but the stages' `condition`.
- In any one advice, headroom only adds `spare` workers, and only where they raise a stage's
  `capacity`. It changes no refusal, outlook, load or condition.
- A refused call changes nothing, and the settings never change.
- `observe`, `resize`, `apply` and `forget` accept all that's valid. `advise` never refuses over
  bounds or budget if the current counts keep to them, and only calls a stage too far out of bounds
  if it's more than its step outside them.
- Every call ends, including printing an advice, and none panics unless memory runs out. The two
  exceptions are `observe`, after 2^64 reports for one stage, and `total_workers`, if you edit the
  counts to add up to more than an Int holds. `stet add` mentions those, and four loops that it
  leaves to `stet prove`.

The proofs take each `load` and `capacity` as the adviser works it out, so `:met` is a forecast.
They don't say where a run of advices leads. These are only tested:
- The true rates, ratios, loads, capacities and conditions are right, and a stall is noticed.
- Following the advice reaches your rate, and gives back workers that added nothing.
- The counts give the best rate that they can, with no needless worker, and the stages after an
  unknown ratio don't shrink.
- Each stage gets the right number of spare workers, and the unattended settings steady the advice.
- Every short source has a shortfall, which names the slowest stage, has the right rates, never
  prints them alike, and chooses rightly between `:budget` and `:diminishing_returns`.
- Valid descriptions and rates are accepted, bad ones are refused, and there's still advice when
  stages have to be resized to fit a new budget or new bounds.

Besides examples, the tests try every staffing of small pipelines, compare the advice with slow
models, and run generated histories of all the calls. They also follow the advice on simulated
pipelines with noise, saturation, slowdowns and batches, and time very large ones.
