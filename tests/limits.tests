// Checks many of the limits that README.md gives, and what it says to do about them.
//
// Others are beside their rules, in saturation.tests, slowdowns.tests, smoothing.tests and
// steps.tests, and test/large.stet has those of speed. A few have no test, such as the one about
// noise of over 20%.
import adviser { Adviser, Link, Report, Settings, Stage, StageAdvice }
import ./helpers {
  Lone, Trial, advice_over, at_100, counts, counts_over, is_short, lone_stage, minute_at, minute_of,
  unattended,
}

fn row(lone: Lone, rate: F64) -> StageAdvice { lone.ask(rate, budget: 1000).stages[0] }

test "a large burst after a silence is a batch for one window, unless the stage is forgotten" {
  var lone = Lone(1)
  burst = Report { items_in: 6000, items_out: 6000, busy: 60s }
  lone.report(burst)
  for _ in 0..9 { lone.report(Report { ..burst, items_out: 0 }) }

  var told = copy lone
  told.pipeline.forget("only")
  told.report(burst)
  expect row(told, 100.0).output_ratio == 1.0

  for ratio in [0.1, 1.0] {
    lone.report(burst)
    expect row(lone, 100.0).output_ratio == ratio
  }
}

// a takes in 6000 items and sends these on to b, which takes two minutes over each. Returns b's
// advised count.
fn send(edit pipeline: Adviser, items: Int) -> Int {
  pipeline.observe("a", [Report { items_in: 6000, items_out: items, busy: 60s }])
  pipeline.observe("b", [Report { items_in: items, items_out: 0, busy: 2m * items }])
  pipeline.advise([("a", 100.0)], 1000).stages[1].workers
}

// A pipeline in which a has sent this many items a window for a while, and then none for 600
// windows.
fn silenced(items: Int, windows: Int, options: Settings = Settings {}) -> Adviser {
  stages = [Stage { name: "a", workers: 1 }, Stage { name: "b", workers: 10 }]
  var pipeline = Adviser(stages, [Link { from: "a", to: "b" }], options)
  for window in 1..=windows + 600 {
    _ = send(edit pipeline, if window <= windows { items } else { 0 })
  }

  pipeline
}

test "a rare output after a silence leaves the next stage too small for longer" {
  (items, windows) = each((5, 11), (1, 59))
  var pipeline = silenced(items, 60)
  var told = copy pipeline
  told.forget("a")
  expect send(edit told, items) == 2 * items

  for _ in 0..windows { expect send(edit pipeline, items) == 1 }
  expect send(edit pipeline, items) == 2 * items
}

type Few = Int where 1 <= it <= 40

test "after a silence, the next stage is right once min_items have been sent twice over" (
  items: Few,
  min_items: Few,
  more_windows: Few,
) {
  stretch = min_items.ceil_div(items)
  var pipeline = silenced(items, stretch + more_windows, Settings { min_items })
  for _ in 0..2 * stretch - 1 { _ = send(edit pipeline, items) }
  for _ in 0..3 * stretch { expect send(edit pipeline, items) == 2 * items }
}

test "a stage looks slower between its batches, unless each window has a whole one" {
  var by_minute = Lone(1), by_batch = Lone(1)
  for _ in 0..3 {
    by_minute.report(Report { items_in: 0, items_out: 0, busy: 1m })
    by_minute.report(Report { items_in: 12_000, items_out: 0, busy: 1m })
    by_batch.report(Report { items_in: 12_000, items_out: 0, busy: 2m })
    expect row(by_minute, 1000.0).workers == 10 and row(by_batch, 1000.0).workers == 10
  }

  by_minute.report(Report { items_in: 0, items_out: 0, busy: 1m })
  expect row(by_minute, 1000.0).workers == 15
}

test "a busy stage that finishes nothing grows until it has hung, but a starved one hasn't hung" {
  var lone = Lone(1)
  lone.report(Report { items_in: 6000, items_out: 0, busy: 1m })
  (busy, workers) = each((2m, 3), (2m + 1us, 1))
  var polled = copy lone
  lone.report(Report { items_in: 0, items_out: 0, busy })
  expect row(lone, 100.0).workers == workers

  polled.report(Report { items_in: 0, items_out: 0, busy: 0s, starved: busy })
  expect row(polled, 1000.0).workers == 10
}

test "a saturated stage keeps its workers, until it has been run with fewer" {
  // The resource serves 400 items a second, however many workers share it.
  var lone = Lone(200)
  for _ in 0..5 {
    lone.report(Report { items_in: 240_000 / lone.workers, items_out: 0, busy: 10m })
    _ = lone.follow(1000.0, budget: 1000)
  }

  expect row(lone, 1000.0).workers == 200

  lone.resize(4)
  lone.report(Report { items_in: 60_000, items_out: 0, busy: 10m })
  expect row(lone, 1000.0).workers == 4
}

// Every worker takes in this many items a second, at this count and with this step.
fn run(edit lone: Lone, workers: Int, rate: Int, max_step: Int) {
  lone.revise(lone_stage(workers, max_step: max_step))
  lone.report(Report { items_in: rate, items_out: 0, busy: 1s })
}

test "a step that's lost in the noise stops a stage, until it's forgotten or given a larger one" {
  // The window at 101 workers happens to be 3% slow.
  var lone = Lone(100)
  for (workers, rate) in [(100, 100), (101, 97), (100, 100)] { run(edit lone, workers, rate, 1) }

  plan = lone.ask(20_000.0, budget: 1000)
  expect plan.stages[0].workers == 100
  expect plan.outlook is :short([only]) and only.cause == :diminishing_returns

  var forgotten = copy lone
  forgotten.pipeline.forget("only")
  run(edit forgotten, 100, 100, 1)
  expect row(forgotten, 20_000.0).workers == 101

  run(edit lone, 100, 100, 10)
  expect row(lone, 20_000.0).workers == 110
}

test "small steps only show that a stage is saturated if its memory is long enough" {
  // The resource serves 1200 items a second, which 60 workers take in.
  (memory, is_learned) = each((10, false), (100, true))
  var lone = Lone.of(lone_stage(60, max_step: 1), Settings { memory })
  for _ in 0..50 {
    lone.pipeline.observe("only", [
      Report { items_in: 72_000, items_out: 0, busy: 60s * lone.workers },
    ])
    _ = lone.follow(5000.0, budget: 1000)
  }

  expect row(lone, 5000.0).current == if is_learned { 60 } else { 110 }
}

test "an outage just after a resize is learned as diminishing returns, until memory runs out" {
  plans = advice_over(108, lone_stage(10), Settings {}, 2000.0, (workers, window) => {
    if 2 <= window <= 6 { 0.0 } else { 100.0 * F64(workers) }
  })

  expect plans[..6].all(plan => counts(plan) == [20]) and counts(plans[107]) == [20]
  for plan in plans[6..107] {
    expect counts(plan) == [10] and is_short(plan, "only", :diminishing_returns, 1000.0)
  }
}

test "an outage teaches nothing if the stage is forgotten when it ends" {
  var lone = at_100(lone_stage(10))
  lone.resize(20)
  for _ in 0..5 { lone.run_at(0) }
  lone.pipeline.forget("only")
  lone.run_at(100)
  expect row(lone, 2000.0).workers == 20
}

// a takes in 6000 items a window, and sends them 7000 at a time to b, which needs 10 workers.
// Returns b's advised count after each of 20 windows.
fn counts_after_batches(min_workers: Int) -> List<Int> {
  trial = Trial {
    stages: [Stage { name: "a", workers: 1 }, Stage { name: "b", workers: 10, min_workers }],
    links: [Link { from: "a", to: "b" }],
  }

  plans = trial.run(
    20,
    _ => [("a", 100.0)],
    (at, _, window) => {
      sent = 7000 * (6000 * window / 7000 - 6000 * (window - 1) / 7000)
      if at == 0 {
        return [Report { items_in: 6000, items_out: sent, busy: 30s }]
      }

      [Report { items_in: sent, items_out: sent, busy: 100ms * sent }]
    },
  )

  plans.map(plan => plan.stages[1].workers)
}

test "batches that don't line up with the windows swing the next stage, down to its minimum" {
  (min_workers, lowest) = each((1, 6), (10, 10))
  advised = counts_after_batches(min_workers)
  for window in 2..=20 {
    expect advised[window - 1] == if window is 2 | 9 | 16 { lowest } else { 12 }
  }
}

// A stage that needs 100 workers is twice as fast in window 20.
fn counts_around_odd_window(options: Settings) -> List<Int> {
  counts_over(60, lone_stage(100), options, 10_000.0, (workers, window) => {
    F64(workers) * if window == 20 { 200.0 } else { 100.0 }
  })
}

fn resizes_after_odd_window(advised: [Int]) -> Int {
  var resizes = 0
  for at in 19..advised.size {
    if advised[at] != advised[at - 1] { resizes += 1 }
  }

  resizes
}

test "one odd window causes a run of resizes, which is shorter with the suggested settings" {
  advised = counts_around_odd_window(Settings {})
  expect advised[19..23] == [50, 75, 84, 88]
  expect advised[19..31].all(count => count != 100) and advised[31] == 100
  expect resizes_after_odd_window(advised) == 13
  expect resizes_after_odd_window(counts_around_odd_window(unattended)) == 4
}

test "workers that stop reporting still count as working, until the stage is resized" {
  plans = Trial { stages: [lone_stage(100)] }.run(
    200,
    _ => [("only", 10_000.0)],
    (_, workers, window) => List.filled(if window < 20 { workers } else { 2 }, minute_at(100)),
  )

  expect plans.all(plan => counts(plan) == [100] and plan.outlook == :met)

  var told = at_100(lone_stage(100))
  told.resize(2)
  expect is_short(told.ask(10_000.0), "only", :unmeasured, 200.0)
}

fn crowded(options: Settings) -> Lone {
  var lone = Lone(10, options)
  lone.run_at(95)
  lone.resize(100)
  lone.run_at(10)
  lone
}

test "asking for a little more can get less, unless min_gain is lower" {
  expect row(crowded(Settings {}), 1000.0).workers == 100
  expect row(crowded(Settings {}), 1001.0).workers == 11
  expect row(crowded(Settings {}), 1001.0).capacity is some(less) and less.is_near(954.8, 0.05)
  expect crowded(Settings { min_gain: 0.001 }).ask(1001.0, budget: 1000).outlook == :met
}

test "the advice can jump past a stage's best count and stay there, unless it has a maximum" {
  // The stage carries most with 22 workers, and 14 would carry 1000 items a second.
  (max_workers, workers, is_met) = each((Int.max_value(), 55, false), (22, 14, true))
  plans = Trial { stages: [lone_stage(2, max_workers)] }.run(
    300,
    window => [("only", if window <= 20 { 10_000.0 } else { 1000.0 })],
    (_, count, _) => minute_of(
      100.0 * F64(count) / (1.0 + 0.002 * F64(count * (count - 1))),
      count,
    ),
  )

  expect counts(plans[299]) == [workers] and (plans[299].outlook == :met) == is_met
}

test "with several sources, a larger budget can give less to one that's short of budget" {
  // a and b share join, and b needs two more workers at once to get any more.
  var pipeline = Adviser(
    ["a", "b", "relay"].map(name => Stage { name, workers: 1 })
      + [Stage { name: "join", workers: 1, max_workers: 1 }],
    [
      Link { from: "a", to: "join" },
      Link { from: "b", to: "relay" },
      Link { from: "relay", to: "join" },
    ],
  )

  for (name, rate) in [("a", 30), ("b", 20), ("relay", 20), ("join", 90)] {
    pipeline.observe(name, [minute_at(rate)])
  }

  (budget, told) = each(
    (5, "a will get 60 of 100 items/s: a needs more workers than the budget has left."),
    (1000, "a will get 45 of 100 items/s: join is at its maximum."),
  )

  outlook = pipeline.advise([("a", 100.0), ("b", 100.0)], budget).outlook
  expect outlook is :short([first, _]) and "{first}" == told
}

test "spare workers that a stage can't shed yet cost another source its rate" {
  (options, short_windows) =
    each((unattended, 4), (Settings { ..unattended, headroom: 0.0, tolerance: 0.0 }, 0))
  stages = [Stage { name: "a", workers: 50, max_step: 2 }, Stage { name: "b", workers: 10 }]
  plans = Trial { stages, options, budget: 72 }.run(
    80,
    window => [("a", 5000.0), ("b", if window <= 40 { 1000.0 } else { 2200.0 })],
    (_, workers, _) => List.filled(workers, minute_at(100)),
  )

  expect plans.count(plan => plan.outlook is :short(_)) == short_windows
}

test "a budget that runs out before a noisy, saturated stage has tripled is blamed" {
  // Each count starts at 440 items a second and falls to 360, so each looks better than the last.
  var lone = Lone(4)
  for (workers, total) in [(4, 360.0), (5, 440.0), (5, 360.0), (8, 440.0), (8, 360.0)] {
    lone.resize(workers)
    lone.pipeline.observe("only", minute_of(total, workers))
  }

  expect lone.ask(1000.0, budget: 10).outlook is :short([only]) and only.cause == :budget
}
