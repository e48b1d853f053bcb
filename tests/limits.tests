// Checks each of the limits that README.md gives, and what it says to do about it.
import adviser { Adviser, Link, Report, Settings, Stage, StageAdvice }
import ./helpers { Lone, lone_stage }

fn row(lone: Lone, rate: F64) -> StageAdvice { lone.ask(rate, budget: 1000).stages[0] }

test "a large burst after a silence is a batch for one window, unless the stage is forgotten" {
  var lone = Lone(1)
  burst = Report { items_in: 6000, items_out: 6000, busy: 60s }
  lone.report(burst)
  for _ in 0..9 { lone.report(Report { ..burst, items_out: 0 }) }

  var told = copy lone
  told.pipeline.forget("only")
  told.report(burst)
  expect row(told, 100.0).output_ratio == 1.0

  for ratio in [0.1, 1.0] {
    lone.report(burst)
    expect row(lone, 100.0).output_ratio == ratio
  }
}

// a takes in 6000 items and sends these on to b, which takes two minutes over each. Returns b's
// advised count.
fn send(edit pipeline: Adviser, items: Int) -> Int {
  pipeline.observe("a", [Report { items_in: 6000, items_out: items, busy: 60s }])
  pipeline.observe("b", [Report { items_in: items, items_out: 0, busy: 2m * items }])
  pipeline.advise([("a", 100.0)], 1000).stages[1].workers
}

// A pipeline in which a has sent this many items a window for a while, and then none for 600
// windows.
fn silenced(items: Int, windows: Int, options: Settings = Settings {}) -> Adviser {
  stages = [Stage { name: "a", workers: 1 }, Stage { name: "b", workers: 10 }]
  var pipeline = Adviser(stages, [Link { from: "a", to: "b" }], options)
  for window in 1..=windows + 600 {
    _ = send(edit pipeline, if window <= windows { items } else { 0 })
  }

  pipeline
}

test "a rare output after a silence leaves the next stage too small for longer" {
  (items, windows) = each((5, 11), (1, 59))
  var pipeline = silenced(items, 60)
  var told = copy pipeline
  told.forget("a")
  expect send(edit told, items) == 2 * items

  for _ in 0..windows { expect send(edit pipeline, items) == 1 }
  expect send(edit pipeline, items) == 2 * items
}

type Few = Int where 1 <= it <= 40

test "after a silence, the next stage is right once min_items have been sent twice over" (
  items: Few,
  min_items: Few,
  more_windows: Few,
) {
  stretch = min_items.ceil_div(items)
  var pipeline = silenced(items, stretch + more_windows, Settings { min_items })
  for _ in 0..2 * stretch - 1 { _ = send(edit pipeline, items) }
  for _ in 0..3 * stretch { expect send(edit pipeline, items) == 2 * items }
}

test "a stage looks slower between its batches, unless each window has a whole one" {
  var by_minute = Lone(1), by_batch = Lone(1)
  for _ in 0..3 {
    by_minute.report(Report { items_in: 0, items_out: 0, busy: 1m })
    by_minute.report(Report { items_in: 12_000, items_out: 0, busy: 1m })
    by_batch.report(Report { items_in: 12_000, items_out: 0, busy: 2m })
    expect row(by_minute, 1000.0).workers == 10 and row(by_batch, 1000.0).workers == 10
  }

  by_minute.report(Report { items_in: 0, items_out: 0, busy: 1m })
  expect row(by_minute, 1000.0).workers == 15
}

test "a busy stage that finishes nothing grows until it has hung, but a starved one hasn't hung" {
  var lone = Lone(1)
  lone.report(Report { items_in: 6000, items_out: 0, busy: 1m })
  (busy, workers) = each((2m, 3), (2m + 1us, 1))
  var polled = copy lone
  lone.report(Report { items_in: 0, items_out: 0, busy })
  expect row(lone, 100.0).workers == workers

  polled.report(Report { items_in: 0, items_out: 0, busy: 0s, starved: busy })
  expect row(polled, 1000.0).workers == 10
}

test "a saturated stage keeps its workers, until it has been run with fewer" {
  // The resource serves 400 items a second, however many workers share it.
  var lone = Lone(200)
  for _ in 0..5 {
    lone.report(Report { items_in: 240_000 / lone.workers, items_out: 0, busy: 10m })
    _ = lone.follow(1000.0, budget: 1000)
  }

  expect row(lone, 1000.0).workers == 200

  lone.resize(4)
  lone.report(Report { items_in: 60_000, items_out: 0, busy: 10m })
  expect row(lone, 1000.0).workers == 4
}

// Every worker takes in this many items a second, at this count and with this step.
fn run(edit lone: Lone, workers: Int, rate: Int, max_step: Int) {
  lone.revise(lone_stage(workers, max_step: max_step))
  lone.report(Report { items_in: rate, items_out: 0, busy: 1s })
}

test "a step that's lost in the noise stops a stage, until it's forgotten or given a larger one" {
  // The window at 101 workers happens to be 3% slow.
  var lone = Lone(100)
  for (workers, rate) in [(100, 100), (101, 97), (100, 100)] { run(edit lone, workers, rate, 1) }

  plan = lone.ask(20_000.0, budget: 1000)
  expect plan.stages[0].workers == 100
  expect plan.outlook is :short([only]) and only.cause == :diminishing_returns

  var forgotten = copy lone
  forgotten.pipeline.forget("only")
  run(edit forgotten, 100, 100, 1)
  expect row(forgotten, 20_000.0).workers == 101

  run(edit lone, 100, 100, 10)
  expect row(lone, 20_000.0).workers == 110
}

test "small steps only show that a stage is saturated if its memory is long enough" {
  // The resource serves 1200 items a second, which 60 workers take in.
  (memory, is_learned) = each((10, false), (100, true))
  var lone = Lone.of(lone_stage(60, max_step: 1), Settings { memory })
  for _ in 0..50 {
    lone.pipeline.observe("only", [
      Report { items_in: 72_000, items_out: 0, busy: 60s * lone.workers },
    ])
    _ = lone.follow(5000.0, budget: 1000)
  }

  expect row(lone, 5000.0).current == if is_learned { 60 } else { 110 }
}
