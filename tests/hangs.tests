// Checks a stage that has hung: it's measured, and has since been busy for over twice as long as
// its latest stretch took. stalls.tests has the held stages that finish nothing.
import adviser { Cause, Settings, Stage }
import ./helpers { Lone, is_about, is_short }

test "a hung stage stops growing after twice its latest stretch, until it ends another" {
  var lone = Lone(10)
  lone.run_at(100)
  for workers in [20, 30] {
    lone.run_at(0)
    expect lone.ask(1000.0).stages[0].workers == workers
  }

  for empty_windows in 3..=10 {
    lone.run_at(0)
    plan = lone.ask(1000.0)
    expect plan.stages[0].workers == 10
    expect is_short(plan, "only", :diminishing_returns, 1000.0 / F64(1 + empty_windows))
  }

  for _ in 0..2 { lone.run_at(100) }
  plan = lone.ask(1000.0)
  expect plan.stages[0].workers == 10 and plan.outlook == :met
}

// A stage of 10 workers that has run a window at 100 items a second each, and then three empty
// ones.
fn hung_stage() -> Lone {
  var lone = Lone(10)
  for rate in [100, 0, 0, 0] { lone.run_at(rate) }
  lone
}

test "a hung stage may shrink, for a lower rate or a smaller budget" {
  lower = hung_stage().ask(100.0, budget: 1000)
  expect lower.stages[0].workers == 4 and lower.outlook == :met

  smaller = hung_stage().ask(1000.0, budget: 8)
  expect smaller.stages[0].workers == 8
  expect "{smaller.outlook}"
    == "only will get 200 of 1000 items/s: only gains too little from more workers."
}

test "a hang's time is charged to the items that end it" {
  var lone = hung_stage()
  lone.run_at(100)
  plan = lone.ask(1000.0, budget: 1000)
  expect is_about(plan.stages[0].true_rate, 25.0)
  expect plan.stages[0].workers == 40 and plan.outlook == :met

  lone.run_at(100)
  expect lone.ask(1000.0, budget: 1000).stages[0].workers == 10
}

type Count = Int where 1 <= it <= 30
type Rate = Int where 1 <= it <= 200
type Few = Int where 0 <= it <= 2

// The stage ran at each of these counts and rates, and the last is its current one.
data Past { first: (Count, Rate), later: List<(Count, Rate)> }

test "whatever its past and its settings, a stage that stays hung is named and doesn't grow" (
  past: Past,
  min_workers: Count,
  max_workers: Count?,
  max_step: Count?,
  budget: Count?,
  more_stretches: Few,
  has_headroom: Bool,
) {
  headroom = if has_headroom { 0.5 } else { 0.0 }
  options = Settings { smoothing: 1 + more_stretches, headroom }
  var lone = Lone(1, options)
  for (workers, rate) in [past.first] + past.later {
    lone.resize(workers)
    for _ in 0..options.smoothing { lone.run_at(rate) }
  }

  most = max(max_workers else Int.max_value(), min_workers)
  step = max_step else Int.max_value()
  stage = Stage {
    name: "only",
    workers: lone.workers,
    min_workers,
    max_workers: most,
    max_step: step,
  }

  lone.revise(stage)
  for empty_windows in 1..=20 {
    lone.run_at(0)
    if empty_windows <= 2 { continue }

    // No count that it has run at ever carried this much.
    plan = lone.ask(10_000.0, budget else 1_000_000) catch problem {
      expect problem is :too_far_out_of_bounds(_) | :budget_too_small(_)
      return
    }

    workers = plan.stages[0].workers
    expect workers <= max(lone.workers, min_workers)
    cause: Cause = if workers == most { :max_workers } else { :diminishing_returns }
    expect plan.outlook is :short([only]) and only.cause == cause
  }
}
