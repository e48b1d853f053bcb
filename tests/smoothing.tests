// Checks that a stage's rate is taken over several stretches of work.
import adviser { Report, Settings }
import ./helpers { Lone, is_about }

test "the true rate is over the latest stretches, and the stage is held until it has them" {
  var lone = Lone(10, Settings { smoothing: 3 })
  lone.run_at(100)
  lone.run_at(80)
  held = lone.ask(1000.0).stages[0]
  expect held.condition == :unmeasured and held.true_rate is none and held.workers == 10

  lone.report(Report { items_in: 3600, items_out: 3600, busy: 30s })
  first = lone.ask(1000.0).stages[0]
  expect is_about(first.true_rate, 96.0) and first.workers == 11

  lone.run_at(70)
  second = lone.ask(1000.0).stages[0]
  expect is_about(second.true_rate, 84.0) and second.workers == 12

  lone.run_at(0)
  expect is_about(lone.ask(1000.0).stages[0].true_rate, 60.0)
}

test "a stall after a resize is seen as soon, however many stretches a measurement takes" {
  smoothing = each(1, 2, 50)
  var lone = Lone(1, Settings { smoothing })
  for _ in 0..smoothing { lone.run_at(100) }
  lone.resize(12)
  lone.run_at(0)
  expect lone.ask(1000.0).outlook == :met
  lone.run_at(0)
  expect lone.ask(1000.0).outlook is :short([only]) and only.cause == :unmeasured
}

test "a stage that stalls before it's first measured is listed, and the rate isn't promised" {
  var lone = Lone(12, Settings { smoothing: each(2, Int.max_value()) })
  lone.run_at(100)
  for _ in 0..10 { lone.run_at(0) }
  expect lone.ask(1000.0).outlook == :unknown(["only"])
}

type Small = Int where 0 <= it <= 40
type Few = Int where 0 <= it <= 3

// Most steps are windows, so that a stage gets through its warm-up and several stretches.
data Step { items_in: Small, items_out: Small, seconds: Few, event: Small }

// The true rate after these windows at one count, worked out from the start each time.
fn slow_rate(windows: [Report], options: Settings) -> F64? {
  worked = windows.filter(one => one.items_in > 0 or one.items_out > 0 or one.busy > 0s)
  warm = worked[min(options.warm_up, worked.size)..]
  var starts: List<Int> = [0]
  for end in 1..=warm.size {
    stretch = warm[starts[starts.size - 1]..end]
    if stretch.sum(one => one.items_in) >= options.min_items
        and stretch.sum(one => one.busy.micros()) >= options.min_busy.micros() {
      starts.push(end)
    }
  }

  if starts.size <= options.smoothing { return none }
  counted = warm[starts[starts.size - 1 - options.smoothing]..]
  F64(counted.sum(one => one.items_in)) / F64(counted.sum(one => one.busy.seconds()))
}

test "the true rate matches a slow model, and the ratio is as it is without the settings" (
  steps: List<Step>,
  warm_up: Few,
  more_stretches: Few,
) {
  usual = Settings { min_busy: 2s }
  options = Settings { ..usual, warm_up, smoothing: 1 + more_stretches }
  var lone = Lone(1, options), plain = Lone(1, usual), windows = List<Report>()
  for step in steps + steps + steps {
    if step.event == 17 {
      lone.resize(lone.workers + 1)
      plain.resize(lone.workers)
      windows.clear()
    }

    report = Report { items_in: step.items_in, items_out: step.items_out, busy: step.seconds * 1s }
    lone.pipeline.observe("only", [report])
    plain.pipeline.observe("only", [report])
    windows.push(report)

    row = lone.ask(10.0, 10_000).stages[0]
    expect row.output_ratio == plain.ask(10.0, 10_000).stages[0].output_ratio
    if slow_rate(windows, options) is some(rate) {
      expect is_about(row.true_rate, rate) and row.condition != :unmeasured
    } else {
      expect row.true_rate is none and row.condition == :unmeasured and row.workers == lone.workers
    }
  }
}
