// Checks that a stage's first windows at a count say nothing of its speed.
import adviser { Adviser, Link, Report, Settings, Stage }
import ./helpers { Lone, is_about, minute_at }

test "a slow window after a start or a resize doesn't change the advice" {
  var lone = Lone(8, Settings { warm_up: 1 })
  lone.run_at(65)
  first = lone.follow(1200.0)
  expect first.stages[0].condition == :unmeasured and first.stages[0].output_ratio == 1.0
  expect lone.workers == 8 and first.outlook == :unknown(["only"])

  lone.run_at(100)
  expect lone.follow(1200.0).stages[0].workers == 12

  lone.report(Report { items_in: 0, items_out: 0, busy: 0s, starved: 60s })
  lone.run_at(65)
  held = lone.follow(1200.0)
  expect held.stages[0].condition == :unmeasured and is_about(held.stages[0].capacity, 1200.0)
  expect lone.workers == 12 and held.outlook == :met

  lone.run_at(100)
  last = lone.follow(1200.0)
  expect is_about(last.stages[0].true_rate, 100.0) and lone.workers == 12 and last.outlook == :met
}

// How many more windows it takes for the stage to be measured.
fn windows_needed(take lone: Lone) -> Int {
  var windows = 0
  while lone.ask(100.0).stages[0].condition == :unmeasured {
    lone.run_at(100)
    windows += 1
  }

  windows
}

test "the warm-up starts again just if the stage is forgotten or its count changes" {
  (windows, left) = each((1, 2), (3, 0))
  var lone = Lone(4, Settings { warm_up: 2 })
  for _ in 0..windows { lone.run_at(100) }

  lone.resize(4)
  lone.pipeline.revise([Stage { name: "only", workers: 4, max_workers: 9 }], [])
  lone.pipeline.observe("only", [])
  expect windows_needed(lone) == left

  var resized = copy lone, revised = copy lone, forgotten = copy lone
  resized.resize(5)
  revised.pipeline.revise([Stage { name: "only", workers: 5 }], [])
  forgotten.pipeline.forget("only")
  for changed in [resized, revised, forgotten] { expect windows_needed(changed) == 3 }
}

test "what a stage sends while it warms up sizes the next one" {
  stages = [Stage { name: "a", workers: 1 }, Stage { name: "b", workers: 1 }]
  var pipeline = Adviser(stages, [Link { from: "a", to: "b" }], Settings { warm_up: 1 })
  pipeline.observe("a", [Report { items_in: 100, items_out: 300, busy: 60s }])
  for _ in 0..2 { pipeline.observe("b", [minute_at(100)]) }
  expect pipeline.advise([("a", 100.0)], 100).stages.map(row => row.workers) == [1, 3]
}

type Count = Int where 1 <= it <= 20
type Rate = Int where 0 <= it <= 200
type Windows = Int where 1 <= it <= 3

// The stage is given a count, and has `cold` rates while it warms up, and then `warm` ones.
data Run { workers: Count, cold: [Rate; 3], warm: List<Rate> }

test "the advice is that of an adviser that never heard of the warm-up's windows" (
  runs: List<Run>,
  warm_up: Windows,
) {
  options = Settings { memory: 4 }
  var told = Lone(21, Settings { ..options, warm_up }), untold = Lone(21, options)
  for run in runs {
    if run.workers == told.workers { continue }
    told.resize(run.workers)
    untold.resize(run.workers)
    for at, rate in run.cold[..warm_up] + run.warm {
      told.run_at(rate)
      if at >= warm_up { untold.run_at(rate) }
      var plan = told.ask(1000.0), expected = untold.ask(1000.0)
      expected.stages[0].output_ratio = plan.stages[0].output_ratio
      expect plan == expected
    }
  }
}
