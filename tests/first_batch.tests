// Checks the advice while a stage that feeds another has yet to send anything.
import adviser { Advice, Adviser, Link, Report, Stage, StageAdvice }

const holding_back = Report { items_in: 60_000, items_out: 0, busy: 30s }

// live and rollup both feed store, whose workers each take in 100 items a second.
fn observed(assumed_ratio: F64?) -> Adviser {
  var pipeline = Adviser(
    [
      Stage { name: "live", workers: 1 },
      Stage { name: "rollup", workers: 1, assumed_ratio },
      Stage { name: "store", workers: 6 },
    ],
    [Link { from: "live", to: "store" }, Link { from: "rollup", to: "store" }],
  )

  pipeline.observe("live", [Report { items_in: 6000, items_out: 6000, busy: 6s }])
  pipeline.observe("rollup", [holding_back])
  pipeline.observe("store", [Report { items_in: 1000, items_out: 0, busy: 10s }; 6])
  pipeline
}

fn advised(pipeline: Adviser, rollup_rate: F64 = 1000.0) -> Advice {
  pipeline.advise([("live", 100.0), ("rollup", rollup_rate)], 100)
}

fn row(plan: Advice, name: Str) -> StageAdvice {
  plan.stage(name) else panic("the advice has a row for each stage")
}

test "an assumed ratio stands until the first batch" {
  plan = advised(observed(0.5))
  (rollup, store) = (row(plan, "rollup"), row(plan, "store"))
  expect rollup.output_ratio == 0.5 and rollup.true_rate == 2000.0
  expect store.load == 600.0 and store.output_ratio == 0.0 and store.workers == 6
  expect plan.outlook == :met
}

test "without an assumed ratio, the next stage doesn't shrink and the rate isn't promised" {
  plan = advised(observed(none))
  (rollup, store) = (row(plan, "rollup"), row(plan, "store"))
  expect rollup.output_ratio is none and rollup.true_rate == 2000.0
  expect rollup.condition != :unmeasured
  expect store.load == 100.0 and not store.is_load_complete and store.workers == 6
  expect plan.outlook == :unknown(["rollup"])
}

test "an unknown ratio doesn't matter if no items reach its stage" {
  plan = advised(observed(none), rollup_rate: 0.0)
  expect row(plan, "store").workers == 1 and plan.outlook == :met
}

test "an assumed ratio of 0 says that a stage may drop everything" {
  plan = advised(observed(0.0))
  store = row(plan, "store")
  expect store.load == 100.0 and store.is_load_complete and store.workers == 1
  expect plan.outlook == :met
}

test "the first batch ends the wait, and only forgetting the stage starts it again" {
  var pipeline = observed(0.5)
  pipeline.observe("rollup", [Report { ..holding_back, items_out: 24_000 }])
  plan = advised(pipeline)
  expect row(plan, "rollup").output_ratio == 0.2
  expect row(plan, "store").load == 300.0 and row(plan, "store").workers == 3

  for _ in 0..3 { pipeline.observe("rollup", [holding_back]) }
  expect row(advised(pipeline), "rollup").output_ratio == 24_000.0 / 180_000.0

  pipeline.forget("rollup")
  pipeline.observe("rollup", [holding_back])
  expect advised(pipeline) == advised(observed(0.5))
}

test "an assumed ratio carries a load to a stage that has never been measured" {
  var pipeline = Adviser(
    [Stage { name: "rollup", workers: 1, assumed_ratio: 0.5 }, Stage { name: "store", workers: 6 }],
    [Link { from: "rollup", to: "store" }],
  )

  pipeline.observe("rollup", [holding_back])
  plan = pipeline.advise([("rollup", 1000.0)], 100)
  expect row(plan, "store").load == 500.0 and row(plan, "store").workers == 6
  expect plan.outlook == :unknown(["store"])
}

test "a stage waits only while it feeds another, and a new count doesn't make it wait again" {
  (has_sent, share) = (each(false, true), each(0.0, 0.5))
  var pipeline = observed(0.5)
  if has_sent {
    pipeline.observe("rollup", [Report { ..holding_back, items_out: 1 }])
  }

  pipeline.resize("rollup", 2)
  pipeline.revise(
    [
      Stage { name: "live", workers: 1 },
      Stage { name: "rollup", workers: 3, assumed_ratio: 0.25 },
      Stage { name: "store", workers: 6 },
    ],
    [Link { from: "live", to: "store" }, Link { from: "rollup", to: "store", share }],
  )

  expected = if has_sent { 1.0 / 120_000.0 } else if share > 0.0 { 0.25 } else { 0.0 }
  expect row(advised(pipeline), "rollup").output_ratio == expected
}
