// Checks each of the limits that README.md gives, and what it says to do about it.
import adviser { Adviser, Report, Settings, Stage, StageAdvice }

fn lone(workers: Int) -> Adviser { Adviser([Stage { name: "only", workers }], []) }

fn row(pipeline: Adviser, rate: F64) -> StageAdvice {
  pipeline.advise([("only", rate)], 1000).stages[0]
}

test "a burst after a silence is a batch for one window, unless the stage is forgotten" {
  var pipeline = lone(1)
  burst = Report { items_in: 6000, items_out: 6000, busy: 60s }
  pipeline.observe("only", [burst])
  for _ in 0..9 { pipeline.observe("only", [Report { ..burst, items_out: 0 }]) }

  var told = copy pipeline
  told.forget("only")
  told.observe("only", [burst])
  expect row(told, 100.0).output_ratio == 1.0

  for ratio in [0.1, 1.0] {
    pipeline.observe("only", [burst])
    expect row(pipeline, 100.0).output_ratio == ratio
  }
}

test "a stage looks slower between its batches, unless each window has a whole one" {
  var by_minute = lone(1), by_batch = lone(1)
  for _ in 0..3 {
    by_minute.observe("only", [Report { items_in: 0, items_out: 0, busy: 1m }])
    by_minute.observe("only", [Report { items_in: 12_000, items_out: 0, busy: 1m }])
    by_batch.observe("only", [Report { items_in: 12_000, items_out: 0, busy: 2m }])
    expect row(by_minute, 1000.0).workers == 10 and row(by_batch, 1000.0).workers == 10
  }

  by_minute.observe("only", [Report { items_in: 0, items_out: 0, busy: 1m }])
  expect row(by_minute, 1000.0).workers == 15
}

test "a short hang still grows a stage, and a long wait for a batch or for input stops it" {
  var pipeline = lone(1)
  pipeline.observe("only", [Report { items_in: 6000, items_out: 0, busy: 1m }])
  (busy, workers) = each((2m, 3), (2m + 1us, 1))
  var polled = copy pipeline
  pipeline.observe("only", [Report { items_in: 0, items_out: 0, busy }])
  expect row(pipeline, 100.0).workers == workers

  polled.observe("only", [Report { items_in: 0, items_out: 0, busy: 0s, starved: busy }])
  expect row(polled, 1000.0).workers == 10
}

test "a saturated stage keeps its workers, until it has been run with fewer" {
  // The resource serves 400 items a second, however many workers share it.
  var pipeline = lone(200)
  for _ in 0..5 {
    workers = row(pipeline, 1000.0).current
    report = Report { items_in: 240_000 / workers, items_out: 0, busy: 10m }
    pipeline.observe("only", List.filled(workers, report))
    pipeline.apply(pipeline.advise([("only", 1000.0)], 1000))
  }

  expect row(pipeline, 1000.0).workers == 200

  pipeline.resize("only", 4)
  pipeline.observe("only", [Report { items_in: 60_000, items_out: 0, busy: 10m }; 4])
  expect row(pipeline, 1000.0).workers == 4
}

// Every worker takes in this many items a second, at this count and with this step.
fn run(edit pipeline: Adviser, workers: Int, rate: Int, max_step: Int) {
  pipeline.revise([Stage { name: "only", workers, max_step }], [])
  pipeline.observe("only", List.filled(workers, Report { items_in: rate, items_out: 0, busy: 1s }))
}

test "a step that's lost in the noise stops a stage, until it's forgotten or given a larger one" {
  // The window at 101 workers happens to be 3% slow.
  var pipeline = lone(100)
  for (workers, rate) in [(100, 100), (101, 97), (100, 100)] {
    run(edit pipeline, workers, rate, 1)
  }

  plan = pipeline.advise([("only", 20_000.0)], 1000)
  expect plan.stages[0].workers == 100
  expect plan.outlook is :short([only]) and only.cause == :diminishing_returns

  var forgotten = copy pipeline
  forgotten.forget("only")
  run(edit forgotten, 100, 100, 1)
  expect row(forgotten, 20_000.0).workers == 101

  run(edit pipeline, 100, 100, 10)
  expect row(pipeline, 20_000.0).workers == 110
}

test "small steps only show that a stage is saturated if its memory is long enough" {
  // The resource serves 1200 items a second, which 60 workers take in.
  (memory, is_learned) = each((10, false), (100, true))
  var pipeline =
    Adviser([Stage { name: "only", workers: 60, max_step: 1 }], [], Settings { memory })
  for _ in 0..50 {
    busy = 60s * row(pipeline, 0.0).current
    pipeline.observe("only", [Report { items_in: 72_000, items_out: 0, busy }])
    pipeline.apply(pipeline.advise([("only", 5000.0)], 1000))
  }

  expect row(pipeline, 5000.0).current == if is_learned { 60 } else { 110 }
}
