// Checks each of the limits that README.md gives, and what it says to do about it.
import adviser { Adviser, Report, Stage, StageAdvice }

fn lone(workers: Int) -> Adviser { Adviser([Stage { name: "only", workers }], []) }

fn row(pipeline: Adviser, rate: F64) -> StageAdvice {
  pipeline.advise([("only", rate)], 1000).stages[0]
}

test "a burst after a silence is a batch for one window, unless the stage is forgotten" {
  var pipeline = lone(1)
  burst = Report { items_in: 6000, items_out: 6000, busy: 60s }
  pipeline.observe("only", [burst])
  for _ in 0..9 { pipeline.observe("only", [Report { ..burst, items_out: 0 }]) }

  var told = copy pipeline
  told.forget("only")
  told.observe("only", [burst])
  expect row(told, 100.0).output_ratio == 1.0

  for ratio in [0.1, 1.0] {
    pipeline.observe("only", [burst])
    expect row(pipeline, 100.0).output_ratio == ratio
  }
}

test "a stage looks slower between its batches, unless each window has a whole one" {
  var by_minute = lone(1), by_batch = lone(1)
  for _ in 0..3 {
    by_minute.observe("only", [Report { items_in: 0, items_out: 0, busy: 1m }])
    by_minute.observe("only", [Report { items_in: 12_000, items_out: 0, busy: 1m }])
    by_batch.observe("only", [Report { items_in: 12_000, items_out: 0, busy: 2m }])
    expect row(by_minute, 1000.0).workers == 10 and row(by_batch, 1000.0).workers == 10
  }

  by_minute.observe("only", [Report { items_in: 0, items_out: 0, busy: 1m }])
  expect row(by_minute, 1000.0).workers == 15
}

test "a saturated stage keeps its workers, until it has been run with fewer" {
  // The resource serves 400 items a second, however many workers share it.
  var pipeline = lone(200)
  for _ in 0..5 {
    workers = row(pipeline, 1000.0).current
    report = Report { items_in: 240_000 / workers, items_out: 0, busy: 10m }
    pipeline.observe("only", List.filled(workers, report))
    pipeline.apply(pipeline.advise([("only", 1000.0)], 1000))
  }

  expect row(pipeline, 1000.0).workers == 200

  pipeline.resize("only", 4)
  pipeline.observe("only", [Report { items_in: 60_000, items_out: 0, busy: 10m }; 4])
  expect row(pipeline, 1000.0).workers == 4
}
