// Shorthand that the tests in this folder share.
import adviser { Advice, Adviser, Report, Settings, Stage }

// The values that README.md suggests.
pub const unattended = Settings { warm_up: 1, smoothing: 3, headroom: 0.2, tolerance: 0.15 }

// A pipeline of one stage, and the count that it's running.
pub data Lone { pipeline: Adviser, workers: Int }

pub fn Lone.new(workers: Int, options: Settings, max_workers: Int = Int.max_value()) -> Lone {
  Lone { pipeline: Adviser([Stage { name: "only", workers, max_workers }], [], options), workers }
}

// A busy minute in which a worker takes in this many items a second, and passes them on.
pub fn minute_at(rate: Int) -> Report {
  Report { items_in: 60 * rate, items_out: 60 * rate, busy: 60s }
}

// A busy minute in which the workers share this many items a second, as evenly as they can.
pub fn minute_of(total: F64, workers: Int) -> List<Report> {
  items = (60.0 * total).round().to_int() else panic("the tests' rates are small")
  List.filled_by(workers, at => {
    share = (items + at) / workers
    Report { items_in: share, items_out: share, busy: 60s }
  })
}

// Every worker gives this report.
pub fn Lone.report(edit self, report: Report) {
  @pipeline.observe("only", List.filled(@workers, report))
}

pub fn Lone.run_at(edit self, rate: Int) { @report(minute_at(rate)) }

pub fn Lone.resize(edit self, workers: Int) {
  @pipeline.resize("only", workers)
  @workers = workers
}

pub fn Lone.ask(self, rate: F64, budget: Int = 100) -> Advice {
  @pipeline.advise([("only", rate)], budget)
}

// Asks for advice, and applies it.
pub fn Lone.follow(edit self, rate: F64, budget: Int = 100) -> Advice {
  plan = @ask(rate, budget)
  @pipeline.apply(plan)
  @workers = plan.stages[0].workers
  plan
}

// Follows the advice for a lone stage, with a budget of 1000, and returns its count after each
// window. `carried` is given its count and the window's number, which starts at 1.
pub fn counts_over(
  windows: Int,
  stage: Stage,
  options: Settings,
  rate: F64,
  carried: fn(Int, Int) -> F64,
) -> List<Int> {
  var lone = Lone { pipeline: Adviser([stage], [], options), workers: stage.workers }
  var counts = List<Int>()
  for window in 1..=windows {
    lone.pipeline.observe("only", minute_of(carried(lone.workers, window), lone.workers))
    counts.push(lone.follow(rate, budget: 1000).stages[0].workers)
  }

  counts
}

pub fn is_about(number: F64?, expected: F64) -> Bool {
  number is some(known) and known.is_near(expected, 1e-6)
}
