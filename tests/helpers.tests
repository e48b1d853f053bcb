// Shorthand for the tests of warm-up, smoothing, headroom and steps.
import adviser { Advice, Adviser, Report, Settings, Stage }

// A pipeline of one stage, and the count that it's running.
pub data Lone { pipeline: Adviser, workers: Int }

pub fn Lone.new(workers: Int, options: Settings, max_workers: Int = Int.max_value()) -> Lone {
  Lone { pipeline: Adviser([Stage { name: "only", workers, max_workers }], [], options), workers }
}

// A busy minute in which a worker takes in this many items a second, and passes them on.
pub fn minute_at(rate: Int) -> Report {
  Report { items_in: 60 * rate, items_out: 60 * rate, busy: 60s }
}

// Every worker gives this report.
pub fn Lone.report(edit self, report: Report) {
  @pipeline.observe("only", List.filled(@workers, report))
}

pub fn Lone.run_at(edit self, rate: Int) { @report(minute_at(rate)) }

pub fn Lone.resize(edit self, workers: Int) {
  @pipeline.resize("only", workers)
  @workers = workers
}

pub fn Lone.ask(self, rate: F64, budget: Int = 100) -> Advice {
  @pipeline.advise([("only", rate)], budget)
}

// Asks for advice, and applies it.
pub fn Lone.follow(edit self, rate: F64) -> Advice {
  plan = @ask(rate)
  @pipeline.apply(plan)
  @workers = plan.stages[0].workers
  plan
}

pub fn is_about(number: F64?, expected: F64) -> Bool {
  number is some(known) and known.is_near(expected, 1e-6)
}
