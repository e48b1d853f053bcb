// Shorthand that the tests of the public calls share.
import adviser { Advice, Adviser, Cause, Link, Report, Settings, Stage }

// The values that README.md suggests.
pub const unattended = Settings { warm_up: 1, smoothing: 3, headroom: 0.2, tolerance: 0.15 }

pub const roomy = Settings { headroom: 0.2, tolerance: 0.15 }

type Few = Int where 0 <= it <= 2

// Settings for a test to generate, which lie around those for running unattended.
pub data DrawnSettings { warm_up: Few, more_stretches: Few, has_headroom: Bool }

pub fn DrawnSettings.options(self) -> Settings {
  margins = if @has_headroom { unattended } else { Settings {} }
  Settings { ..margins, warm_up: @warm_up, smoothing: 1 + @more_stretches }
}

pub fn counts(plan: Advice) -> List<Int> { plan.stages.map(row => row.workers) }

pub fn spares(plan: Advice) -> List<Int> { plan.stages.map(row => row.spare) }

// Whether there's just one shortfall, and it names this stage.
pub fn is_short(plan: Advice, name: Str, cause: Cause, achievable: F64) -> Bool {
  plan.outlook is :short([only])
    and only.stage == name
    and only.cause == cause
    and is_about(only.achievable, achievable)
}

pub fn is_about(number: F64?, expected: F64) -> Bool {
  number is some(known) and known.is_near(expected, 1e-6)
}

// A busy minute in which a worker takes in this many items a second, and passes them on.
pub fn minute_at(rate: Int) -> Report {
  Report { items_in: 60 * rate, items_out: 60 * rate, busy: 60s }
}

// A busy minute in which the workers share this many items a second, as evenly as they can.
pub fn minute_of(total: F64, workers: Int) -> List<Report> {
  items = (60.0 * total).round().to_int() else panic("the tests' rates are small")
  List.filled_by(workers, at => {
    share = (items + at) / workers
    Report { items_in: share, items_out: share, busy: 60s }
  })
}

// a feeds b, and any other stage has no links. They've run a window in which each of b's workers
// took in 50 items a second, and any other's 100.
pub fn linked(stages: [Stage], options: Settings = Settings {}) -> Adviser {
  var pipeline = Adviser(stages, [Link { from: "a", to: "b" }], options)
  for stage in stages {
    rate = if stage.name == "b" { 50 } else { 100 }
    pipeline.observe(stage.name, List.filled(stage.workers, minute_at(rate)))
  }

  pipeline
}

// A pipeline of one stage, which is named "only", and the count that it's running.
pub type Lone { pub pipeline: Adviser, pub readonly workers: Int }

pub fn lone_stage(
  workers: Int,
  max_workers: Int = Int.max_value(),
  max_step: Int = Int.max_value(),
) -> Stage {
  Stage { name: "only", workers, max_workers, max_step }
}

pub fn Lone.new(workers: Int, options: Settings = Settings {}) -> Lone {
  Lone.of(lone_stage(workers), options)
}

pub fn Lone.of(stage: Stage, options: Settings = Settings {}) -> Lone {
  Lone { pipeline: Adviser([stage], [], options), workers: stage.workers }
}

// A lone stage that has run a window in which each worker took in 100 items a second.
pub fn at_100(stage: Stage, options: Settings = Settings {}) -> Lone {
  var lone = Lone.of(stage, options)
  lone.run_at(100)
  lone
}

// Every worker gives this report.
pub fn Lone.report(edit self, report: Report) {
  @pipeline.observe("only", List.filled(@workers, report))
}

pub fn Lone.run_at(edit self, rate: Int) { @report(minute_at(rate)) }

pub fn Lone.resize(edit self, workers: Int) {
  @pipeline.resize("only", workers)
  @workers = workers
}

pub fn Lone.revise(edit self, stage: Stage) {
  @pipeline.revise([stage], [])
  @workers = stage.workers
}

pub fn Lone.ask(self, rate: F64, budget: Int = 100) -> Advice {
  @pipeline.advise([("only", rate)], budget)
}

// Asks for advice, and applies it.
pub fn Lone.follow(edit self, rate: F64, budget: Int = 100) -> Advice {
  plan = @ask(rate, budget)
  @pipeline.apply(plan)
  @workers = plan.stages[0].workers
  plan
}

// A pipeline whose every advice is applied.
pub data Trial {
  stages: List<Stage>,
  links: List<Link> = [],
  options: Settings = Settings {},
  budget: Int = 1000,
}

// Returns the advice after each window. `rates` is given the window's number, which starts at 1.
// `reports` is given a stage's position, its count and that number.
pub fn Trial.run(
  self,
  windows: Int,
  rates: fn(Int) -> List<(Str, F64)>,
  reports: fn(Int, Int, Int) -> List<Report>,
) -> List<Advice> {
  var pipeline = Adviser(@stages, @links, @options), plans = List<Advice>()
  var running = @stages.map(stage => stage.workers)
  for window in 1..=windows {
    for at, stage in @stages {
      pipeline.observe(stage.name, reports(at, running[at], window))
    }

    plan = pipeline.advise(rates(window), @budget)
    pipeline.apply(plan)
    running = counts(plan)
    plans.push(plan)
  }

  plans
}

// A lone stage's advice after each window of a trial. `carried` is given its count and the window's
// number, and returns the items a second that its workers share.
pub fn advice_over(
  windows: Int,
  stage: Stage,
  options: Settings,
  rate: F64,
  carried: fn(Int, Int) -> F64,
) -> List<Advice> {
  Trial { stages: [stage], options }.run(
    windows,
    _ => [("only", rate)],
    (_, workers, window) => minute_of(carried(workers, window), workers),
  )
}

// The counts in that advice.
pub fn counts_over(
  windows: Int,
  stage: Stage,
  options: Settings,
  rate: F64,
  carried: fn(Int, Int) -> F64,
) -> List<Int> {
  advice_over(windows, stage, options, rate, carried).map(plan => plan.stages[0].workers)
}
