// Checks the rules in NOTES.md after any history of calls, with numbers of any size.
import adviser { Advice, Adviser, Cause, Link, Report, Settings, Stage, StageAdvice }

// Both sources feed join, and left also feeds side.
type Name = left | right | join | side

const links: List<Link> = [
  Link { from: "left", to: "join", share: 0.7 },
  Link { from: "left", to: "side", share: 0.3 },
  Link { from: "right", to: "join" },
]

type Count = Int where it >= 1
type Items = Int where it >= 0
type Halves = Int where 0 <= it <= 3
type Time = Duration where it >= 0s

// `waits` has a starved and a blocked time for each of two advisers.
data Window { items_in: Items, items_out: Items, busy: Time, waits: [(Time, Time); 2] }

// A revised description. A stage without a new count keeps the one that it has. If `is_right_shut`,
// the link from right has a share of 0.
data Revision {
  bounds: [(Count, Count); 4],
  workers: [Count?; 4],
  has_side: Bool,
  is_reversed: Bool,
  assumed_ratios: [Halves?; 4] = [none; 4],
  is_right_shut: Bool = false,
}

type Step =
  | observe(Name, Window)
  | resize(Name, Count)
  | forget(Name)
  | revise(Revision)
  | set_max_step(Name, Count)
  | follow(left: Items, right: Items, budget: Int)

// `windows` and `stretches` are what the stage has done since its count last changed, and `items`
// (up to enough) and `busy` since its last stretch, which took `stretch`. Those times are in
// microseconds. `was_measured` says whether it has had enough at any count, and `has_sent` whether
// any item has come out.
data Known {
  stage: Stage,
  options: Settings,
  windows: Int = 0,
  stretches: Int = 0,
  items: Int = 0,
  busy: i128 = 0,
  stretch: i128 = 0,
  was_measured: Bool = false,
  has_sent: Bool = false,
}

const usual = Settings { min_items: 3, min_busy: 2us, memory: 4 }

fn Known.is_measured(self) -> Bool { @stretches >= @options.smoothing }

fn Known.is_hung(self) -> Bool { @is_measured() and @busy > 2 * @stretch }

fn Known.is_in_bounds(self) -> Bool { @stage.min_workers <= @stage.workers <= @stage.max_workers }

// Whether the stage is measured, and no count within its bounds is within its step.
fn Known.is_stranded(self) -> Bool {
  nearest = @stage.workers.clamp(@stage.min_workers, @stage.max_workers)
  @is_measured() and (nearest - @stage.workers).abs() > @stage.max_step
}

fn Known.observe(edit self, window: Window) {
  @has_sent = @has_sent or window.items_out > 0
  if window.items_in > 0 or window.items_out > 0 or window.busy > 0s { @windows += 1 }
  if @windows <= @options.warm_up { return }
  @items += min(window.items_in, 3)
  @busy += window.busy.micros()
  if @items >= 3 and @busy >= 2 {
    self = Known { ..self, stretches: @stretches + 1, items: 0, busy: 0, stretch: @busy }
  }

  @was_measured = @was_measured or @is_measured()
}

fn Known.resize(edit self, workers: Int) {
  if workers != @stage.workers {
    self = Known {
      ..self,
      stage: Stage { ..@stage, workers },
      windows: 0,
      stretches: 0,
      items: 0,
      busy: 0,
    }
  }
}

// A name that isn't among those known starts afresh, even if an earlier revision had it.
fn revised(known: [Known], revision: Revision, options: Settings) -> List<Known> {
  var names = Name.all.filter(name => name != :side or revision.has_side)
  if revision.is_reversed { names.reverse() }
  names.map(name => {
    (a, b) = revision.bounds[Int(name)]
    var one = known.first_where(one => one.stage.name == name.name)
      else Known { stage: Stage { name: name.name, workers: a }, options }
    one.stage.min_workers = min(a, b)
    one.stage.max_workers = max(a, b)
    one.stage.assumed_ratio = revision.assumed_ratios[Int(name)].map(halves => F64(halves) / 2.0)
    if revision.workers[Int(name)] is some(workers) { one.resize(workers) }
    one
  })
}

fn position(known: [Known], name: Str) -> Size? { known.find_where(one => one.stage.name == name) }

test "the rules hold after any history" (
  bounds: [(Count, Count); 4],
  first: [Window; 4],
  steps: List<Step>,
) {
  expect_history(bounds, first, steps)
}

type Few = Int where 0 <= it <= 2
type Quarters = Int where 0 <= it <= 4
type Choice = Int where 0 <= it <= 5

test "the rules hold after any history, with any warm-up, smoothing and headroom" (
  bounds: [(Count, Count); 4],
  first: [Window; 4],
  steps: List<Step>,
  warm_up: Few,
  more_stretches: Few,
  size: Choice,
  quarters: Quarters,
) {
  headroom = [0.2, 1.0, 1e-12, 0.0, 1e9, F64.max_value()][size]
  tolerance = headroom * (F64(quarters) / 4.0)
  options = Settings { ..usual, warm_up, smoothing: 1 + more_stretches, headroom, tolerance }
  expect_history(bounds, first, steps, options)
}

test "the rules hold after any history, when every stage starts with a max_step" (
  bounds: [(Count, Count); 4],
  first: [Window; 4],
  max_steps: [Count; 4],
  steps: List<Step>,
  has_headroom: Bool,
) {
  limits = Name.all.map(name => Step.set_max_step(name, max_steps[Int(name)]))
  options = if has_headroom { Settings { ..usual, headroom: 1.0, tolerance: 0.5 } } else { usual }
  expect_history(bounds, first, limits + steps, options)
}

test "a stage that keeps up to within rounding isn't named as the limit" {
  idle = Window { items_in: 0, items_out: 0, busy: 0s, waits: [(0s, 0s); 2] }
  left = Window {
    ..idle,
    items_in: 7904324397153208833,
    items_out: 8165253342896179,
    busy: 5870631.298389s,
  }

  join = Window { ..idle, items_in: 15438140988602183, busy: 2251799813.569872s }
  bounds: [(Count, Count); 4] = [(4626503, 1), (1, 1), (657007795, 1), (1, 1)]
  expect_history(bounds, [left, idle, join, idle], [:follow(6229207510103239169, 0, 661634300)])
}

fn expect_history(
  bounds: [(Count, Count); 4],
  first: [Window],
  steps: [Step],
  options: Settings = usual,
) {
  var known = revised(
    [],
    Revision { bounds, workers: [none; 4], has_side: true, is_reversed: false },
    options,
  )

  // The twins are told the same, apart from the time that the workers waited.
  var twins = List.filled(2, Adviser(known.map(one => one.stage), links, options))

  // A third is told the same as the first, but has no headroom.
  plain = Settings { ..options, headroom: 0.0, tolerance: 0.0 }
  twins.push(Adviser(known.map(one => one.stage), links, plain))

  var linked = copy links
  opening = Name.all.flat_map(name => {
    List.filled(options.warm_up + options.smoothing, Step.observe(name, first[Int(name)]))
  })

  for step in opening + steps {
    match step {
      :observe(name, window) => {
        at = position(known, name.name) else continue
        Window { items_in, items_out, busy, waits } = window
        for number, edit twin in twins {
          (starved, blocked) = waits[number % 2]
          twin.observe(name.name, [Report { items_in, items_out, busy, starved, blocked }])
        }

        // One of them also hears of a whole window of waiting.
        twins[1].observe(name.name, [Report { items_in: 0, items_out: 0, busy: 0s, starved: 1s }])
        known[at].observe(window)
      }
      :resize(name, workers) => {
        at = position(known, name.name) else continue
        for edit twin in twins { twin.resize(name.name, workers) }
        known[at].resize(workers)
      }
      :forget(name) => {
        at = position(known, name.name) else continue
        for edit twin in twins { twin.forget(name.name) }
        known[at] = Known { stage: known[at].stage, options }
      }
      :revise(revision) => {
        known = revised(known, revision, options)
        linked = links.filter(link => position(known, link.to) is not none)
        for edit link in linked {
          if link.from == "right" and revision.is_right_shut { link.share = 0.0 }
        }

        for edit twin in twins { twin.revise(known.map(one => one.stage), linked) }
      }
      :set_max_step(name, max_step) => {
        at = position(known, name.name) else continue
        known[at].stage.max_step = max_step
        for edit twin in twins { twin.revise(known.map(one => one.stage), linked) }
      }
      :follow(left, right, budget) => {
        rates: List<(Str, F64)> = [("left", F64(left)), ("right", F64(right))]
        plan = twins[0].advise(rates, budget) catch problem {
          expect twins[1].advise(rates, budget) fails _
          expect twins[2].advise(rates, budget) fails _
          if problem is :too_far_out_of_bounds(name) {
            expect known.any(one => one.stage.name == name and one.is_stranded())
          } else {
            expect problem is :budget_too_small(_) | :held_out_of_bounds(_)
          }

          expect not is_allowed_as_it_is(known, budget)
          continue
        }

        expect apart_from_waits(twins[1].advise(rates, budget)) == apart_from_waits(plan)
        expect_no_loss(plan, twins[2].advise(rates, budget))
        expect_rules(plan, known, budget)
        expect_ratios(plan, known, linked)
        for edit twin in twins { twin.apply(plan) }
        for at, row in plan.stages { known[at].resize(row.workers) }
      }
    }
  }
}

fn is_allowed_as_it_is(known: [Known], budget: Int) -> Bool {
  known.all(one => one.is_in_bounds()) and known.sum(one => i128(one.stage.workers)) <= budget
}

fn apart_from_waits(take plan: Advice) -> Advice {
  for edit row in plan.stages {
    if row.condition is :starved | :blocked { row.condition = :busy }
  }

  plan
}

// Headroom changes nothing but counts, and those only to ones that carry more.
fn expect_no_loss(plan: Advice, plain: Advice) {
  expect plan.outlook == plain.outlook
  for at, row in plan.stages {
    base = plain.stages[at]
    expect base.spare == 0 and row.spare == row.workers - base.workers and row.spare >= 0
    if row.spare == 0 {
      expect row == base
    } else {
      expect StageAdvice { ..row, workers: base.workers, capacity: base.capacity, spare: 0 } == base
      expect row.capacity is some(more) and base.capacity is some(less) and more > less
    }
  }
}

fn expect_rules(plan: Advice, known: [Known], budget: Int) {
  expect plan.total_workers() <= budget and plan.stages.size == known.size
  for at, row in plan.stages {
    stage = known[at].stage
    expect row.name == stage.name and row.current == stage.workers
    expect (row.capacity is not none) == known[at].was_measured
    expect stage.min_workers <= row.workers <= stage.max_workers
    expect (row.workers - stage.workers).abs() <= stage.max_step
    expect (row.condition != :unmeasured) == known[at].is_measured()
    if not known[at].is_measured() { expect row.workers == stage.workers }
    if known[at].is_hung() { expect row.workers <= max(stage.workers, stage.min_workers) }
    if row.capacity is some(capacity) { expect capacity.is_finite() and capacity > 0.0 }
  }

  // A stage that will be too slow is never passed over, and no other stage is blamed.
  too_slow = plan.stages
    .filter(row => row.capacity is some(capacity) and capacity < row.load * (1.0 - 1e-9))
    .map(row => row.name)

  expect (plan.outlook is :short(_)) == not too_slow.is_empty()
  if plan.outlook is :short(shortfalls) {
    expect shortfalls.all(one => too_slow.has(one.stage) and 0.0 <= one.achievable < one.desired)
    for one in shortfalls {
      at = position(known, one.stage) else panic("a shortfall names a stage")
      expect_cause(one.cause, known[at], plan.stages[at].workers)
    }
  } else {
    // Nor is the rate promised while items may reach a stage whose capacity or ratio is unknown.
    unknown = plan.stages
      .filter(row => (row.capacity is none or row.output_ratio is none) and may_get_items(row))
      .map(row => row.name)

    expect plan.outlook == if unknown.is_empty() { :met } else { :unknown(unknown) }
    if unknown.is_empty() { expect plan.stages.all(row => row.is_load_complete) }
  }

  // Advice never spoils a pipeline that's doing all that's asked of it.
  is_healthy = plan.stages.all(row => row.condition is :starved | :blocked | :busy)
  if is_healthy and is_allowed_as_it_is(known, budget) {
    waiting = plan.stages.filter(row => row.output_ratio is none and may_get_items(row))
    expect plan.outlook
      == if waiting.is_empty() { :met } else { :unknown(waiting.map(row => row.name)) }
  }
}

fn may_get_items(row: StageAdvice) -> Bool { row.load > 0.0 or not row.is_load_complete }

fn expect_ratios(plan: Advice, known: [Known], linked: [Link]) {
  for at, row in plan.stages {
    Known { stage, was_measured, has_sent, .. } = known[at]
    fed = linked.filter(link => link.from == row.name and link.share > 0.0)
    if not has_sent and not fed.is_empty() {
      expect row.output_ratio == stage.assumed_ratio
    } else if was_measured {
      expect row.output_ratio is some(ratio) and (ratio > 0.0) == has_sent
    }

    // No stage is cut off, or shrinks on a guess, unless the user said that its items may be
    // dropped.
    if stage.assumed_ratio == 0.0 or not may_get_items(row) { continue }
    for link in fed {
      next = plan.stage(link.to) else panic("a link leads to a stage")
      expect may_get_items(next)
      if not has_sent and stage.assumed_ratio is none {
        to = position(known, link.to) else panic("a link leads to a stage")
        expect next.workers >= min(next.current, known[to].stage.max_workers)
      }
    }
  }
}

fn expect_cause(cause: Cause, limiting: Known, workers: Int) {
  is_at_maximum = workers == limiting.stage.max_workers
  expect (cause == :max_workers) == is_at_maximum
  expect (cause == :unmeasured) == (not is_at_maximum and not limiting.is_measured())
  is_whole_step = workers - limiting.stage.workers == limiting.stage.max_step
  expect (cause == :max_step) == (not is_at_maximum and not limiting.is_hung() and is_whole_step)
  if limiting.is_hung() and not is_at_maximum { expect cause == :diminishing_returns }
}
