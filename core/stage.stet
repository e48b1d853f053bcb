// One stage: what the user says of it, what it has reported, and the counts that it may be given.

import ./allocation { Room }
import ./curve { Curve, Point }
import ./meter { Meter, Report, Work }
import ./problem { Problem }
import ./results { Results }
import ./settings { Settings }
import ./topology { Load }

pub data Stage {
  name: Text,
  workers: Int,  // How many are running now.
  min_workers: Int = 1,
  max_workers: Int = Int.max_value(),
  assumed_ratio: F64? = none,       // Items out per item in, to use until that has been measured.
  max_step: Int = Int.max_value(),  // The most workers that it may gain or lose in one advice.
}

// A stage needs a worker, since one with none could never be measured again.
fn Stage.check(self) {
  if @workers < 1 { fail Problem.bad_workers(@name) }
  if not (1 <= @min_workers <= @max_workers) { fail Problem.bad_bounds(@name) }
  if @max_step < 1 { fail Problem.bad_max_step(@name) }
  if @assumed_ratio is some(ratio) and not (ratio.is_finite() and ratio >= 0.0) {
    fail Problem.bad_assumed_ratio(@name)
  }
}

// A bottleneck is too slow for the desired rate at its current count, even if it never had to wait.
// A stage that's fast enough is starved, blocked or busy, by where most of its time last went.
pub type Condition = unmeasured | bottleneck | starved | blocked | busy

pub type Tracker {
  pub readonly stage: Stage,
  pub readonly meter: Meter,
  pub readonly results: Results? = none,  // It's none until the stage is first measured.

  // The most items that a worker is taken to have in hand and not yet reported. It's a worker's
  // share of the last stretch measured, which would have held at least one whole batch.
  in_hand: F64 = 1.0,
} where stage.workers >= 1 and 1 <= stage.min_workers <= stage.max_workers and stage.max_step >= 1
  claim if @stage.assumed_ratio is some(ratio) { ratio.is_finite() and ratio >= 0.0 }
  claim if @is_measured() { @results is not none }

pub fn Tracker.new(take stage: Stage, settings: Settings) -> Tracker {
  proved require settings.is_valid()
  claim if succeeds { not result.is_measured() }

  stage.check()
  Tracker { stage, meter: Meter(settings) }
}

pub fn Tracker.observe(edit self, reports: [Report]) {
  if reports.any(report => not report.is_valid()) { fail Problem.negative_report(@stage.name) }

  // This means that the stage grew without a resize, so the result would go to the wrong count.
  if reports.size > @stage.workers { fail Problem.too_many_reports(@stage.name, @stage.workers) }

  @learn(Work.of(reports))
}

fn Tracker.learn(edit self, work: Work) {
  // A window of nothing but waiting mustn't even age the results, or use up any of the warm-up.
  if work == Work {} { return }

  @meter.add(work)
  cost = @meter.cost() else return
  @in_hand = max(@meter.latest_items() / F64(@stage.workers), 1.0)
  latest = Point { workers: @stage.workers, cost }
  if edit @results is some(known) {
    known.record(latest, @meter.settings)
  } else {
    @results = Results(latest)
  }
}

// Where most of the time in these reports went, if they have any.
pub fn activity_of(reports: [Report]) -> Condition? {
  busy = reports.sum(report => i128(report.busy.micros()))
  starved = reports.sum(report => i128(report.starved.micros()))
  blocked = reports.sum(report => i128(report.blocked.micros()))
  if busy + starved + blocked == 0 { return none }
  if busy >= max(starved, blocked) {
    :busy
  } else if starved >= blocked {
    :starved
  } else {
    :blocked
  }
}

pub fn Tracker.resize(edit self, workers: Int) {
  claim if succeeds { @stage.workers == workers }
  claim if @stage.workers != old @stage.workers { not @is_measured() }

  if workers < 1 { fail Problem.bad_workers(@stage.name) }
  if workers == @stage.workers { return }
  @stage.workers = workers
  @meter.restart_cost()
}

// Takes over the measurements from an earlier description of the same stage.
pub fn Tracker.inherit(edit self, earlier: Tracker) {
  claim if @stage.workers != earlier.stage.workers { not @is_measured() }

  self = Tracker { ..earlier, stage: @stage }
  if @stage.workers != earlier.stage.workers { @meter.restart_cost() }
}

// Whether two trackers know the same of their stage's speed, at this count and at others.
pub spec fn Tracker.knows_same_speed(self, other: Tracker) -> Bool {
  identical(@meter.for_cost, other.meter.for_cost)
    and identical(@results, other.results)
    and identical(@in_hand, other.in_hand)
}

// Whether the stage has enough measurements at its current count. Until it has, it's held.
pub fn Tracker.is_measured(self) -> Bool { @meter.is_measured() }

// Whether the stage is measured, but has stopped finishing its work. More workers wouldn't help it.
pub fn Tracker.is_hung(self) -> Bool { @meter.is_hung() }

// The items a second that a worker takes in while it's busy, if the stage is measured.
pub fn Tracker.true_rate(self) -> F64? { @meter.cost().map(cost => 1.0 / cost) }

// What the stage is expected to carry, which is all that an advice goes by. It's what has been
// learned, unless the stage has stalled: it's held, and has been busy for too long with too little
// to show for it. That isn't learned, since it's only a limit and not a measurement.
pub fn Tracker.forecast(self) -> Curve? {
  claim (result is none) == (@results is none)

  learned = (try @results).curve(@meter.settings.memory)
  if @is_measured() { return learned }
  workers = @stage.workers
  cost = @meter.least_cost(@in_hand * F64(workers))
  if F64(workers) / cost < learned.capacity(workers) { Curve(workers, cost) } else { learned }
}

// A stage that has sent nothing may be filling its first batch. So that isn't taken as a ratio of
// 0, if another stage would be sized by it.
pub fn Tracker.ratio(self, feeds_another: Bool) -> F64? {
  if feeds_another and not @meter.has_sent() { return @stage.assumed_ratio }
  @meter.ratio() else @stage.assumed_ratio
}

pub fn Tracker.condition(self, forecast: Curve?, load: Load, activity: Condition) -> Condition {
  curve = forecast else return :unmeasured
  if not @is_measured() { return :unmeasured }
  if curve.covers(@stage.workers, load.rate) { activity } else { :bottleneck }
}

// Whether a count is within the stage's bounds and its step, and is its current one if it lacks
// measurements. A hung stage only grows to its minimum.
pub spec fn Tracker.allows(self, count: Int) -> Bool {
  @stage.min_workers <= count <= @stage.max_workers
    and -@stage.max_step <= count - @stage.workers <= @stage.max_step
    and (@is_measured() or count == @stage.workers)
    and (not @is_hung() or count <= max(@stage.workers, @stage.min_workers))
}

// The stage's bounds, narrowed to one step from its current count, and to no needless growth if it
// has hung. They cross if it's more than a step outside them.
fn Tracker.next_bounds(self) -> (Int, Int) {
  Stage { workers, min_workers, max_workers, max_step, .. } = @stage
  most = if @is_hung() { workers.clamp(min_workers, max_workers) } else { max_workers }
  (max(min_workers, workers - max_step), workers + min(max_step, most - workers))
}

// Whether the stage allows any count.
pub spec fn Tracker.has_choices(self) -> Bool {
  if @is_measured() { @next_bounds().0 <= @next_bounds().1 } else { @allows(@stage.workers) }
}

// Fails if every count would break a rule.
pub fn Tracker.check_bounds(self) {
  claim if succeeds { @has_choices() }

  Stage { workers, min_workers, max_workers, .. } = @stage
  if @is_measured() {
    (low, high) = @next_bounds()
    if low > high { fail Problem.too_far_out_of_bounds(@stage.name) }
  } else if not (min_workers <= workers <= max_workers) {
    fail Problem.held_out_of_bounds(@stage.name)
  }
}

// The counts that a stage may be given in one advice, and its forecast.
pub data Choices { low: Int, high: Int, curve: Curve?, min_gain: F64 } where 0 < low <= high

// The stage's count for this many items a second, if nothing else limits it.
pub fn Choices.most_useful(self, rate: F64) -> Int {
  claim @low <= result <= @high

  if @low == @high { return @low }
  curve = @curve else return @low
  curve.most_useful(rate, @low, @high, @min_gain)
}

// The counts that are worth having for this many items a second.
pub fn Choices.into_room(take self, rate: F64) -> Room {
  Room { floor: @low, ceiling: @most_useful(rate), curve: @curve }
}

pub fn Tracker.choices(self, load: Load) -> Choices {
  proved require @has_choices()
  claim @allows(result.low) and @allows(result.high) and identical(result.curve, @forecast())
  claim (result.curve is none) == (@results is none)

  workers = @stage.workers
  if not @is_measured() { return @choices_between(workers, workers) }

  // The part of a load that isn't known may need all the workers that the stage has.
  (low, high) = @next_bounds()
  @choices_between(if load.is_complete { low } else { workers.clamp(low, high) }, high)
}

// The counts that a held stage may grow to, in the first advice after its hold.
pub fn Tracker.choices_after_hold(self) -> Choices {
  proved require @allows(@stage.workers)

  @choices_between(@stage.workers, @next_bounds().1)
}

fn Tracker.choices_between(self, low: Int, high: Int) -> Choices {
  proved require 0 < low <= high

  Choices { low, high, curve: @forecast(), min_gain: @meter.settings.min_gain }
}
