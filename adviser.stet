// Works out how many workers every stage of a branching pipeline needs, in one pass.
//
// Describe the pipeline to an Adviser, pass it the workers' reports with `observe`, and ask it to
// `advise`. Whenever a stage's count really changes, tell it with `apply` or `resize`, so that it
// can learn from the result.

pub module

import ./core/advice
import ./core/allocation { Allocation, Limit, Request, Room }
import ./core/meter
import ./core/problem
import ./core/settings
import ./core/stage { Tracker }
import ./core/topology { Load, Topology }

pub type Stage = stage.Stage
pub type Link = topology.Link
pub type Settings = settings.Settings
pub type Report = meter.Report
pub type Advice = advice.Advice
pub type StageAdvice = advice.StageAdvice
pub type Condition = stage.Condition
pub type Outlook = advice.Outlook
pub type Shortfall = advice.Shortfall
pub type Cause = advice.Cause
pub type Problem = problem.Problem

pub type Adviser { topology: Topology, trackers: List<Tracker>, options: Settings }

// The links can branch and join, but not form a cycle. A stage that no link leads to is a source.
pub fn Adviser.new(stages: [Stage], links: [Link], options: Settings = Settings {}) -> Adviser
    fails Problem {
  settings.check(options)
  Adviser {
    topology: Topology(stages.map(described => described.name), links),
    trackers: stages.map(described => Tracker(described, options)),
    options,
  }
}

// Replaces the description, such as when a bound or a share changes. A stage that keeps its name
// keeps its measurements, and is resized if its count is different.
pub fn Adviser.revise(edit self, stages: [Stage], links: [Link]) fails Problem {
  var revised = Adviser(stages, links, @options)
  for edit tracker in revised.trackers {
    if @topology.find(tracker.stage.name) is some(at) { tracker.inherit(@trackers[at]) }
  }

  self = revised
}

// Takes one window's reports from a stage, with one for each worker that answered. The whole window
// has to have run at the stage's current count.
pub fn Adviser.observe(edit self, name: Str, reports: [Report]) fails Problem {
  @trackers[@topology.number_of(name)].observe(reports)
}

// Records that a stage now runs this many workers.
pub fn Adviser.resize(edit self, name: Str, workers: Int) fails Problem {
  @trackers[@topology.number_of(name)].resize(workers)
}

// Records that every stage now runs its advised count.
pub fn Adviser.apply(edit self, plan: Advice) fails Problem {
  var resized = self
  for row in plan.stages { resized.resize(row.name, row.workers) }
  self = resized
}

// Drops all that's been measured of a stage, such as after its code or its hardware has changed.
pub fn Adviser.forget(edit self, name: Str) fails Problem {
  at = @topology.number_of(name)
  @trackers[at] = Tracker(@trackers[at].stage, @options)
}

// Advises a worker count for every stage. `rates` has the items per second that each source should
// take in, and `budget` is the most workers that the stages may have between them.
pub fn Adviser.advise(self, rates: [(Str, F64)], budget: Int) -> Advice fails Problem {
  claim if succeeds {
    result.stages.size == @trackers.size and every at, row in result.stages {
      row.name == @trackers[at].stage.name and @trackers[at].allows(row.workers)
    }
  }

  claim if succeeds { result.stages.sum(row => row.workers) <= budget }

  desired = @desired_rates(rates)
  ratios = @trackers.map(tracker => tracker.ratio())
  loads = @topology.carry(desired, ratios)
  rooms = @rooms(loads)

  needed = rooms.sum(room => i128(room.floor))
  if needed > budget { fail Problem.budget_too_small(needed) }

  plan = allocation.allocate(Request { topology: @topology, desired, ratios, rooms, budget })
  Advice {
    stages: List.filled_by(
      @trackers.size,
      at => describe(@trackers[at], loads[at], plan.counts[at]),
    ),
    outlook: @outlook(desired, loads, plan),
  }
}

// Each source's rate, and 0 for the other stages.
fn Adviser.desired_rates(self, rates: [(Str, F64)]) -> List<F64> {
  var given = List<F64?>.filled(@trackers.size, none)
  for (name, rate) in rates {
    source = @topology.number_of(name)
    if not @topology.is_source[source] { fail Problem.not_a_source(name) }
    if given[source] is not none { fail Problem.duplicate_rate(name) }
    if not (rate.is_finite() and rate >= 0.0) { fail Problem.bad_rate(name) }
    given[source] = rate
  }

  for at, rate in given {
    if @topology.is_source[at] and rate is none { fail Problem.missing_rate(@name_of(at)) }
  }

  given.map(rate => rate else 0.0)
}

fn Adviser.rooms(self, loads: [Load]) -> List<Room> {
  claim if succeeds {
    result.size == @trackers.size and every at, room in result {
      @trackers[at].allows(room.floor) and @trackers[at].allows(room.ceiling)
    }
  }

  var rooms = List<Room>()
  for at, tracker in @trackers {
    if not loads[at].rate.is_finite() { fail Problem.load_too_large(tracker.stage.name) }
    rooms.push(tracker.room(loads[at]))
  }

  rooms
}

fn describe(tracker: Tracker, load: Load, workers: Int) -> StageAdvice {
  StageAdvice {
    name: tracker.stage.name,
    workers,
    current: tracker.stage.workers,
    condition: tracker.condition(load),
    load: load.rate,
    is_load_complete: load.is_complete,
    true_rate: tracker.meter.cost().map(cost => 1.0 / cost),
    output_ratio: tracker.ratio(),
    capacity: tracker.curve.map(curve => curve.capacity(workers)),
  }
}

fn Adviser.outlook(self, desired: [F64], loads: [Load], plan: Allocation) -> Outlook {
  var shortfalls = List<Shortfall>(), unknown = List<Text>()
  for at, tracker in @trackers {
    if tracker.curve is none and not loads[at].is_nothing() { unknown.push(tracker.stage.name) }
    limit = plan.limits[at] else continue
    shortfalls.push(Shortfall {
      source: tracker.stage.name,
      desired: desired[at],
      achievable: desired[at] * limit.fraction,
      stage: @name_of(limit.stage),
      cause: cause_of(@trackers[limit.stage], plan.counts[limit.stage], limit),
    })
  }

  if not shortfalls.is_empty() { return :short(shortfalls) }
  if unknown.is_empty() { :met } else { :unknown(unknown) }
}

fn cause_of(tracker: Tracker, workers: Int, limit: Limit) -> Cause {
  if workers == tracker.stage.max_workers { return :max_workers }
  if not tracker.is_measured() { return :unmeasured }
  if limit.is_at_ceiling { :diminishing_returns } else { :budget }
}

fn Adviser.name_of(self, at: Size) -> Str { @trackers[at].stage.name }
