// Works out how many workers every stage of a branching pipeline needs, in one pass.
//
// Describe the pipeline to an Adviser, pass it the workers' reports with `observe`, and ask it to
// `advise`. Whenever a stage's count really changes, tell it with `apply` or `resize`, so that it
// can learn from the result.

pub module

// A panic would end the program that imports this.
must only panic explicitly

import ./core/account { Account }
import ./core/advice
import ./core/curve { Curve }
import ./core/headroom
import ./core/meter
import ./core/problem
import ./core/settings
import ./core/sizing { Sizing }
import ./core/stage { Tracker, activity_of }
import ./core/stretches
import ./core/topology { Load, Topology }

pub type Stage = stage.Stage
pub type Link = topology.Link
pub type Settings = settings.Settings
pub type Report = meter.Report
pub type Advice = advice.Advice
pub type StageAdvice = advice.StageAdvice
pub type Condition = stage.Condition
pub type Outlook = advice.Outlook
pub type Shortfall = advice.Shortfall
pub type Cause = advice.Cause
pub type Problem = problem.Problem

// `activities` has where most of each stage's time last went. It's all that's kept of time spent
// waiting, and it's apart from the trackers so that the sizing never sees it.
pub type Adviser {
  topology: Topology,
  trackers: List<Tracker>,
  activities: List<Condition>,
  options: Settings,
}
  claim @trackers.size == @topology.size() and @activities.size == @topology.size()
  claim @topology.numbers_just(@trackers.map(tracker => tracker.stage.name))
  claim @options.is_valid()
  claim every activity in @activities { activity is :starved | :blocked | :busy }

  // Every stage goes by the settings that the adviser was made with. It isn't told the headroom, so
  // its plain count can't depend on that.
  claim every tracker in @trackers {
    identical(tracker.meter.settings, @options.without_headroom())
  }
  claim every pub method { identical(@options, old @options) }

  // Only `revise` changes the links.
  claim every pub method except [revise] { identical(@topology, old @topology) }

  // A refused call changes nothing.
  claim every pub method {
    if fails { identical(self, old self) }
  }

// Each method claims what it does to these, so they follow from the user's calls alone.
spec fn Adviser.accounts(self) -> [Account] { @trackers.map(tracker => account_of(tracker)) }

spec fn Adviser.is_fed_by(self, name: Str, at: Size) -> Bool {
  require at < @trackers.size

  feeds = @topology.feeders(at, sizing.ratios_of(@topology, @trackers))
  any source, tracker in @trackers { tracker.stage.name == name and feeds[source] }
}

spec fn account_of(tracker: Tracker) -> Account {
  Account {
    stage: tracker.stage,
    warm_up_used: tracker.meter.warm_up_used,
    stretches: tracker.meter.for_cost.count(),
    items: tracker.meter.for_cost.pending.items,
    busy_micros: tracker.meter.for_cost.pending.amount,
    stretch_micros: tracker.meter.for_cost.latest.amount,
    was_measured: tracker.results is not none,
    has_sent: tracker.meter.has_sent(),
  }
}

// Whether two advisers are the same, apart from which stages they'd call starved, blocked or busy.
pub spec fn Adviser.is_same_but_for_waiting(self, other: Adviser) -> Bool {
  identical(@topology, other.topology)
    and identical(@trackers, other.trackers)
    and identical(@options, other.options)
}

// Whether two advisers are the same, apart from their `headroom` and `tolerance`.
pub spec fn Adviser.is_same_but_for_headroom(self, other: Adviser) -> Bool {
  identical(@topology, other.topology)
    and identical(@trackers, other.trackers)
    and identical(@activities, other.activities)
    and identical(other.options, Settings {
      ..@options,
      headroom: other.options.headroom,
      tolerance: other.options.tolerance,
    })
}

pub spec fn Adviser.has_headroom(self) -> Bool { @options.headroom != 0.0 }

pub spec fn Adviser.is_warming_up(self, name: Str) -> Bool {
  any one in @accounts() { one.stage.name == name and one.is_warming_up(@options) }
}

// The links can branch and join, but not form a cycle. A stage that no link leads to is a source.
pub fn Adviser.new(stages: [Stage], links: [Link], options: Settings = Settings {}) -> Adviser
    fails Problem {
  claim never panics
  claim terminates
  claim if succeeds { result.topology.links_just(links) }
  claim if succeeds {
    identical(result.options, options)
      and result.accounts().size == stages.size
      and every at, described in stages {
        identical(result.accounts()[at], Account.fresh(described))
      }
  }

  settings.check(options)
  plain = options.without_headroom()
  Adviser {
    topology: Topology(stages.map(described => described.name), links),
    trackers: stages.map(described => Tracker(described, plain)),
    activities: List.filled(stages.size, Condition.busy),
    options,
  }
}

// Replaces the description, such as when a bound or a share changes. A stage that keeps its name
// keeps its measurements, and is resized if its count is different.
pub fn Adviser.revise(edit self, stages: [Stage], links: [Link]) fails Problem {
  claim never panics
  claim terminates
  claim if succeeds { @topology.links_just(links) }
  claim if succeeds {
    @accounts().size == stages.size and every at, described in stages {
      identical(
        @accounts()[at],
        match (old self).accounts().first_where(one => one.stage.name == described.name) {
          some(earlier) => earlier.revised(described)
          none => Account.fresh(described)
        },
      )
    }
  }

  var revised = Adviser(stages, links, @options)
  inherit(edit revised.trackers, @topology, @trackers)
  revised.activities = stages.map(described => {
    if @topology.find(described.name) is some(at) { @activities[at] } else { Condition.busy }
  })

  self = revised
}

fn inherit(edit trackers: List<Tracker>, earlier_topology: Topology, earlier: [Tracker]) {
  proved require earlier.size == earlier_topology.size()
  claim trackers.size == old trackers.size and every at, tracker in old trackers {
    match earlier_topology.find(tracker.stage.name) {
      some(found) => identical(trackers[at].meter.settings, earlier[found].meter.settings)
        and identical(account_of(trackers[at]), account_of(earlier[found]).revised(tracker.stage))
      none => identical(trackers[at], tracker)
    }
  }

  for edit tracker in trackers {
    if earlier_topology.find(tracker.stage.name) is some(at) { tracker.inherit(earlier[at]) }
  }
}

// Takes one window's reports from a stage, with one for each worker that answered. The whole window
// has to have run at the stage's current count.
pub fn Adviser.observe(edit self, name: Str, reports: [Report]) fails Problem {
  spec before = (old self).accounts()

  claim never panics except [stretches.sum_of]
  claim terminates
  claim succeeds
    == (reports.all(report => report.is_valid())
      and before.any(one => one.stage.name == name and reports.size <= one.stage.workers))
  claim if succeeds {
    @accounts().size == before.size and every at, one in before {
      identical(
        @accounts()[at],
        if one.stage.name == name { one.observed(reports, @options) } else { one },
      )
    }
  }

  // A window of nothing but waiting teaches nothing, and doesn't age what was learned.
  claim if reports.all(
    report => report.items_in == 0 and report.items_out == 0 and report.busy == 0s
  ) {
    @is_same_but_for_waiting(old self)
  }

  // Nor does a window teach anything of the speed of a stage that's warming up.
  claim if (old self).is_warming_up(name) {
    every at, tracker in old @trackers { @trackers[at].knows_same_speed(tracker) }
  }

  at = @topology.number_of(name)
  @trackers[at].observe(reports)
  if activity_of(reports) is some(activity) { @activities[at] = activity }
}

// Records that a stage now runs this many workers.
pub fn Adviser.resize(edit self, name: Str, workers: Int) fails Problem {
  spec before = (old self).accounts()

  claim never panics
  claim terminates
  claim succeeds == (workers >= 1 and before.any(one => one.stage.name == name))
  claim if succeeds {
    @accounts().size == before.size
      and every at, one in before { identical(@accounts()[at], one.resized(name, workers)) }
  }

  @trackers[@topology.number_of(name)].resize(workers)
}

// Records that every stage now runs its advised count.
pub fn Adviser.apply(edit self, plan: Advice) fails Problem {
  spec before = (old self).accounts()

  claim never panics
  claim terminates
  claim succeeds
    == plan.stages.all(row => row.workers >= 1 and before.any(one => one.stage.name == row.name))
  claim if succeeds {
    @accounts().size == before.size
      and every at, one in before { identical(@accounts()[at], one.applied(plan.stages)) }
  }

  @trackers = resized(@topology, @trackers, plan.stages)
}

fn resized(numbering: Topology, trackers: [Tracker], rows: [StageAdvice]) -> List<Tracker> {
  proved require trackers.size == numbering.size()
  proved require numbering.numbers_just(trackers.map(tracker => tracker.stage.name))
  claim succeeds == rows.all(row => row.workers >= 1 and numbering.find(row.name) is not none)
  claim if succeeds { are_resized(result, trackers, rows) }

  var changed = copy trackers
  for done, row in rows {
    invariant are_resized(changed, trackers, rows[..done])

    changed[numbering.number_of(row.name)].resize(row.workers)
  }

  changed
}

spec fn are_resized(changed: [Tracker], trackers: [Tracker], rows: [StageAdvice]) -> Bool {
  changed.size == trackers.size and every at, tracker in trackers {
    changed[at].stage.name == tracker.stage.name
      and identical(changed[at].meter.settings, tracker.meter.settings)
      and identical(account_of(changed[at]), account_of(tracker).applied(rows))
  }
}

// Drops all that's been measured of a stage, such as after its code or its hardware has changed.
pub fn Adviser.forget(edit self, name: Str) fails Problem {
  spec before = (old self).accounts()

  claim never panics
  claim terminates
  claim succeeds == before.any(one => one.stage.name == name)
  claim if succeeds {
    @accounts().size == before.size and every at, one in before {
      identical(
        @accounts()[at],
        if one.stage.name == name { Account.fresh(one.stage) } else { one },
      )
    }
  }

  at = @topology.number_of(name)
  @trackers[at] = Tracker(@trackers[at].stage, @options.without_headroom())
  @activities[at] = :busy
}

// Advises a worker count for every stage. `rates` has the items per second that each source should
// take in, and `budget` is the most workers that the stages may have between them.
pub fn Adviser.advise(self, rates: [(Str, F64)], budget: Int) -> Advice fails Problem {
  claim never panics
  claim terminates
  claim if succeeds {
    result.stages.size == @accounts().size and every at, one in @accounts() {
      result.stages[at].name == one.stage.name
        and result.stages[at].current == one.stage.workers
        and one.allows(result.stages[at].workers, @options)
    }
  }

  claim if succeeds { result.stages.sum(row => row.workers) <= budget }

  // A stage that's known to be too slow is never passed over.
  claim if succeeds and result.outlook is not :short(_) {
    every row in result.stages { row.load == 0.0 or not row.is_too_slow() }
  }

  // A stage that feeds another and has yet to send anything has just the ratio that was assumed.
  claim if succeeds {
    every at, one in @accounts() {
      if @topology.feeds_another(at) and not one.has_sent {
        identical(result.stages[at].output_ratio, one.stage.assumed_ratio)
      }
    }
  }

  // The rate isn't promised while items may reach a stage whose capacity or ratio is unknown.
  claim if succeeds and result.outlook is :met {
    every row in result.stages { not row.is_unknown() }
  }

  claim if succeeds and result.outlook is :unknown(names) {
    not names.is_empty() and every row in result.stages { names.has(row.name) == row.is_unknown() }
  }

  // Each shortfall names a stage that's too slow, and that its source feeds. Its cause is the first
  // of these that applies:
  // - `:max_workers`, if the stage is advised its maximum.
  // - `:unmeasured`, if it's held.
  // - `:diminishing_returns`, if it has hung.
  // - `:max_step`, if it's advised to grow by its whole step.
  // - `:budget` or `:diminishing_returns`. The claim doesn't say which.
  claim if succeeds and result.outlook is :short(shortfalls) {
    not shortfalls.is_empty() and every shortfall in shortfalls {
      any at, one in @accounts() {
        one.is_blamed_by(shortfall, result.stages[at].workers, @options)
          and result.stages[at].is_too_slow()
          and @is_fed_by(shortfall.source, at)
      }
    }
  }

  // A stage is called unmeasured just if it is, and lacks a capacity just if it always has been.
  claim if succeeds {
    every at, one in @accounts() {
      (result.stages[at].condition == :unmeasured) == not one.has_enough(@options)
        and (result.stages[at].capacity is not none) == one.was_measured
    }
  }

  // Bounds and budget are never the reason for a refusal, if the pipeline keeps to them as it is.
  claim if fails :held_out_of_bounds(_) | :budget_too_small(_) {
    not sizing.is_allowed_as_it_is(@trackers, budget)
  }

  // Nor is a step, unless it really can't bring the stage that's named within its bounds.
  claim if fails :too_far_out_of_bounds(name) {
    any one in @accounts() { one.stage.name == name and one.is_stranded() }
  }

  sized = sizing.size_stages(@topology, @trackers, rates, budget)
  counts = headroom.with_spare(@topology, @trackers, sized, @options, budget)
  Advice { stages: rows_of(@trackers, @activities, sized, counts), outlook: sized.outlook }
}

// `counts` has the spare workers, and `sized` doesn't.
fn rows_of(
  trackers: [Tracker],
  activities: [Condition],
  sized: Sizing,
  counts: [Int],
) -> List<StageAdvice> {
  proved require sized.has_size(trackers.size) and activities.size == trackers.size
  proved require every activity in activities { activity is :starved | :blocked | :busy }
  proved require counts.size == trackers.size
    and every at, count in counts { 0 < sized.counts[at] <= count }
  claim result.size == trackers.size and every at, row in result {
    describes(
      row,
      trackers[at],
      sized.rooms[at].curve,
      sized.ratios[at],
      sized.loads[at],
      counts[at],
    )
      and row.condition
        == trackers[at].condition(sized.rooms[at].curve, sized.loads[at], activities[at])
      and row.spare == counts[at] - sized.counts[at]
  }

  List.filled_by(trackers.size, at => {
    tracker = trackers[at]
    forecast = sized.rooms[at].curve
    load = sized.loads[at]
    StageAdvice {
      name: tracker.stage.name,
      workers: counts[at],
      current: tracker.stage.workers,
      condition: tracker.condition(forecast, load, activities[at]),
      load: load.rate,
      is_load_complete: load.is_complete,
      true_rate: tracker.true_rate(),
      output_ratio: sized.ratios[at],
      capacity: forecast.map(curve => curve.capacity(counts[at])),
      spare: counts[at] - sized.counts[at],
    }
  })
}

spec fn describes(
  row: StageAdvice,
  tracker: Tracker,
  forecast: Curve?,
  ratio: F64?,
  load: Load,
  workers: Int,
) -> Bool {
  row.name == tracker.stage.name
    and row.workers == workers
    and row.current == tracker.stage.workers
    and (row.condition == :unmeasured) == (forecast is none or not tracker.is_measured())
    and identical(row.load, load.rate)
    and row.is_load_complete == load.is_complete
    and identical(row.true_rate, tracker.true_rate())
    and identical(row.output_ratio, ratio)
    and (row.capacity is none) == (forecast is none)
    and workers > 0
    and if forecast is some(curve) { identical(row.capacity, some(curve.capacity(workers))) }
}
