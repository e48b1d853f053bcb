// Works out every stage's count, and the outlook. Nothing that it's given says how long a worker
// waited.

import ./advice { Cause, Outlook, Shortfall }
import ./allocation { Allocation, Limit, Request, Room }
import ./problem { Problem }
import ./stage { Tracker }
import ./topology { Load, Topology }

// Each list has an item for each stage. The outlook has a shortfall for each source with a limit.
// `rooms` is kept for its forecasts, so that they needn't be drawn again.
pub data Sizing {
  ratios: List<F64?>,
  loads: List<Load>,
  rooms: List<Room>,
  counts: List<Int>,
  limits: List<Limit?>,
  outlook: Outlook,
}

pub spec fn Sizing.has_size(self, size: Int) -> Bool {
  @ratios.size == size
    and @loads.size == size
    and @rooms.size == size
    and @counts.size == size
    and allocation.names_stages(@limits, size)
}

pub spec fn is_allowed_as_it_is(trackers: [Tracker], budget: Int) -> Bool {
  (every tracker in trackers { tracker.allows(tracker.stage.workers) })
    and trackers.sum(tracker => tracker.stage.workers) <= budget
}

// Whether an outlook that isn't short lists just the stages that items may reach, and whose
// capacity or ratio is unknown.
pub spec fn lists_unknown(
  told: Outlook,
  trackers: [Tracker],
  ratios: [F64?],
  loads: [Load],
) -> Bool {
  require ratios.size == trackers.size and loads.size == trackers.size

  match told {
    :met => every at, tracker in trackers { not is_unknown(tracker, ratios[at], loads[at]) }
    :unknown(names) => not names.is_empty() and every name: Text {
      names.has(name) == any at, tracker in trackers {
        tracker.stage.name == name and is_unknown(tracker, ratios[at], loads[at])
      }
    }
    :short(_) => true
  }
}

spec fn is_unknown(tracker: Tracker, ratio: F64?, load: Load) -> Bool {
  (tracker.results is none or ratio is none) and (load.rate != 0.0 or not load.is_complete)
}

// Whether a shortfall names this stage, with a cause that's true of it.
pub spec fn blames(shortfall: Shortfall, tracker: Tracker, count: Int) -> Bool {
  is_at_maximum = count == tracker.stage.max_workers
  shortfall.stage == tracker.stage.name
    and (shortfall.cause == :max_workers) == is_at_maximum
    and (shortfall.cause == :unmeasured) == (not is_at_maximum and not tracker.is_measured())
    and (shortfall.cause == :max_step)
      == (not is_at_maximum
        and not tracker.is_hung()
        and count == tracker.stage.workers + tracker.stage.max_step)
    and (is_at_maximum or not tracker.is_hung() or shortfall.cause == :diminishing_returns)
}

pub fn size_stages(
  topology: Topology,
  trackers: [Tracker],
  rates: [(Str, F64)],
  budget: Int,
) -> Sizing {
  proved require trackers.size == topology.size()
  claim if succeeds {
    identical(result.ratios, ratios_of(topology, trackers)) and result.has_size(trackers.size)
  }

  claim if succeeds {
    every at, count in result.counts { trackers[at].allows(count) }
  }

  claim if succeeds {
    every at, room in result.rooms {
      identical(room.curve, trackers[at].forecast())
        and (room.curve is none) == (trackers[at].results is none)
    }
  }

  claim if succeeds { result.counts.sum() <= budget }
  claim if succeeds and result.outlook is not :short(_) {
    every at, load in result.loads {
      if trackers[at].forecast() is some(curve) and load.rate != 0.0 {
        result.counts[at] > 0 and curve.covers(result.counts[at], load.rate)
      }
    }
  }

  claim if succeeds {
    lists_unknown(result.outlook, trackers, result.ratios, result.loads)
  }

  claim if succeeds and result.outlook is :short(shortfalls) {
    not shortfalls.is_empty() and every shortfall in shortfalls {
      any source in 0..trackers.size {
        any at in 0..trackers.size {
          shortfall.source == trackers[source].stage.name
            and result.limits[source]?.stage == at
            and topology.feeders(at, ratios_of(topology, trackers))[source]
            and blames(shortfall, trackers[at], result.counts[at])
            and result.counts[at] > 0
            and trackers[at].forecast() is some(curve)
            and not curve.covers(result.counts[at], result.loads[at].rate)
        }
      }
    }
  }

  claim if fails :held_out_of_bounds(_) | :budget_too_small(_) {
    not is_allowed_as_it_is(trackers, budget)
  }

  desired = desired_rates(topology, trackers, rates)
  ratios = ratios_of(topology, trackers)
  loads = topology.carry(desired, ratios)
  rooms = rooms_of(trackers, loads)

  needed = rooms.sum(room => i128(room.floor))
  if needed > budget { fail Problem.budget_too_small(needed) }

  request = Request { topology, desired, ratios, loads, rooms, budget }
  plan = allocation.allocate(request)
  counts = grown_early(request, trackers, plan)
  told = outlook(trackers, desired, ratios, loads, plan)
  Sizing { ratios, loads, rooms, counts, limits: plan.limits, outlook: told }
}

// While a held stage limits a source, the other stages grow for what it can carry once its hold
// ends. If they were only sized for it as it is, they'd be held in their turn, and would then hold
// it back.
//
// This only uses workers that the plan leaves over, and sets aside those that the held stages will
// need. No stage that's named as a limit changes, so the plan's outlook stays true.
fn grown_early(request: Request, trackers: [Tracker], plan: Allocation) -> List<Int> {
  proved require request.is_valid() and trackers.size == request.rooms.size
  proved require allocation.fits(plan.counts, request.rooms, request.budget)
  proved require allocation.names_stages(plan.limits, trackers.size)
  proved require every at, count in plan.counts { trackers[at].allows(count) }
  claim allocation.fits(result, request.rooms, request.budget)
  claim every at, count in plan.counts { count <= result[at] }
  claim if allocation.has_no_limit(plan.limits) { result == plan.counts }
  claim every limit in plan.limits {
    if limit is some(reached) { result[reached.stage] == plan.counts[reached.stage] }
  }

  if not is_limited_by_hold(trackers, plan.limits) { return plan.counts }

  // The held stages are given their later counts too, but keep their current ones for now.
  rooms = rooms_after_holds(request, trackers, plan)
  later = allocation.allocate(Request { ..request, rooms }).counts
  List.filled_by(trackers.size, at => {
    if trackers[at].is_measured() { later[at] } else { plan.counts[at] }
  })
}

fn is_limited_by_hold(trackers: [Tracker], limits: [Limit?]) -> Bool {
  proved require allocation.names_stages(limits, trackers.size)

  limits.any(limit => limit is some(one) and not trackers[one.stage].is_measured())
}

// The counts that each stage could have once the holds end, with none under its count in the plan.
// A limiting stage that isn't held stays at that.
fn rooms_after_holds(request: Request, trackers: [Tracker], plan: Allocation) -> List<Room> {
  proved require request.is_valid() and trackers.size == request.rooms.size
  proved require allocation.fits(plan.counts, request.rooms, request.budget)
  proved require allocation.names_stages(plan.limits, trackers.size)
  proved require every at, count in plan.counts { trackers[at].allows(count) }
  claim result.size == trackers.size and every at, room in result {
    room.floor == plan.counts[at]
      and if trackers[at].is_measured() { room.ceiling <= request.rooms[at].ceiling }
  }

  claim every limit in plan.limits {
    if limit is some(reached) and trackers[reached.stage].is_measured() {
      result[reached.stage].ceiling == plan.counts[reached.stage]
    }
  }

  is_limiting = allocation.limiting_stages(plan.limits)
  List.filled_by(trackers.size, at => {
    if not trackers[at].is_measured() {
      return trackers[at].choices_after_hold().into_room(request.loads[at].rate)
    }

    room = request.rooms[at]
    planned = plan.counts[at]
    Room { ..room, floor: planned, ceiling: if is_limiting[at] { planned } else { room.ceiling } }
  })
}

pub fn ratios_of(topology: Topology, trackers: [Tracker]) -> List<F64?> {
  proved require trackers.size == topology.size()

  List.filled_by(trackers.size, at => trackers[at].ratio(topology.feeds_another(at)))
}

// Each source's rate, and 0 for the other stages.
fn desired_rates(topology: Topology, trackers: [Tracker], rates: [(Str, F64)]) -> List<F64> {
  proved require trackers.size == topology.size()
  claim if succeeds {
    result.size == trackers.size and every rate in result { rate >= 0.0 }
  }

  var given = List<F64?>.filled(trackers.size, none)
  for (name, rate) in rates {
    source = topology.number_of(name)
    if not topology.is_source[source] { fail Problem.not_a_source(name) }
    if given[source] is not none { fail Problem.duplicate_rate(name) }
    if not (rate.is_finite() and rate >= 0.0) { fail Problem.bad_rate(name) }
    given[source] = rate
  }

  for at, rate in given {
    if topology.is_source[at] and rate is none {
      fail Problem.missing_rate(trackers[at].stage.name)
    }
  }

  given.map(rate => rate else 0.0)
}

fn rooms_of(trackers: [Tracker], loads: [Load]) -> List<Room> {
  proved require loads.size == trackers.size
  claim if succeeds {
    result.size == trackers.size and every at, room in result {
      trackers[at].allows(room.floor)
        and trackers[at].allows(room.ceiling)
        and identical(room.curve, trackers[at].forecast())
        and (room.curve is none) == (trackers[at].results is none)
    }
  }

  claim if every tracker in trackers { tracker.allows(tracker.stage.workers) } {
    if succeeds {
      result.sum(room => room.floor) <= trackers.sum(tracker => tracker.stage.workers)
    } else {
      fails :load_too_large(_)
    }
  }

  var rooms = List<Room>()
  for at, tracker in trackers {
    if not loads[at].rate.is_finite() { fail Problem.load_too_large(tracker.stage.name) }
    tracker.check_bounds()
    rooms.push(tracker.choices(loads[at]).into_room(loads[at].rate))
  }

  rooms
}

fn outlook(
  trackers: [Tracker],
  desired: [F64],
  ratios: [F64?],
  loads: [Load],
  plan: Allocation,
) -> Outlook {
  proved require desired.size == trackers.size
    and ratios.size == trackers.size
    and loads.size == trackers.size
  proved require plan.counts.size == trackers.size
    and allocation.names_stages(plan.limits, trackers.size)
  proved require every at, count in plan.counts { trackers[at].allows(count) }
  claim (result is not :short(_)) == allocation.has_no_limit(plan.limits)
  claim lists_unknown(result, trackers, ratios, loads)
  claim if result is :short(all) {
    not all.is_empty() and every shortfall in all {
      any source, tracker in trackers {
        shortfall.source == tracker.stage.name
          and plan.limits[source] is some(limit)
          and blames(shortfall, trackers[limit.stage], plan.counts[limit.stage])
      }
    }
  }

  var shortfalls = List<Shortfall>(), unknown = List<Text>()
  for at, tracker in trackers {
    is_known = tracker.results is not none and ratios[at] is not none
    if not is_known and not loads[at].is_nothing() { unknown.push(tracker.stage.name) }
    limit = plan.limits[at] else continue
    shortfalls.push(Shortfall {
      source: tracker.stage.name,
      desired: desired[at],
      achievable: limit.achievable(desired[at]),
      stage: trackers[limit.stage].stage.name,
      cause: cause_of(trackers[limit.stage], plan.counts[limit.stage], limit),
    })
  }

  if not shortfalls.is_empty() { return :short(shortfalls) }
  if unknown.is_empty() { :met } else { :unknown(unknown) }
}

fn cause_of(tracker: Tracker, workers: Int, limit: Limit) -> Cause {
  proved require workers > 0

  if workers == tracker.stage.max_workers { return :max_workers }
  if not tracker.is_measured() { return :unmeasured }
  if tracker.is_hung() { return :diminishing_returns }
  if workers - tracker.stage.workers == tracker.stage.max_step { return :max_step }
  if limit.could_gain { :budget } else { :diminishing_returns }
}
