// Shares a budget of workers among all the stages at once.
//
// Every source rises toward its desired rate at the same pace, and each stage gets the fewest
// workers that keep up. When a stage can go no further, the sources that feed it stop there, and
// the others go on rising. So a limit on one branch doesn't hold back sources that never use it.

import ./curve { Curve, rounding_slack }
import ./topology { Load, Topology }

// The counts that a stage may be given. Without a curve, it stays at its floor and limits nothing.
pub data Room { floor: Int, ceiling: Int, curve: Curve? } where 0 < floor <= ceiling

// The stage that holds a source back, and the fraction of its desired rate that the source gets.
// `could_gain` says that its ceiling would carry more, so it's the budget that ran out. Being under
// the ceiling doesn't show that, since the last workers may add only a rounding error.
pub data Limit { stage: Size, fraction: F64, is_at_ceiling: Bool, could_gain: Bool }

// The rate that a source gets under this limit.
pub fn Limit.achievable(self, desired: F64) -> F64 {
  // A fraction of the very smallest floats can round back up to the whole.
  min(desired * @fraction, desired.nextafter(0.0))
}

// Flags each stage that's named in a limit.
pub fn limiting_stages(limits: [Limit?]) -> List<Bool> {
  proved require names_stages(limits, limits.size)
  claim result.size == limits.size and every limit in limits {
    if limit is some(reached) { result[reached.stage] }
  }

  var is_limiting = List.filled(limits.size, false)
  for limit in limits {
    if limit is some(reached) { is_limiting[reached.stage] = true }
  }

  is_limiting
}

// Both lists have an item for each stage. Only a source that falls short has a limit.
pub data Allocation { counts: List<Int>, limits: List<Limit?> }

// A stage's load from the sources that have stopped, and from the others at their desired rates.
data Demand { stopped: F64, rising: F64 }

// `desired` has each source's rate, and 0 for the other stages. `loads` is what those rates lead
// to.
pub data Request {
  topology: read Topology,
  desired: [F64],
  ratios: [F64?],
  loads: [Load],
  rooms: [Room],
  budget: Int,
}

pub spec fn Request.is_valid(self) -> Bool {
  @rooms.size == @topology.size()
    and @desired.size == @rooms.size
    and @ratios.size == @rooms.size
    and (every rate in @desired { rate >= 0.0 })
    and identical(@loads, @topology.carry(@desired, @ratios))
}

// Whether every stage has a count within its room, and they add up to no more than the budget.
pub spec fn fits(counts: [Int], rooms: [Room], budget: Int) -> Bool {
  counts.size == rooms.size
    and (every stage, room in rooms { room.floor <= counts[stage] <= room.ceiling })
    and counts.sum() <= budget
}

// Whether each stage has at least as many workers in `more` as in `fewer`.
spec fn is_at_least(more: [Int], fewer: [Int]) -> Bool {
  more.size == fewer.size and every stage, count in fewer { count <= more[stage] }
}

// Whether there's a place for each stage's limit, and each limit names a stage.
pub spec fn names_stages(limits: [Limit?], size: Int) -> Bool {
  limits.size == size and every limit in limits {
    if limit is some(reached) { reached.stage < size }
  }
}

// Whether each stage that has a curve can carry all that reaches it at the desired rates.
pub spec fn carries_all(request: Request, counts: [Int]) -> Bool {
  require request.is_valid() and counts.size == request.rooms.size

  every stage, load in request.loads {
    if request.rooms[stage].curve is some(curve) and load.rate != 0.0 {
      counts[stage] > 0 and curve.covers(counts[stage], load.rate)
    }
  }
}

// Whether the stage that a limit names is too slow for its load, and is at its ceiling just if the
// limit says so.
pub spec fn is_to_blame(limit: Limit, room: Room, count: Int, load: Load) -> Bool {
  count > 0
    and room.curve is some(curve)
    and not curve.covers(count, load.rate)
    and limit.is_at_ceiling == (count == room.ceiling)
}

// Whether a source is known to send items to a stage.
pub spec fn Request.sends(self, source: Size, stage: Size) -> Bool {
  require @is_valid() and source < @rooms.size and stage < @rooms.size

  @desired[source] > 0.0 and @topology.feeders(stage, @ratios)[source]
}

// Whether a source's limit, if it has one, names a stage that it feeds and that's to blame.
pub spec fn is_explained(request: Request, plan: Allocation, source: Size) -> Bool {
  require request.is_valid() and source < request.rooms.size
  require plan.counts.size == request.rooms.size and names_stages(plan.limits, request.rooms.size)

  limit = plan.limits[source] else return true
  request.sends(source, limit.stage)
    and is_to_blame(
      limit,
      request.rooms[limit.stage],
      plan.counts[limit.stage],
      request.loads[limit.stage],
    )
}

pub spec fn has_no_limit(limits: [Limit?]) -> Bool {
  every limit in limits { limit is none }
}

pub fn allocate(request: Request) -> Allocation {
  proved require request.is_valid()
  proved require request.rooms.sum(room => room.floor) <= request.budget
  claim fits(result.counts, request.rooms, request.budget)
  claim names_stages(result.limits, request.rooms.size)
  claim if has_no_limit(result.limits) { carries_all(request, result.counts) }
  claim every source in 0..request.rooms.size { is_explained(request, result, source) }
  claim terminates

  rooms = request.rooms
  var plan = Allocation {
    counts: rooms.map(room => room.floor),
    limits: List<Limit?>.filled(rooms.size, none),
  }

  raise_sources(request, none, edit plan)
  if plan.counts.sum(count => i128(count)) == request.budget { return plan }

  // When stages tie, the workers that are left may be too few for all of them, but enough for one
  // source. So each source gets a try alone. One that gains may free another's limiting stage, so
  // this goes on until the counts stay the same.
  loop {
    invariant every source, limit in plan.limits {
      if limit?.is_at_ceiling == true { is_explained(request, plan, source) }
    }

    decreases request.budget - plan.counts.sum()

    before = copy plan.counts
    for source in 0..rooms.size {
      invariant is_at_least(plan.counts, before)

      // A gain may outdate any limit that isn't a ceiling, but the last round renews them all.
      invariant every other, one in plan.limits {
        if one?.is_at_ceiling == true or (other < source and plan.counts == before) {
          is_explained(request, plan, other)
        }
      }

      limit = plan.limits[source] else continue
      if limit.is_at_ceiling { continue }
      plan.limits[source] = none

      // If no other source is short, they all try together, which checks the whole of each load.
      is_last = plan.limits.all(other => other is none)
      raise_sources(request, if is_last { none } else { source }, edit plan)
    }

    if plan.counts == before { return plan }
  }
}

// A source rises while it has no limit. But if `alone` names one, the others keep the rates that
// they have, since lowering one would leave its workers idle.
fn is_rising(source: Size, limits: [Limit?], alone: Size?) -> Bool {
  proved require source < limits.size

  limits[source] is none and (alone is none or alone == source)
}

// Raises the rising sources, until each has its desired rate or a limit.
fn raise_sources(request: Request, alone: Size?, edit plan: Allocation) {
  proved require request.is_valid() and names_stages(plan.limits, request.rooms.size)
  proved require fits(plan.counts, request.rooms, request.budget)
  claim fits(plan.counts, request.rooms, request.budget)
  claim names_stages(plan.limits, request.rooms.size)
  claim is_at_least(plan.counts, old plan.counts)
  claim every source, limit in old plan.limits {
    if limit is not none { identical(plan.limits[source], limit) }
  }

  claim if alone is none and has_no_limit(plan.limits) { carries_all(request, plan.counts) }
  claim every source, limit in old plan.limits {
    if limit is none { is_explained(request, plan, source) }
  }

  claim terminates

  Request { rooms, budget, .. } = request

  // Each pass stops at least one source.
  loop {
    // A stage that has become a limit gets no more rising demand, so its count stays as it is.
    invariant every source, earlier in old plan.limits {
      if earlier is none and plan.limits[source] is some(limit) {
        is_explained(request, plan, source) and not is_fed(request, plan.limits, alone, limit.stage)
      }
    }

    decreases plan.limits.count(limit => limit is none)

    demands = demands_of(request, plan.limits, alone)
    most = staff(rooms, plan.counts, demands, 1.0, budget)
      else staff_for_highest_fraction(rooms, plan.counts, demands, budget)
    limit = tightest(rooms, most, demands, request.loads) else {
      plan.counts = most
      return
    }

    plan.counts = trimmed(rooms, plan.counts, most, demands, limit)
    stop_feeders(request, alone, limit, edit plan.limits)
  }
}

// Whether a rising source sends any items to this stage.
spec fn is_fed(request: Request, limits: [Limit?], alone: Size?, stage: Size) -> Bool {
  require request.is_valid() and limits.size == request.rooms.size and stage < limits.size

  any source in 0..limits.size {
    request.sends(source, stage) and is_rising(source, limits, alone)
  }
}

// Gives the limit to each rising source that feeds its stage.
fn stop_feeders(request: Request, alone: Size?, limit: Limit, edit limits: List<Limit?>) {
  proved require request.is_valid()
    and limits.size == request.rooms.size
    and limit.stage < limits.size
  proved require is_fed(request, limits, alone, limit.stage)
  claim limits.count(one => one is none) < (old limits).count(one => one is none)
  claim limits.size == old limits.size and every source in 0..limits.size {
    identical(
      limits[source],
      if request.sends(source, limit.stage) and is_rising(source, old limits, alone) {
        some(limit)
      } else {
        (old limits)[source]
      },
    )
  }

  for source, feeds in request.topology.feeders(limit.stage, request.ratios) {
    if feeds and request.desired[source] > 0.0 and is_rising(source, limits, alone) {
      limits[source] = limit
    }
  }
}

fn demands_of(request: Request, limits: [Limit?], alone: Size?) -> List<Demand> {
  proved require request.is_valid() and limits.size == request.rooms.size
  claim result.size == request.rooms.size
  claim every stage, demand in result {
    demand.rising == 0.0 or is_fed(request, limits, alone, stage)
  }

  claim if alone is none and has_no_limit(limits) {
    every stage, load in request.loads {
      result[stage].stopped == 0.0 and identical(result[stage].rising, load.rate)
    }
  }

  Request { topology, desired, ratios, .. } = request
  var stopped = List.filled(desired.size, 0.0), rising = copy desired
  for source, limit in limits {
    if is_rising(source, limits, alone) { continue }
    stopped[source] = desired[source] * (limit?.fraction else 1.0)
    rising[source] = 0.0
  }

  stopped_loads = topology.carry(stopped, ratios)
  rising_loads = topology.carry(rising, ratios)
  List.filled_by(desired.size, stage => {
    Demand { stopped: stopped_loads[stage].rate, rising: rising_loads[stage].rate }
  })
}

// The fewest workers from `low` to `high` that carry this fraction of the rising demand, if any do.
inline fn needed(room: Room, demand: Demand, fraction: F64, low: Int, high: Int) -> Int? {
  if demand.rising > 0.0 and room.curve is some(curve) {
    curve.fewest(demand.stopped + fraction * demand.rising, low, high)
  } else {
    low
  }
}

// Whether only the stages with rising demand have changed.
spec fn leaves_the_rest(after: [Int], before: [Int], demands: [Demand]) -> Bool {
  every stage, demand in demands {
    if demand.rising == 0.0 { after.get(stage) == before.get(stage) }
  }
}

// Raises `counts` just enough for this fraction of the rising demand. Returns none if that would
// pass a ceiling or the budget.
fn staff(
  rooms: [Room],
  counts: [Int],
  demands: [Demand],
  fraction: F64,
  budget: Int,
) -> List<Int>? {
  proved require fits(counts, rooms, budget) and demands.size == rooms.size
  claim if result is some(staffed) {
    fits(staffed, rooms, budget)
      and is_at_least(staffed, counts)
      and leaves_the_rest(staffed, counts, demands)
  }

  var raised = List<Int>(), left = budget
  for stage, room in rooms {
    invariant raised.size == stage and raised.sum() + left == budget and left >= 0

    count = try needed(room, demands[stage], fraction, counts[stage], room.ceiling)
    if count > left { return none }
    left -= count
    raised.push(count)
  }

  raised
}

// Bisects the floats from 0 to 1 by their bits, which takes 62 steps however small the answer is.
fn staff_for_highest_fraction(
  rooms: [Room],
  counts: [Int],
  demands: [Demand],
  budget: Int,
) -> List<Int> {
  proved require fits(counts, rooms, budget) and demands.size == rooms.size
  claim fits(result, rooms, budget)
    and is_at_least(result, counts)
    and leaves_the_rest(result, counts, demands)

  var most = copy counts, possible = F64.bits(0.0), impossible = F64.bits(1.0)
  while impossible - possible > 1 {
    middle = possible + (impossible - possible) / 2
    if staff(rooms, most, demands, F64.from_bits(middle), budget) is some(raised) {
      most = raised
      possible = middle
    } else {
      impossible = middle
    }
  }

  most
}

// The search ends within a rounding error of the limit, where a stage that ties with the limiting
// one may have taken a worker that it doesn't need. The limiting stage keeps all of its own, since
// the limit was worked out from them.
fn trimmed(
  rooms: [Room],
  counts: [Int],
  most: [Int],
  demands: [Demand],
  limit: Limit,
) -> List<Int> {
  proved require counts.size == rooms.size and demands.size == rooms.size
  proved require is_at_least(most, counts) and every count in counts { count > 0 }
  claim is_at_least(result, counts) and is_at_least(most, result)
  claim result.sum() <= most.sum() and result.get(limit.stage) == most.get(limit.stage)

  List.filled_by(rooms.size, stage => {
    if stage == limit.stage { return most[stage] }
    needed(rooms[stage], demands[stage], limit.fraction, counts[stage], most[stage])
      else most[stage]
  })
}

// Of the stages that can't carry all the rising demand, the one that carries the smallest fraction.
// In a tie it's one that couldn't gain, since a larger budget wouldn't help then.
fn tightest(rooms: [Room], counts: [Int], demands: [Demand], loads: [Load]) -> Limit? {
  proved require loads.size == rooms.size
  proved require counts.size == rooms.size and demands.size == rooms.size
  proved require every count in counts { count > 0 }
  claim if result is some(limit) {
    limit.stage < rooms.size
      and demands[limit.stage].rising != 0.0
      and is_to_blame(limit, rooms[limit.stage], counts[limit.stage], loads[limit.stage])
  }

  claim if result is none {
    every stage, demand in demands {
      if rooms[stage].curve is some(curve) and demand.rising != 0.0 {
        curve.covers(counts[stage], demand.stopped + demand.rising)
          or curve.covers(counts[stage], loads[stage].rate)
      }
    }
  }

  var limits = List<Limit>()
  for stage, demand in demands {
    curve = rooms[stage].curve else continue
    count = counts[stage]
    if demand.rising == 0.0 or curve.covers(count, demand.stopped + demand.rising) { continue }

    // Rounding can make the two parts add up to more than the whole.
    if curve.covers(count, loads[stage].rate) { continue }
    fraction = max(curve.capacity(count) - demand.stopped, 0.0) / demand.rising
    ceiling = rooms[stage].ceiling
    could_gain = not curve.covers(count, curve.capacity(ceiling))
    limits.push(Limit { stage, fraction, is_at_ceiling: count == ceiling, could_gain })
  }

  lowest = try limits.min_by(limit => limit.fraction)
  tie = lowest.fraction * (1.0 + rounding_slack)
  named = limits.first_where(limit => not limit.could_gain and limit.fraction <= tie) else lowest
  Limit { ..named, fraction: lowest.fraction }
}
