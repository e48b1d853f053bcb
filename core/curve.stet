// Learns how a stage's capacity depends on its worker count, from the counts that it has run at.
//
// The cost per item is taken to change in a straight line between measured counts. That's exact
// both for Amdahl's law and for a shared resource that's saturated, and it means that capacity only
// rises or only falls from one measured count to the next.

// A capacity may be this much under a load and still cover it, so that rounding never costs a whole
// worker.
pub const rounding_slack = 1e-9

// To see a trend, the highest count has to be this many times another. Between closer counts, a
// difference is mostly noise, which would be magnified by extending it.
const trend_span = 1.25

// Once items cost this many times more or less than when a count was measured, it's a different
// workload, and the measurement is dropped.
const max_drift = 2.0

pub type Workers = Int where it > 0

// `drift` is how far the cost has moved since, while the count wasn't changing. `age` counts the
// measurements that came after this one.
data Point { workers: Workers, measured_cost: F64, drift: F64 = 1.0, age: Int = 0 }

fn Point.cost(self) -> F64 { @measured_cost * @drift }

// What each worker adds to the cost per item, on the way to a higher count.
fn Point.slope_to(self, higher: Point) -> F64 {
  (higher.cost() - @cost()) / F64(higher.workers - @workers)
}

// The points are in order of their counts.
pub type Curve { points: List<Point> } where points.size > 0

pub fn Curve.new(workers: Workers, cost: F64) -> Curve {
  Curve { points: [Point { workers, measured_cost: cost }] }
}

// Adds a measurement, and forgets those that are more than `memory` measurements old.
pub fn Curve.record(edit self, workers: Workers, cost: F64, memory: Int) {
  // If the count is the same as last time, then it's the items that changed, and they would have
  // changed the cost at every count.
  previous = @points.first_where(point => point.age == 0 and point.workers == workers)
  drift = if previous is some(same) { cost / same.cost() } else { 1.0 }

  var points = @points
    .filter(point => point.workers != workers and point.age < memory)
    .map(point => Point { ..point, drift: point.drift * drift, age: point.age + 1 })
    .filter(point => 1.0 / max_drift <= point.drift <= max_drift)

  points.insert(points.count(point => point.workers < workers), Point {
    workers,
    measured_cost: cost,
  })

  @points = points
}

fn Curve.highest(self) -> Point { @points[@points.size - 1] }

// What each worker past the highest count adds to the cost per item. It never counts on workers
// getting faster.
fn Curve.trend(self) -> F64 {
  top = @highest()
  lower =
    @points.last_where(point => F64(point.workers) * trend_span <= F64(top.workers)) else return 0.0
  max(lower.slope_to(top), 0.0)
}

fn Curve.cost_at(self, workers: Workers) -> F64 {
  next = @points.partition_point(point => point.workers <= workers)
  if next == 0 { return @points[0].cost() }
  below = @points[next - 1]
  above = @points.get(next) else return below.cost() + @trend() * F64(workers - below.workers)
  (below.cost() * F64(above.workers - workers) + above.cost() * F64(workers - below.workers))
    / F64(above.workers - below.workers)
}

// The items per second that this many workers would take in, if they never had to wait.
pub fn Curve.capacity(self, workers: Workers) -> F64 { F64(workers) / @cost_at(workers) }

pub fn Curve.covers(self, workers: Workers, load: F64) -> Bool {
  @capacity(workers) >= load * (1.0 - rounding_slack)
}

// The fewest workers from `low` to `high` that cover the load, if any do.
pub fn Curve.fewest(self, load: F64, low: Int, high: Int) -> Int? {
  require 0 < low <= high
  claim if result is some(count) { low <= count <= high }

  if @covers(low, load) { return low }
  var too_few = low, enough = high
  for point in @points {
    if too_few < point.workers < enough {
      if @covers(point.workers, load) { enough = point.workers } else { too_few = point.workers }
    }
  }

  if not @covers(enough, load) { return none }
  while enough - too_few > 1 {
    middle = too_few + (enough - too_few) / 2
    if @covers(middle, load) { enough = middle } else { too_few = middle }
  }

  enough
}

// The most workers from `low` to `high` that are worth having for this load. That's the fewest that
// cover it, or else the count past which a worker adds less than `min_gain` of an average one.
pub fn Curve.most_useful(self, load: F64, low: Int, high: Int, min_gain: F64) -> Int {
  require 0 < low <= high
  claim low <= result <= high

  top = @reach(@points.size - 1, min_gain).clamp(low, high)
  if @fewest(load, low, top) is some(enough) { return enough }

  // Each measured count leads on to the next for as long as the workers add enough. Going on after
  // some that don't has to pay for them too, and to beat every count that's passed over by more
  // than a rounding error.
  var best = @points[0].workers.clamp(low, top), to_beat = 0.0
  for at, point in @points {
    to_beat = max(to_beat, @capacity(max(point.workers, low)) * (1.0 + rounding_slack))
    count = min(@reach(at, min_gain), top)
    if count > max(point.workers, low)
        and @capacity(count) > to_beat
        and @pays(best, count, min_gain) {
      best = count
    }
  }

  best
}

fn Curve.pays(self, from: Workers, to: Workers, min_gain: F64) -> Bool {
  @capacity(to) - @capacity(from) >= min_gain * F64(to - from) / @cost_at(to)
}

// How far workers are worth adding from one measured count, up to the next if there is one. With a
// cost of base + slope * n, the nth worker adds base / (base + slope * n) of an average one.
fn Curve.reach(self, at: Size, min_gain: F64) -> Int {
  require at < @points.size

  point = @points[at]
  (slope, end) = match @points.get(at + 1) {
    some(next) => (point.slope_to(next), next.workers)
    none => (@trend(), Int.max_value())
  }

  if slope <= 0.0 { return end }
  base = point.cost() - slope * F64(point.workers)
  min((base / slope * (1.0 / min_gain - 1.0)).to_int_clamped(point.workers), end)
}
