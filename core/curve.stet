// Learns how a stage's capacity depends on its worker count, from the counts that it has run at.
//
// The cost per item is taken to change in a straight line between measured counts. That's exact
// both for Amdahl's law and for a shared resource that's saturated, and it means that capacity only
// rises or only falls from one measured count to the next.

// A capacity may be this much under a load and still cover it, so that rounding never costs a whole
// worker.
pub const rounding_slack = 1e-9

// To see a trend, the highest count has to be this many times another. Between closer counts, a
// difference is mostly noise, which would be magnified by extending it.
const trend_span = 1.25

// Once items cost this many times more or less than when a count was measured, it's a different
// workload, and the measurement is dropped.
const max_drift = 2.0

pub type Workers = Int where it > 0

// `drift` is how far the cost has moved since, while the count wasn't changing. `age` counts the
// measurements that came after this one.
data Point { workers: Workers, measured_cost: F64, drift: F64 = 1.0, age: Int = 0 }

fn Point.cost(self) -> F64 { @measured_cost * @drift }

// The points are in order of their counts.
pub type Curve { points: List<Point> } where points.size > 0

pub fn Curve.new(workers: Workers, cost: F64) -> Curve {
  Curve { points: [Point { workers, measured_cost: cost }] }
}

// Adds a measurement, and forgets those that are more than `memory` measurements old.
pub fn Curve.record(edit self, workers: Workers, cost: F64, memory: Int) {
  // If the count is the same as last time, then it's the items that changed, and they would have
  // changed the cost at every count.
  previous = @points.first_where(point => point.age == 0 and point.workers == workers)
  drift = if previous is some(same) { cost / same.cost() } else { 1.0 }

  var points = @points
    .filter(point => point.workers != workers and point.age < memory)
    .map(point => Point { ..point, drift: point.drift * drift, age: point.age + 1 })
    .filter(point => 1.0 / max_drift <= point.drift <= max_drift)

  points.insert(points.count(point => point.workers < workers), Point {
    workers,
    measured_cost: cost,
  })

  @points = points
}

fn Curve.highest(self) -> Point { @points[@points.size - 1] }

// What each worker past the highest count adds to the cost per item. It never counts on workers
// getting faster.
fn Curve.trend(self) -> F64 {
  top = @highest()
  lower =
    @points.last_where(point => F64(point.workers) * trend_span <= F64(top.workers)) else return 0.0
  max((top.cost() - lower.cost()) / F64(top.workers - lower.workers), 0.0)
}

fn Curve.cost_at(self, workers: Workers) -> F64 {
  next = @points.partition_point(point => point.workers <= workers)
  if next == 0 { return @points[0].cost() }
  below = @points[next - 1]
  above = @points.get(next) else return below.cost() + @trend() * F64(workers - below.workers)
  (below.cost() * F64(above.workers - workers) + above.cost() * F64(workers - below.workers))
    / F64(above.workers - below.workers)
}

// The items per second that this many workers would take in, if they never had to wait.
pub fn Curve.capacity(self, workers: Workers) -> F64 { F64(workers) / @cost_at(workers) }

pub fn Curve.covers(self, workers: Workers, load: F64) -> Bool {
  @capacity(workers) >= load * (1.0 - rounding_slack)
}

// The fewest workers from `low` to `high` that cover the load, if any do.
pub fn Curve.fewest(self, load: F64, low: Int, high: Int) -> Int? {
  require 0 < low <= high
  claim if result is some(count) { low <= count <= high }

  if @covers(low, load) { return low }
  var too_few = low, enough = high
  for point in @points {
    if too_few < point.workers < enough {
      if @covers(point.workers, load) { enough = point.workers } else { too_few = point.workers }
    }
  }

  if not @covers(enough, load) { return none }
  while enough - too_few > 1 {
    middle = too_few + (enough - too_few) / 2
    if @covers(middle, load) { enough = middle } else { too_few = middle }
  }

  enough
}

// The most workers from `low` to `high` that are worth having for this load. That's the fewest that
// cover it, or else the count past which a worker adds less than `min_gain` of an average one.
pub fn Curve.most_useful(self, load: F64, low: Int, high: Int, min_gain: F64) -> Int {
  require 0 < low <= high
  claim low <= result <= high

  top = @reach(min_gain).clamp(low, high)
  if @fewest(load, low, top) is some(enough) { return enough }

  var best = low
  for point in @points {
    if best < point.workers < top and @pays(best, point.workers, min_gain) { best = point.workers }
  }

  if @pays(best, top, min_gain) { top } else { best }
}

fn Curve.pays(self, from: Workers, to: Workers, min_gain: F64) -> Bool {
  @capacity(to) - @capacity(from) >= min_gain * F64(to - from) / @cost_at(to)
}

// The highest count that has been measured, or that the trend says is worth trying. With a cost of
// base + trend * n, the nth worker adds base / (base + trend * n) of an average one.
fn Curve.reach(self, min_gain: F64) -> Int {
  top = @highest()
  trend = @trend()
  if trend == 0.0 { return Int.max_value() }
  base = top.cost() - trend * F64(top.workers)
  (base / trend * (1.0 / min_gain - 1.0)).to_int_clamped(top.workers)
}
