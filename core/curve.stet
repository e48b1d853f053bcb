// Learns how a stage's capacity depends on its worker count, from the counts that it has run at.
//
// The cost per item is taken to change in a straight line between measured counts. That's exact
// both for Amdahl's law and for a shared resource that's saturated, and it means that capacity only
// rises or only falls from one measured count to the next.

// A capacity may be this much under a load and still cover it, so that rounding never costs a whole
// worker.
pub const rounding_slack = 1e-9

// To see a trend, the highest count has to be this many times another. Between closer counts, a
// difference is mostly noise, which would be magnified by extending it.
const trend_span = 1.25

// Once items cost this many times more or less than when a count was measured, it's a different
// workload, and the measurement is dropped.
const max_drift = 2.0

// A stage that grows to this many times its base count, and is still on its plateau, is suspected
// of being saturated. That's far enough for noise not to hide a real gain. Its cost has to have
// passed `max_drift` too, since a slowdown of less than that doesn't end the plateau.
const suspect_growth = 3.0

// A suspect stage needed its workers after all, if a cut leaves it under this part of what it
// carried at its base.
const least_after_cut = 0.8

pub type Workers = Int where it > 0

// `drift` is how far the cost has moved since, as seen at other counts. `age` counts the
// measurements that came after this one.
data Point { workers: Workers, measured_cost: F64, drift: F64 = 1.0, age: Int = 0 }

fn Point.cost(self) -> F64 { @measured_cost * @drift }

fn Point.capacity(self) -> F64 { F64(@workers) / @cost() }

// What each worker adds to the cost per item, on the way to a higher count.
fn Point.slope_to(self, higher: Point) -> F64 {
  (higher.cost() - @cost()) / F64(higher.workers - @workers)
}

// How far workers are worth adding from here, if each adds this much to the cost per item. With a
// cost of fixed + slope * n, the nth worker adds fixed / (fixed + slope * n) of an average one.
fn Point.reach(self, slope: F64, min_gain: F64) -> Int {
  if slope <= 0.0 { return Int.max_value() }
  fixed = @cost() - slope * F64(@workers)
  (fixed / slope * (1.0 / min_gain - 1.0)).to_int_clamped(@workers)
}

// A run of measurements in which the stage has carried about the same, whatever its count. Noise
// can make each count look better than the one before, so this reaches back past them all.
//
// `base` is the result at the run's lowest count, which is never scaled. Once it's too old, its
// `age` starts again at the next new count. `peak` is the most that the stage has carried in the
// run.
data Plateau { base: Point, peak: F64, is_suspect: Bool = false }

fn Plateau.new(base: Point) -> Plateau { Plateau { base, peak: base.capacity() } }

// The plateau after another measurement, which may start a new one.
fn Plateau.after(self, latest: Point, last_count: Workers, memory: Int) -> Plateau {
  carried = latest.capacity()
  is_cut = latest.workers < last_count
  if carried > max_drift * @base.capacity()
      or carried * max_drift < @peak
      or (@is_suspect and is_cut and carried < least_after_cut * @base.capacity()) {
    return Plateau(latest)
  }

  peak = max(@peak, carried)
  if latest.workers <= @base.workers { return Plateau { base: latest, peak } }
  is_renewed = @base.age > memory and latest.workers != last_count
  age = if is_renewed { 1 } else { @base.age.saturating_add(1) }
  Plateau { ..self, base: Point { ..@base, age }, peak }
}

// Whether a result is for the base count, or for a higher one whose workers add too little to it.
fn Plateau.supersedes(self, point: Point, min_gain: F64) -> Bool {
  if point.workers <= @base.workers { return point.workers == @base.workers }
  @base.reach(@base.slope_to(point), min_gain) < point.workers
}

// The points are in order of their counts.
pub type Curve { points: List<Point>, plateau: Plateau, last_count: Workers } where points.size > 0

pub fn Curve.new(workers: Workers, cost: F64) -> Curve {
  first = Point { workers, measured_cost: cost }
  Curve { points: [first], plateau: Plateau(first), last_count: workers }
}

// Adds a measurement, and forgets those that are more than `memory` measurements old.
pub fn Curve.record(edit self, workers: Workers, cost: F64, memory: Int, min_gain: F64) {
  latest = Point { workers, measured_cost: cost }
  var points = @earlier_results(latest, memory)
  var plateau = @plateau.after(latest, @last_count, memory)
  base = plateau.base
  if F64(workers) >= suspect_growth * F64(base.workers)
      and cost > max_drift * base.cost()
      and not points.any(point => point.workers == base.workers and point.drift == 1.0) {
    plateau.is_suspect = true
  }

  // A suspect stage is judged by what it really did at its base. Results at far higher counts stay,
  // so that those aren't tried again at once. When the base is too old, the stage is free to try
  // more workers, and the base comes back to judge those.
  if plateau.is_suspect and base.age <= memory {
    points.retain(point => {
      F64(point.workers) >= trend_span * F64(workers) or not plateau.supersedes(point, min_gain)
    })

    insert_in_order(edit points, base)
  }

  insert_in_order(edit points, latest)
  self = Curve { points, plateau, last_count: workers }
}

// The results at other counts that still stand after this measurement, scaled and aged.
fn Curve.earlier_results(self, latest: Point, memory: Int) -> List<Point> {
  drift = @drift_at(latest)
  @points
    .filter(point => point.workers != latest.workers and point.age < memory)
    .filter(point => not @is_suspect_base(point))
    .map(point => Point {
      ..point,
      // A count that has only just been left was measured with the same items.
      drift: if point.workers == @last_count { point.drift } else { point.drift * drift },
      age: point.age + 1,
    })
    .filter(point => 1.0 / max_drift <= point.drift <= max_drift)
}

// If a count is measured again at another cost, then it's the items that changed, and they would
// have changed the cost at every count. But a stage tends to leave a count on a bad window, so
// being faster when it comes back is mostly noise.
fn Curve.drift_at(self, latest: Point) -> F64 {
  same = @points.first_where(point => point.workers == latest.workers) else return 1.0
  drift = latest.cost() / same.cost()
  if latest.workers == @last_count { drift } else { max(drift, 1.0) }
}

// Such a point is only there for as long as the plateau puts it back.
fn Curve.is_suspect_base(self, point: Point) -> Bool {
  @plateau.is_suspect and point.workers == @plateau.base.workers
}

fn insert_in_order(edit points: List<Point>, new: Point) {
  claim points.size == old points.size + 1

  points.insert(points.count(point => point.workers < new.workers), new)
}

fn Curve.highest(self) -> Point { @points[@points.size - 1] }

// What each worker past the highest count adds to the cost per item. It never counts on workers
// getting faster, or on a suspect stage doing better than it has since its base.
fn Curve.trend(self) -> F64 {
  top = @highest()
  lower =
    @points.last_where(point => F64(point.workers) * trend_span <= F64(top.workers)) else return 0.0
  base = @points.first_where(point => @is_suspect_base(point)) else lower
  max(max(lower.slope_to(top), base.slope_to(top)), 0.0)
}

fn Curve.cost_at(self, workers: Workers) -> F64 {
  next = @points.partition_point(point => point.workers <= workers)
  if next == 0 { return @points[0].cost() }
  below = @points[next - 1]
  above = @points.get(next) else return below.cost() + @trend() * F64(workers - below.workers)
  (below.cost() * F64(above.workers - workers) + above.cost() * F64(workers - below.workers))
    / F64(above.workers - below.workers)
}

// The items per second that this many workers would take in, if they never had to wait.
pub fn Curve.capacity(self, workers: Workers) -> F64 { F64(workers) / @cost_at(workers) }

pub fn Curve.covers(self, workers: Workers, load: F64) -> Bool {
  @capacity(workers) >= load * (1.0 - rounding_slack)
}

// Whether one count carries more than another, and not just by rounding.
pub fn Curve.gains(self, from: Workers, to: Workers) -> Bool {
  @capacity(to) > @capacity(from) and not @covers(from, @capacity(to))
}

// The fewest workers from `low` to `high` that cover the load, if any do.
pub fn Curve.fewest(self, load: F64, low: Int, high: Int) -> Int? {
  require 0 < low <= high
  claim if result is some(count) { low <= count <= high }

  if @covers(low, load) { return low }
  var too_few = low, enough = high
  for point in @points {
    if too_few < point.workers < enough {
      if @covers(point.workers, load) { enough = point.workers } else { too_few = point.workers }
    }
  }

  if not @covers(enough, load) { return none }
  while enough - too_few > 1 {
    middle = too_few + (enough - too_few) / 2
    if @covers(middle, load) { enough = middle } else { too_few = middle }
  }

  enough
}

// The most workers from `low` to `high` that are worth having for this load. That's the fewest that
// cover it, or else the count past which a worker adds less than `min_gain` of an average one.
pub fn Curve.most_useful(self, load: F64, low: Int, high: Int, min_gain: F64) -> Int {
  require 0 < low <= high
  claim low <= result <= high

  top = @reach(@points.size - 1, min_gain).clamp(low, high)
  if @fewest(load, low, top) is some(enough) { return enough }

  // Each measured count leads on to the next for as long as the workers add enough. Going on after
  // some that don't has to pay for them too, and to beat every count that's passed over by more
  // than a rounding error.
  var best = @points[0].workers.clamp(low, top), to_beat = 0.0
  for at, point in @points {
    to_beat = max(to_beat, @capacity(max(point.workers, low)) * (1.0 + rounding_slack))
    count = min(@reach(at, min_gain), top)
    if count > max(point.workers, low)
        and @capacity(count) > to_beat
        and @pays(best, count, min_gain) {
      best = count
    }
  }

  best
}

fn Curve.pays(self, from: Workers, to: Workers, min_gain: F64) -> Bool {
  @capacity(to) - @capacity(from) >= min_gain * F64(to - from) / @cost_at(to)
}

// How far workers are worth adding from one measured count, up to the next if there is one.
fn Curve.reach(self, at: Size, min_gain: F64) -> Int {
  require at < @points.size

  point = @points[at]
  next = @points.get(at + 1) else return point.reach(@trend(), min_gain)
  min(point.reach(point.slope_to(next), min_gain), next.workers)
}
