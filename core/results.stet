// Remembers what a stage did at each count that it has run at, and draws its curve from that.
//
// The earlier results are scaled when the items change, and forgotten when they're too old or too
// far scaled. Scaling also lets noise hide that a stage is saturated, so the stage's base is kept
// apart from them, and can overrule them (base.stet).

import ./base { Base }
import ./curve { Curve, Point, Workers }
import ./settings { Settings }

// Once items cost this many times more or less than when a count was measured, it's a different
// workload, and that result is forgotten.
const max_drift = 2.0

// A result at a count that the stage has left. `drift` is how far the cost has moved since, as seen
// at other counts. `age` counts the measurements that came after this one.
data Earlier { measured: Point, drift: F64 = 1.0, age: Int = 0 }

fn Earlier.point(self) -> Point { Point { ..@measured, cost: @measured.cost * @drift } }

// The comparison can be exact, since a drift starts at 1 and is multiplied by exactly 1 for as long
// as the cost doesn't move.
fn Earlier.is_as_measured(self) -> Bool { @drift == 1.0 }

// The result after another measurement, which found this drift, or none if it's then forgotten.
fn Earlier.aged(self, drift: F64, memory: Int) -> Earlier? {
  total = @drift * drift
  if @age >= memory or not (1.0 / max_drift <= total <= max_drift) { return none }
  Earlier { ..self, drift: total, age: @age + 1 }
}

// `earlier` is in order of count. It has no result for the latest count, or for a suspect stage's
// base.
pub type Results { latest: Point, earlier: List<Earlier>, base: Base }

pub fn Results.new(first: Point) -> Results {
  Results { latest: first, earlier: [], base: Base(first) }
}

pub fn Results.record(edit self, latest: Point, options: Settings) {
  var earlier = @earlier_after(latest, options.memory)
  is_remembered =
    earlier.any(one => one.measured.workers == @base.point.workers and one.is_as_measured())
  base = @base.after(latest, @latest.workers, is_remembered, options.memory)
  earlier.retain(one => not base.supersedes(one.point(), latest.workers, options))
  self = Results { latest, earlier, base }
}

// The results at other counts that still stand after this measurement, scaled and aged.
fn Results.earlier_after(self, latest: Point, memory: Int) -> List<Earlier> {
  drift = @drift_at(latest, memory)
  var earlier = @earlier.filter_map(one => one.aged(drift, memory))
  earlier.retain(one => one.measured.workers != latest.workers)

  // A count that has only just been left was measured with the same items, so it isn't scaled.
  just_left = Earlier { measured: @latest }
  if latest.workers != @latest.workers and just_left.aged(1.0, memory) is some(left) {
    earlier.insert(earlier.count(one => one.measured.workers < @latest.workers), left)
  }

  earlier
}

// If a count is measured again at another cost, then it's the items that changed, and they would
// have changed the cost at every count. But a stage tends to leave a count on a bad window, so
// being faster when it comes back is mostly noise.
fn Results.drift_at(self, latest: Point, memory: Int) -> F64 {
  if latest.workers == @latest.workers { return latest.cost / @latest.cost }
  before = @earlier_at(latest.workers, memory) else return 1.0
  max(latest.cost / before.cost, 1.0)
}

fn Results.earlier_at(self, workers: Workers, memory: Int) -> Point? {
  if @base.in_force(memory) is some(base) and base.workers == workers { return base }
  @earlier.first_where(one => one.measured.workers == workers).map(one => one.point())
}

pub fn Results.curve(self, memory: Int) -> Curve {
  // This runs in every advice, so it makes room at once for the latest result and the base.
  var points = List<Point>()
  points.reserve(@earlier.size + 2)
  for one in @earlier { points.push(one.point()) }
  insert_in_order(edit points, @latest)

  base = @base.in_force(memory)
  if base is some(point) { insert_in_order(edit points, point) }
  Curve.through(points, trend_from: base)
}

fn insert_in_order(edit points: List<Point>, new: Point) {
  claim points.size == old points.size + 1

  points.insert(points.partition_point(point => point.workers < new.workers), new)
}
