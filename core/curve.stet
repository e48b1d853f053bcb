// How a stage's capacity depends on its worker count, given its cost at a few counts. Which of its
// results those are is up to results.stet, and base.stet deals with saturation.
//
// The cost per item is taken to change in a straight line between measured counts. That's exact
// both for Amdahl's law and for a shared resource that's saturated, and it means that capacity only
// rises or only falls from one measured count to the next.

// A capacity may be this much under a load and still cover it, so that rounding never costs a whole
// worker.
pub const rounding_slack = 1e-9

// To see a trend, the highest count has to be this many times another. Between closer counts, a
// difference is mostly noise, which would be magnified by extending it.
const trend_span = 1.25

pub type Workers = Int where it > 0

// A count, and the seconds that a worker is busy for each item at that count.
pub data Point { workers: Workers, cost: F64 }

pub fn Point.capacity(self) -> F64 { F64(@workers) / @cost }

// What each worker adds to the cost per item, on the way to a higher count.
pub fn Point.slope_to(self, higher: Point) -> F64 {
  (higher.cost - @cost) / F64(higher.workers - @workers)
}

// How far workers are worth adding from here, if each adds this much to the cost per item. With a
// cost of fixed + slope * n, the nth worker adds fixed / (fixed + slope * n) of an average one.
pub fn Point.reach(self, slope: F64, min_gain: F64) -> Int {
  if slope <= 0.0 { return Int.max_value() }
  fixed = @cost - slope * F64(@workers)
  (fixed / slope * (1.0 / min_gain - 1.0)).to_int_clamped(@workers)
}

// The points are in order of their counts. `trend` is what each worker past the highest of them
// adds to the cost per item.
pub type Curve { points: List<Point>, trend: F64 } where points.size > 0

// A stage that scales in proportion.
pub fn Curve.new(workers: Workers, cost: F64) -> Curve {
  Curve { points: [Point { workers, cost }], trend: 0.0 }
}

// The trend never counts on workers getting faster, or on the stage doing better than it has since
// `trend_from`.
pub fn Curve.through(take points: List<Point>, trend_from: Point?) -> Curve {
  proved require points.size > 0

  top = points[points.size - 1]
  lower = points.last_where(point => F64(point.workers) * trend_span <= F64(top.workers))
    else return Curve { points, trend: 0.0 }
  trend = max(max(lower.slope_to(top), (trend_from else lower).slope_to(top)), 0.0)
  Curve { points, trend }
}

fn Curve.cost_at(self, workers: Workers) -> F64 {
  next = @points.partition_point(point => point.workers <= workers)
  if next == 0 { return @points[0].cost }
  below = @points[next - 1]
  above = @points.get(next) else return below.cost + @trend * F64(workers - below.workers)
  (below.cost * F64(above.workers - workers) + above.cost * F64(workers - below.workers))
    / F64(above.workers - below.workers)
}

// The items per second that this many workers would take in, if they never had to wait.
pub fn Curve.capacity(self, workers: Workers) -> F64 { F64(workers) / @cost_at(workers) }

pub fn Curve.covers(self, workers: Workers, load: F64) -> Bool {
  @capacity(workers) >= load * (1.0 - rounding_slack)
}

// Whether one count carries more than another, and not just by rounding.
pub fn Curve.gains(self, from: Workers, to: Workers) -> Bool {
  @capacity(to) > @capacity(from) and not @covers(from, @capacity(to))
}

// The fewest workers from `low` to `high` that cover the load, if any do.
pub fn Curve.fewest(self, load: F64, low: Int, high: Int) -> Int? {
  require 0 < low <= high
  claim if result is some(count) { low <= count <= high }

  if @covers(low, load) { return low }
  var too_few = low, enough = high
  for point in @points {
    if too_few < point.workers < enough {
      if @covers(point.workers, load) { enough = point.workers } else { too_few = point.workers }
    }
  }

  if not @covers(enough, load) { return none }
  while enough - too_few > 1 {
    middle = too_few + (enough - too_few) / 2
    if @covers(middle, load) { enough = middle } else { too_few = middle }
  }

  enough
}

// The most workers from `low` to `high` that are worth having for this load. That's the fewest that
// cover it, or else the count past which a worker adds less than `min_gain` of an average one.
pub fn Curve.most_useful(self, load: F64, low: Int, high: Int, min_gain: F64) -> Int {
  require 0 < low <= high
  claim low <= result <= high

  top = @reach(@points.size - 1, min_gain).clamp(low, high)
  if @fewest(load, low, top) is some(enough) { return enough }

  // Each measured count leads on to the next for as long as the workers add enough. Going on after
  // some that don't has to pay for them too, and to beat every count that's passed over by more
  // than a rounding error.
  var best = @points[0].workers.clamp(low, top), to_beat = 0.0
  for at, point in @points {
    to_beat = max(to_beat, @capacity(max(point.workers, low)) * (1.0 + rounding_slack))
    count = min(@reach(at, min_gain), top)
    if count > max(point.workers, low)
        and @capacity(count) > to_beat
        and @pays(best, count, min_gain) {
      best = count
    }
  }

  best
}

fn Curve.pays(self, from: Workers, to: Workers, min_gain: F64) -> Bool {
  @capacity(to) - @capacity(from) >= min_gain * F64(to - from) / @cost_at(to)
}

// How far workers are worth adding from one measured count, up to the next if there is one.
fn Curve.reach(self, at: Size, min_gain: F64) -> Int {
  require at < @points.size

  point = @points[at]
  next = @points.get(at + 1) else return point.reach(@trend, min_gain)
  min(point.reach(point.slope_to(next), min_gain), next.workers)
}
