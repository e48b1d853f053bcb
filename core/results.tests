// Checks what's learned from a run of measurements, by the curve that they give.
const memory = 10
const min_gain = 0.05

// Each measurement is a worker count and the capacity that it gave.
fn recorded(
  measurements: [(Int, F64)],
  options: Settings = Settings { memory, min_gain },
) -> Results {
  points =
    measurements.map(((workers, capacity)) => Point { workers, cost: F64(workers) / capacity })
  var results = Results(points[0])
  for point in points[1..] { results.record(point, options) }
  results
}

fn learned(measurements: [(Int, F64)]) -> Curve { recorded(measurements).curve(memory) }

fn useful(curve: Curve, load: F64) -> Int { curve.most_useful(load, 1, Int.max_value(), min_gain) }

fn amdahl(workers: Int) -> F64 { 100.0 * F64(workers) / (1.0 + 0.125 * F64(workers - 1)) }

test "one measurement scales in proportion, and rounding doesn't cost a worker" {
  curve = learned([(2, 200.0)])
  expect useful(curve, 0.0) == 1
  expect useful(curve, (0.1 + 0.2) * 1000.0) == 3
  expect useful(curve, 300.001) == 4
}

test "two measurements give Amdahl's law, between them and beyond" {
  curve = learned([(2, amdahl(2)), (6, amdahl(6))])
  workers = each(2..40)
  expect curve.capacity(workers).is_near(amdahl(workers), 1e-9)
}

test "a load that's out of reach stops where a worker adds too little" {
  workers = useful(learned([(2, amdahl(2)), (6, amdahl(6))]), 1e6)
  expect amdahl(workers) - amdahl(workers - 1) >= min_gain * amdahl(workers) / F64(workers)
  expect amdahl(workers + 2) - amdahl(workers + 1) < min_gain * amdahl(workers) / F64(workers)
}

test "workers that added next to nothing, or made it worse, are given back" {
  expect useful(learned([(8, 400.0), (16, each(404.0, 400.0, 300.0))]), 600.0) == 8
}

test "workers that added little are kept if they cover the load" {
  expect useful(learned([(8, 400.0), (16, 404.0)]), 404.0) == 16
}

test "a small change that seemed to do nothing doesn't rule out a large one" {
  expect useful(learned([(10, 1000.0), (11, 990.0)]), 1800.0) == 20
}

test "a trend is followed from a count that's a fifth lower, and no closer" {
  expect learned([(80, 800.0), (100, 800.0)]).capacity(200).is_near(800.0, 1e-9)
  expect learned([(81, 800.0), (100, 800.0)]).capacity(200).is_near(1600.0, 1e-9)
}

test "workers aren't expected to get faster at counts that haven't been seen" {
  curve = learned([(4, 200.0), (8, 800.0)])
  expect curve.capacity(16).is_near(1600.0, 1e-9) and curve.capacity(2).is_near(100.0, 1e-9)
}

test "costlier items aren't mistaken for diminishing returns" {
  curve = learned([(2, 200.0), (4, 400.0), (4, 240.0)])
  expect curve.capacity(2).is_near(120.0, 1e-9) and curve.capacity(8).is_near(480.0, 1e-9)
}

test "going back to an earlier count replaces just that count's result" {
  curve = learned([(8, 400.0), (16, 500.0), (8, 300.0)])
  expect curve.capacity(8).is_near(300.0, 1e-9) and curve.capacity(16).is_near(500.0, 1e-9)
}

test "being slower on going back scales the results from before, but being faster doesn't" {
  (capacity, expected) = each((600.0, 300.0), (1000.0, 400.0))
  curve = learned([(4, 400.0), (8, 800.0), (16, 1200.0), (8, capacity)])
  expect curve.capacity(4).is_near(expected, 1e-9) and curve.capacity(16).is_near(1200.0, 1e-9)
}

test "a result is kept until the cost has doubled or halved" {
  expect recorded([(8, 400.0), (16, 400.0), (16, each(201.0, 799.0))]).earlier.size == 1
  expect recorded([(8, 400.0), (16, 400.0), (16, each(199.0, 801.0))]).earlier.is_empty()
}

test "a result is forgotten when the workload is very different" {
  expect useful(learned([(8, 400.0), (16, 400.0), (16, 250.0)]), 2000.0) == 8
  expect useful(learned([(8, 400.0), (16, 400.0), (16, 100.0)]), 2000.0) == 320
  expect useful(learned([(8, 400.0), (16, 400.0), (16, 1000.0)]), 2000.0) == 32
}

test "a result is forgotten when it's old" {
  measurements = [(16, 400.0)] + List.filled(memory, (8, 400.0))
  expect useful(learned(measurements), 600.0) == 8
  expect useful(learned(measurements + [(8, 400.0)]), 600.0) == 12
}

// Each count starts at 440 items a second and falls to 360, so each looks better than the last.
const creep: List<(Int, F64)> = [
  (4, 360.0),
  (5, 440.0),
  (5, 360.0),
  (8, 440.0),
  (8, 360.0),
  (11, 440.0),
  (11, 360.0),
]

test "a stage that has tripled its count for nothing is judged by its base" {
  expect useful(learned(creep), 1000.0) > 11
  curve = learned(creep + [(12, 360.0)])
  expect useful(curve, 1000.0) == 4 and curve.capacity(4).is_near(360.0, 1e-9)
}

test "a count that really beats the base is still known" {
  results = recorded([(4, 400.0), (6, 600.0), (12, 600.0), (12, 590.0)])
  expect results.base.is_suspect and useful(results.curve(memory), 1000.0) == 6
}

test "a suspect stage is tried with more once its memory has run out, and then sent back" {
  // Moving between counts doesn't put that off.
  moving = creep + [(13, 360.0), (12, 360.0), (13, 360.0), (12, 360.0)]
  expect useful(learned(moving), 900.0) == 4
  expect useful(learned(moving + [(12, 360.0)]), 900.0) == 30
  expect useful(learned(moving + [(12, 360.0), (30, 360.0)]), 900.0) == 4
}

test "a base moves at or under its count, with a large gain or loss, or a cut that costs a fifth" {
  (workers, capacity, base_count) = each(
    (4, 360.0, 4),
    (3, 360.0, 3),
    (12, 719.0, 4),
    (12, 721.0, 12),
    (12, 221.0, 4),
    (12, 219.0, 12),
    (10, 289.0, 4),
    (10, 287.0, 10),
  )

  base = recorded(creep + [(12, 360.0), (workers, capacity)]).base
  expect base.point.workers == base_count and base.is_suspect == (workers > base_count)
}

type Count = Int where 1 <= it <= 40
type Capacity = Int where 1 <= it <= 1000

test "the searches agree with trying every count" (
  first: (Count, Capacity),
  rest: List<(Count, Capacity)>,
  load: Capacity,
  a: Count,
  b: Count,
) {
  var measurements: List<(Int, F64)> = [(first.0, F64(first.1))]
  for (count, capacity) in rest { measurements.push((count, F64(capacity))) }
  curve = learned(measurements)
  (low, high) = (min(a, b), max(a, b))

  var fewest: Int? = none
  for count in reverse low..=high {
    if curve.capacity(count) >= F64(load) * (1.0 - 1e-9) { fewest = count }
  }

  expect curve.fewest(F64(load), low, high) == fewest

  // No smaller count would do better than the most useful one.
  most = curve.most_useful(F64(load), low, high, min_gain)
  expect low <= most <= high
  for count in low..most { expect curve.capacity(count) < curve.capacity(most) }
}

// What one more worker adds, as a fraction of an average one of those that are there.
fn gain(curve: Curve, count: Int) -> F64 {
  (curve.capacity(count + 1) - curve.capacity(count)) / (curve.capacity(count) / F64(count))
}

type Percent = Int where 1 <= it <= 99

test "a load that's out of reach gets its last worker, and not the next, by min_gain" (
  first: (Count, Capacity),
  rest: List<(Count, Capacity)>,
  percent: Percent,
  a: Count,
  b: Count,
) {
  curve = learned(([first] + rest).map(((count, capacity)) => (Int(count), F64(capacity))))
  (low, high) = (min(a, b), max(a, b))
  least = F64(percent) / 100.0
  most = curve.most_useful(1e9, low, high, least)
  if most > low { expect gain(curve, most - 1) >= least - 1e-9 }
  if most < high { expect gain(curve, most) < least + 1e-9 }
  for count in low..most { expect curve.capacity(count) < curve.capacity(most) }
}

test "where a stage stops doesn't depend on the counts that it was tried at" (
  others: List<Capacity>,
) {
  // The nth worker adds 7 / (7 + n) of an average one, so the 109th is the last to add 6%.
  counts: List<Int> = [1, 2, 6] + others.map(count => Int(count))
  options = Settings { memory: counts.size - 1, min_gain: 0.06 }
  curve = recorded(counts.map(count => (count, amdahl(count))), options).curve(options.memory)
  expect curve.most_useful(1e6, 1, Int.max_value(), 0.06) == 109
}
