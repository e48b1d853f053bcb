// Follows the advice on a simulated pipeline, whose stages slow each other down by backpressure.
import adviser { Advice, Adviser, Link, Report, Settings, Stage }
import random
import ./helpers { unattended }

// A stage as it really is. Its workers contend by Amdahl's law, and share a resource that can serve
// `most` items a second.
data Truth { rate: F64, ratio: F64 = 1.0, contention: F64 = 0.0, most: F64 = 1e9 }

fn Truth.capacity(self, workers: Int) -> F64 {
  min(@rate * F64(workers) / (1.0 + @contention * F64(workers - 1)), @most)
}

const names: List<Text> = ["first", "middle", "last"]

// A chain of three stages. `noise` is how far a window's busy time may be off, as a fraction. In
// its first window at a count, a stage is busy for `cold_cost` times as long.
type World {
  truths: List<Truth>,
  pipeline: Adviser,
  counts: List<Int> = [1, 1, 1],
  noise: F64 = 0.0,
  cold_cost: F64 = 1.0,
  earlier_counts: List<Int> = [0, 0, 0],
  rng: random.Rng = random.new(0),
}

fn World.new(
  middle: Truth,
  options: Settings = Settings {},
  max_step: Int = Int.max_value(),
) -> World {
  World {
    truths: [Truth { rate: 300.0, ratio: 2.0 }, middle, Truth { rate: 450.0 }],
    pipeline: Adviser(
      names.map(name => Stage { name, workers: 1, max_step }),
      [Link { from: "first", to: "middle" }, Link { from: "middle", to: "last" }],
      options,
    ),
  }
}

// The items that reach a stage for each one at the source.
fn World.gain(self, at: Int) -> F64 {
  var gain = 1.0
  for truth in @truths[..at] { gain *= truth.ratio }
  gain
}

fn World.source_limit(self, at: Int) -> F64 { @truths[at].capacity(@counts[at]) / @gain(at) }

fn World.throughput(self) -> F64 {
  min(@source_limit(0), min(@source_limit(1), @source_limit(2)))
}

// Runs for ten minutes, reports, and follows the advice.
fn World.step(edit self, desired: F64) -> Advice {
  rate = min(desired, @throughput())
  for at, name in names {
    items = rate * @gain(at) * 600.0 / F64(@counts[at])
    error = 1.0 + @noise * (2.0 * @rng.float() - 1.0)
    cost = if @counts[at] == @earlier_counts[at] { 1.0 } else { @cold_cost }
    busy = whole(600_000.0 * error * cost * rate / @source_limit(at)) * 1ms
    report = Report {
      items_in: whole(items),
      items_out: whole(items * @truths[at].ratio),
      busy,
      starved: max(10m - busy, 0s),
    }

    @pipeline.observe(name, List.filled(@counts[at], report))
  }

  plan = @pipeline.advise([("first", desired)], 200)
  @pipeline.apply(plan)
  @earlier_counts = replace(edit @counts, plan.stages.map(row => row.workers))
  plan
}

fn whole(x: F64) -> Int {
  x.round().to_int() else panic("the simulation's numbers are small")
}

test "stages that scale in proportion are right after one pass, and stay so" {
  var world = World(Truth { rate: 110.0, ratio: 0.5 })
  for _ in 0..5 {
    expect world.step(1000.0).outlook == :met and world.counts == [4, 19, 3]
  }
}

test "contention is learned from the first change" {
  var world = World(Truth { rate: 110.0, contention: 0.03 })
  _ = world.step(1000.0)
  expect world.throughput() < 700.0
  for _ in 0..5 {
    expect world.step(1000.0).outlook == :met and world.counts == [4, 39, 5]
  }

  expect world.throughput() >= 1000.0 and world.truths[1].capacity(38) < 2000.0
}

test "a saturated resource is named, and tried again once its result is old" {
  var world = World(Truth { rate: 100.0, most: 1500.0 })
  for _ in 0..5 { _ = world.step(1000.0) }
  :short([only]) = world.step(1000.0).outlook else panic("expected one shortfall")
  expect only.stage == "middle" and only.cause == :diminishing_returns
  expect only.achievable.is_near(750.0, 0.1) and world.counts == [3, 20, 4]

  world.truths[1].most = 1e9
  for _ in 0..110 { _ = world.step(1000.0) }
  expect world.throughput() >= 1000.0
}

test "a saturated resource doesn't soak up the budget over time" {
  var world = World(Truth { rate: 100.0, most: 1500.0 }), total = 0
  for _ in 0..1000 {
    _ = world.step(1000.0)
    total += world.counts[1]
    expect world.throughput() >= 750.0
  }

  expect total / 1000 <= 30
}

test "the advice follows the workload as it gets heavier and lighter" {
  var world = World(Truth { rate: 110.0 })
  for (rate, needed) in [(110.0, 19), (70.0, 29), (30.0, 67), (210.0, 10)] {
    world.truths[1].rate = rate
    for _ in 0..3 { _ = world.step(1000.0) }
    expect world.counts[1] == needed
  }
}

test "noise of 5% doesn't strand a pipeline short of the rate or far over" {
  var world = World(Truth { rate: 110.0, contention: each(0.0, 0.02) })
  world.noise = 0.05
  world.rng = random.new(each(0..20))
  for round in 0..150 {
    _ = world.step(1000.0)
    if round >= 3 { expect 900.0 <= world.throughput() <= 1250.0 }
  }
}

// Of 200 windows after the first 20, how many end in a resize, and how many leave it too slow.
fn disturbances(options: Settings, contention: F64, seed: Int) -> (Int, Int) {
  var world = World(Truth { rate: 110.0, contention }, options), resizes = 0, misses = 0
  world.noise = 0.1
  world.cold_cost = 1.5
  world.rng = random.new(seed)
  for _ in 0..20 { _ = world.step(1000.0) }
  for _ in 0..200 {
    _ = world.step(1000.0)
    if world.counts != world.earlier_counts { resizes += 1 }
    if world.throughput() < 1000.0 { misses += 1 }
  }

  (resizes, misses)
}

test "the suggested settings are steady with 10% noise and slow starts, where the defaults aren't" {
  (contention, seed) = (each(0.0, 0.02), each(0..20))
  (resizes, misses) = disturbances(unattended, contention, seed)
  expect resizes <= 4 and misses == 0

  (usual_resizes, usual_misses) = disturbances(Settings {}, contention, seed)
  expect usual_resizes + usual_misses >= 60
}

test "with the suggested settings, a real slowdown is still made up for" {
  var world = World(Truth { rate: 110.0 }, unattended)
  for _ in 0..10 { _ = world.step(1000.0) }
  world.truths[1].rate = 55.0
  for _ in 0..10 { _ = world.step(1000.0) }
  expect world.throughput() >= 1000.0
}

test "a pipeline gets to the same counts with a step as without, both up and down" {
  max_step = each(1, 4, 100)
  var world = World(Truth { rate: 110.0, contention: 0.03 }, Settings {}, max_step)
  for (desired, expected) in [(1000.0, [4, 39, 5]), (200.0, [1, 4, 1])] {
    for _ in 0..40 { _ = world.step(desired) }
    expect world.step(desired).outlook == :met and world.counts == expected
  }
}

test "noise never moves a stage by more than its step, and the rate is still reached" {
  var world = World(Truth { rate: 110.0, contention: each(0.0, 0.02) }, unattended, max_step: 4)
  world.noise = 0.1
  world.cold_cost = 1.5
  world.rng = random.new(each(0..20))
  for round in 0..150 {
    plan = world.step(1000.0)
    expect plan.stages.all(row => (row.workers - row.current).abs() <= 4)
    if round >= 50 { expect world.throughput() >= 1000.0 }
  }
}
