// Follows the advice for a stage whose shared resource is saturated, and whose reports are noisy.
import adviser { Advice, Settings, Stage }
import random
import ./helpers { Lone, Trial, counts_over, minute_of, unattended }

const four = Stage { name: "only", workers: 4 }

// Four windows of 360 items a second, then four of 440, and so on in turn.
fn saturated(window: Int) -> F64 {
  if (window - 1) / 4 % 2 == 0 { 360.0 } else { 440.0 }
}

fn median(counts: [Int]) -> Int { counts.sorted()[counts.size / 2] }

test "a saturated stage that meets its rate stays near the workers that it has" {
  counts = counts_over(1000, four, unattended, 350.0, (_, window) => saturated(window))
  expect counts.all(count => count <= 20)
}

test "a stage is only suspected of being saturated at over twice its base's cost" {
  (last_rate, workers) = each((55, 6), (45, 4))
  var lone = Lone(4)
  lone.run_at(100)
  lone.resize(12)
  lone.run_at(66)
  lone.run_at(last_rate)
  plan = lone.ask(400.0, budget: 1000)
  expect plan.stages[0].workers == workers and plan.outlook == :met
}

test "a suspect stage's cost is expected to rise at least as fast as it has from its base" {
  var lone = Lone(4)
  for (workers, rate) in [(4, 100), (12, 25), (12, 40), (20, 30)] {
    lone.resize(workers)
    lone.run_at(rate)
  }

  plan = lone.ask(1000.0, budget: 1000)
  expect plan.stages[0].workers == 54
  expect "{plan.outlook}"
    == "only will get 651.3 of 1000 items/s: only gains too little from more workers."
}

// Two unlinked sources share a budget of 200. a is asked for 1000 items a second, and b for 5000.
fn beside_another(windows: Int, carried_by_a: fn(Int, Int) -> F64) -> List<Advice> {
  stages = [Stage { name: "a", workers: 4 }, Stage { name: "b", workers: 50 }]
  Trial { stages, options: unattended, budget: 200 }.run(
    windows,
    _ => [("a", 1000.0), ("b", 5000.0)],
    (at, workers, window) => {
      minute_of(if at == 0 { carried_by_a(workers, window) } else { 100.0 * F64(workers) }, workers)
    },
  )
}

test "a saturated stage that can't meet its rate gives workers back, and takes no other source's" {
  plans = beside_another(1000, (_, window) => saturated(window))
  expect plans.count(plan => plan.stages[0].workers <= 20) >= 900
  for plan in plans {
    expect plan.stages[1].workers >= 50
    if plan.outlook is :short(all) { expect all.all(one => one.cause != :budget) }
  }
}

test "a saturated stage gets its rate once its resource is no longer the limit" {
  plans = beside_another(1000, (workers, window) => {
    if window <= 500 { saturated(window) } else { 100.0 * F64(workers) }
  })

  expect plans[649..].all(plan => plan.outlook == :met)
}

test "a week of random noise doesn't grow a saturated stage" {
  (rate, options) = each((350.0, unattended), (1000.0, unattended), (1000.0, Settings {}))
  for seed in 0..10 {
    var rng = random.new(seed)
    counts = counts_over(10_080, four, options, rate, (_, _) => 400.0 * (0.9 + 0.2 * rng.float()))
    expect median(counts.last_items(1000)) <= 20
  }
}

// The items a second that each worker takes in, if every window is 0.2% slower than the last.
fn declining(window: Int) -> F64 { 100.0 * F64(0.998).powi(window) }

// How many windows a declining stage runs with too few workers for 5000 items a second.
fn windows_short(windows: Int, max_step: Int) -> Int {
  stage = Stage { name: "only", workers: 60, max_step }
  counts = counts_over(windows, stage, unattended, 5000.0, (workers, window) => {
    F64(workers) * declining(window)
  })

  var short = 0
  for at, count in counts {
    if F64(count) * declining(at + 2) < 5000.0 { short += 1 }
  }

  short
}

test "a real, slow decline isn't taken for saturation" {
  expect windows_short(400, max_step: each(10, Int.max_value())) <= 40
}

test "a slow decline that triples a stage's count costs a few holds, as README.md says" {
  (max_step, most) = each((Int.max_value(), 8), (10, 40))
  expect 0 < windows_short(1200, max_step) <= most
}

type Count = Int where 1 <= it <= 12
type Percent = Int where 0 <= it <= 10
type Ask = Int where 80 <= it <= 400
type Run = Int where 1 <= it <= 12

// A window is off by up to the noise, either at random or by all of it, up and down in turn.
type Noise = random(seed: Int) | in_turn(Run, offset: Run)

test "no saturated stage is grown for good, whatever its noise, rate, step and settings" (
  workers: Count,
  noise: Noise,
  percent: Percent,
  percent_asked: Ask,
  max_step: Count?,
  is_unattended: Bool,
) {
  // The workers that it starts with already saturate the resource, so any others add nothing.
  level = 100.0 * F64(workers)
  stage = Stage { name: "only", workers, max_step: max_step else Int.max_value() }
  options = if is_unattended { unattended } else { Settings {} }
  var rng = random.new(if noise is :random(seed) { seed } else { 0 })
  counts = counts_over(2000, stage, options, level * F64(percent_asked) / 100.0, (_, window) => {
    error = match noise {
      :random(_) => 2.0 * rng.float() - 1.0
      :in_turn(run, offset) => if (window + offset) / run % 2 == 0 { -1.0 } else { 1.0 }
    }

    level * (1.0 + error * F64(percent) / 100.0)
  })

  // Noise can pass for a small gain, so it may keep some of them. If it turns in time with the
  // holds, a higher count may even look better on every visit, so the stage just has to come back.
  near = counts.last_items(1000).count(count => count <= 5 * workers)
  expect near >= if noise is :random(_) { 500 } else { 100 }
}
