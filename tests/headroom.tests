// Checks the spare workers that `headroom` and `tolerance` ask for, by example.
import adviser { Adviser, Link, Report, Settings, Stage }
import ./helpers { Lone, at_100, counts, is_about, linked, lone_stage, minute_at, roomy, spares }

test "a count that's within the tolerance is kept" {
  workers = each(11, 12, 13, 14)
  plan = at_100(lone_stage(workers), roomy).ask(1000.0)
  expect counts(plan) == [workers] and spares(plan) == [workers - 10] and plan.outlook == :met
}

test "a count that's outside the tolerance gets the headroom" {
  plan = at_100(lone_stage(each(10, 15)), roomy).ask(1000.0)
  expect counts(plan) == [12] and spares(plan) == [2] and plan.outlook == :met
  expect is_about(plan.stages[0].capacity, 1200.0)
}

test "missing headroom is no bottleneck and no shortfall" {
  row = at_100(lone_stage(10), roomy).ask(1000.0).stages[0]
  expect row.load == 1000.0 and row.condition == :busy

  plan = at_100(lone_stage(10, max_workers: 11), roomy).ask(1000.0)
  expect counts(plan) == [11] and plan.outlook == :met
}

test "a stage with no load has none spare, however large the headroom" {
  huge = Settings { headroom: F64.max_value(), tolerance: F64.max_value() }
  plan = at_100(lone_stage(14), each(roomy, huge)).ask(0.0)
  expect counts(plan) == [1] and plan.outlook == :met and not "{plan}".contains("spare")
}

fn pair(a: Int, b: Int, most_b: Int = Int.max_value()) -> List<Stage> {
  [Stage { name: "a", workers: a }, Stage { name: "b", workers: b, max_workers: most_b }]
}

test "the table has a last column for the spare workers" {
  expect "{linked(pair(10, 20), roomy).advise([("a", 1000.0)], 36)}" == """
    stage  condition  true rate  ratio  load  now  advised  spare
    a      busy             100      1  1000   10       12      2
    b      busy              50      1  1000   20       24      4
    The desired rate will be met.
    """
}

test "a budget that's too small for the headroom gives every stage the same margin" {
  (budget, expected) = each((36, [12, 24]), (33, [11, 22]), (32, [11, 21]), (31, [10, 20]))
  plan = linked(pair(10, 20), roomy).advise([("a", 1000.0)], budget)
  expect counts(plan) == expected and plan.outlook == :met
}

test "a budget that's too small for the rate leaves none spare" {
  plan = linked(pair(10, 20), roomy).advise([("a", 1000.0)], 27)
  expect counts(plan) == [9, 18]
    and plan.outlook is :short([only])
    and only.source == "a"
    and is_about(only.achievable, 900.0)
    and only.cause == :budget
}

test "a count that's kept by the tolerance is the first to give way to the budget" {
  (budget, expected) = each((38, [14, 24]), (37, [13, 24]))
  expect counts(linked(pair(14, 20), roomy).advise([("a", 1000.0)], budget)) == expected
}

test "stages that tie for a last spare worker all go without it, however their rates round" {
  items = each(6000..6100)
  stages = [Stage { name: "a", workers: 1 }, Stage { name: "b", workers: 1 }]
  var pipeline = Adviser(stages, [Link { from: "a", to: "b" }], roomy)
  pipeline.observe("a", [Report { items_in: items, items_out: 7 * items, busy: 60s }])
  pipeline.observe("b", [Report { items_in: 7 * items, items_out: 0, busy: 60s }])
  (budget, expected) = each((21, [10, 10]), (23, [11, 11]))
  expect counts(pipeline.advise([("a", F64(items) / 6.0)], budget)) == expected
}

test "the largest headroom takes the budget, and no more" {
  huge = Settings { headroom: F64.max_value(), tolerance: each(0.0, F64.max_value()) }
  expect counts(at_100(lone_stage(1), huge).ask(1000.0)) == [100]
}

test "a stage that a short source feeds keeps spare workers, but doesn't grow for them" {
  (current, advised) = each((7, 8), (8, 8), (10, 10), (11, 11), (12, 10))
  stages = pair(current, 16, most_b: 16) + [Stage { name: "c", workers: 10 }]
  plan = linked(stages, roomy).advise([("a", 1000.0), ("c", 1000.0)], 100)
  expect counts(plan) == [advised, 16, 12] and spares(plan) == [advised - 8, 0, 2]
  expect "{plan.outlook}" == "a will get 800 of 1000 items/s: b is at its maximum."
}

test "a short source feeds a stage through an unknown ratio, but not through a ratio of 0" {
  (drops_all, joiners) = each((false, 10), (true, 12))
  assumed_ratio: F64? = if drops_all { 0.0 } else { none }
  var pipeline = Adviser(
    [
      Stage { name: "short", workers: 1, max_workers: 1, assumed_ratio },
      Stage { name: "other", workers: 10 },
      Stage { name: "join", workers: 10 },
    ],
    [Link { from: "short", to: "join" }, Link { from: "other", to: "join" }],
    roomy,
  )

  pipeline.observe("short", [Report { ..minute_at(100), items_out: 0 }])
  for name in ["other", "join"] { pipeline.observe(name, [minute_at(100); 10]) }
  expect counts(pipeline.advise([("short", 1000.0), ("other", 1000.0)], 100)) == [1, 12, joiners]
}

test "diminishing returns limit the spare workers" {
  var lone = at_100(lone_stage(10), roomy)
  lone.resize(20)
  lone.run_at(50)
  within = lone.ask(900.0)
  expect counts(within) == [10] and spares(within) == [1] and within.outlook == :met

  beyond = lone.ask(1100.0)
  expect counts(beyond) == [10] and spares(beyond) == [0]
  expect beyond.outlook is :short([only]) and only.cause == :diminishing_returns
}

test "a count that's within the tolerance isn't kept if it carries no more than the plain one" {
  // 10 workers take in 1000 items a second, 12 no more than that, and 14 take in 1400.
  var lone = at_100(lone_stage(14), Settings { headroom: 0.2, tolerance: 0.2 })
  lone.resize(10)
  lone.run_at(100)
  lone.resize(12)
  lone.report(Report { items_in: each(4000, 5000), items_out: 0, busy: 60s })
  expect counts(lone.ask(1000.0)) == [10]
}

test "a count that's within the tolerance isn't kept if it only seems to carry more by rounding" {
  // 10 workers and 12 take in the same between them.
  items = each(100..130) * 600
  var lone = Lone(1, Settings { headroom: 0.2, tolerance: 0.2 })
  for (workers, items_in) in [(20, 2 * items), (10, items), (12, items)] {
    lone.resize(workers)
    lone.pipeline.observe("only", [Report { items_in, items_out: 0, busy: 60s * workers }])
  }

  expect counts(lone.ask(F64(items) / 60.0)) == [10]
}

test "a held stage gets none spare" {
  var lone = at_100(lone_stage(1), roomy)
  lone.resize(10)
  plan = lone.ask(1000.0)
  expect counts(plan) == [10] and spares(plan) == [0] and plan.outlook == :met
}

fn steady() -> Lone {
  var lone = Lone(1, Settings { ..roomy, warm_up: 1, smoothing: 2 })
  for expected in [1, 1, 12] {
    lone.run_at(100)
    expect counts(lone.follow(1000.0)) == [expected]
  }

  lone
}

test "with warm-up, smoothing, headroom and tolerance, noise doesn't resize a stage" {
  var lone = steady()
  rates = each([90, 115], [115, 90])
  for window in 0..20 {
    lone.run_at(rates[window % 2])
    plan = lone.follow(1000.0)
    expect counts(plan) == [12] and plan.outlook == :met
    expect spares(plan) == [if window < 2 { 0 } else { 2 }]
  }
}

test "with warm-up, smoothing, headroom and tolerance, a stall is still noticed" {
  var lone = steady()
  for _ in 0..5 {
    lone.run_at(0)
    expect counts(lone.follow(1000.0)) == [12]
  }

  expect lone.ask(1000.0).outlook is :short([only]) and only.cause == :unmeasured
}
