// Checks how far `max_step` lets a stage move in one advice, by example.
import adviser { Adviser, Cause, Stage }
import ./helpers { at_100, counts, is_short, linked, roomy, spares }

const careful = Stage { name: "only", workers: 10, max_step: 4 }

test "a stage gets what it needs within its step, and the workers it can't shed aren't spare" {
  (rate, workers) = each((1300.0, 13), (1400.0, 14), (800.0, 8), (600.0, 6), (100.0, 6), (0.0, 6))
  plan = at_100(careful).ask(rate)
  expect counts(plan) == [workers] and spares(plan) == [0] and plan.outlook == :met
}

test "a stage that needs more than a step is named" {
  plan = at_100(careful).ask(1401.0)
  expect counts(plan) == [14] and is_short(plan, "only", :max_step, 1400.0)
}

test "a large change takes several advices, with the stage held after each" {
  var lone = at_100(careful)
  expect counts(lone.follow(2000.0)) == [14]
  held = lone.ask(2000.0)
  expect counts(held) == [14] and is_short(held, "only", :unmeasured, 1400.0)

  lone.run_at(100)
  second = lone.follow(2000.0)
  expect counts(second) == [18] and is_short(second, "only", :max_step, 1800.0)

  lone.run_at(100)
  last = lone.ask(2000.0)
  expect counts(last) == [20] and last.outlook == :met
}

test "the step is only blamed under the maximum" {
  (max_workers, workers, cause) =
    each((12, 12, Cause.max_workers), (14, 14, Cause.max_workers), (15, 14, Cause.max_step))
  plan = at_100(Stage { ..careful, max_workers }).ask(2000.0)
  expect counts(plan) == [workers] and is_short(plan, "only", cause, 100.0 * F64(workers))
}

test "the budget is only blamed short of the whole step" {
  (budget, workers, cause) = each((13, 13, Cause.budget), (14, 14, Cause.max_step))
  plan = at_100(careful).ask(2000.0, budget)
  expect counts(plan) == [workers] and is_short(plan, "only", cause, 100.0 * F64(workers))
}

const pair: List<Stage> = [
  Stage { name: "a", workers: 2 },
  Stage { name: "b", workers: 4, max_step: 4 },
]

test "the other stages are sized for the rate that a stage's step allows" {
  expect "{linked(pair).advise([("a", 1000.0)], 100)}" == """
    stage  condition   true rate  ratio  load  now  advised
    a      bottleneck        100      1  1000    2        4
    b      bottleneck         50      1  1000    4        8
    a will get 400 of 1000 items/s: b can't grow further in one step.
    """
}

test "a source isn't held back by the step of a stage that it doesn't feed" {
  without = linked(pair).advise([("a", 1000.0)], 100)
  c = Stage { name: "c", workers: 1 }
  plan = linked(pair + [c]).advise([("a", 1000.0), ("c", 3000.0)], 100)
  expect counts(plan) == [4, 8, 30]
  expect plan.stages[..2] == without.stages and plan.outlook == without.outlook
}

test "a revised step keeps the measurements, and a resize by hand may be of any size" {
  var lone = at_100(careful)
  lone.revise(Stage { ..careful, max_step: 7 })
  expect counts(lone.ask(2000.0)) == [17]
  lone.revise(Stage { name: "only", workers: 10 })
  expect counts(lone.ask(2000.0)) == [20]

  lone.revise(careful)
  lone.resize(30)
  expect lone.ask(2000.0).stages[0].current == 30 and counts(lone.ask(2000.0)) == [30]
  lone.run_at(100)
  expect counts(lone.ask(2000.0)) == [26]
}

test "a step under 1 is refused, and the message names the stage" {
  bad = Stage { ..careful, max_step: each(0, -1, Int.min_value()) }
  expect Adviser([bad], []) fails :bad_max_step("only")

  var lone = at_100(careful)
  expect lone.revise(bad) fails :bad_max_step("only")
  expect lone.pipeline == at_100(careful).pipeline
  lone.revise(bad) catch problem {
    expect "{problem}" == "the max_step of only must be at least 1"
  }
}

test "the largest step is no limit" {
  lone = at_100(Stage { ..careful, max_step: Int.max_value() })
  expect counts(lone.ask(2000.0)) == [20] and counts(lone.ask(0.0)) == [1]
}

test "a stage that's outside its bounds is brought within them, if one step can do it" {
  rate = each(0.0, 2000.0)
  expect counts(at_100(Stage { ..careful, max_workers: 6 }).ask(rate)) == [6]
  expect counts(at_100(Stage { ..careful, min_workers: 14 }).ask(rate)) == [14]
}

test "there's no advice if one step can't bring a stage within its bounds" {
  lone = at_100(each(Stage { ..careful, max_workers: 5 }, Stage { ..careful, min_workers: 15 }))
  expect lone.ask(1000.0) fails :too_far_out_of_bounds("only")
  _ = lone.ask(1000.0) catch problem {
    expect "{problem}" == "only is further outside its bounds than its max_step"
  }
}

test "there's no advice for a budget that the stages can't shrink to in one step" {
  expect is_short(at_100(careful).ask(1000.0, budget: 6), "only", :budget, 600.0)
  expect at_100(careful).ask(1000.0, budget: 5) fails :budget_too_small(6)
}

test "only workers that a stage could shed are spare" {
  (workers, max_step, advised, spare) = each((20, 4, 16, 0), (16, 4, 12, 0), (13, 1, 13, 1))
  plan = at_100(Stage { ..careful, workers, max_step }, roomy).ask(1000.0)
  expect counts(plan) == [advised] and spares(plan) == [spare] and plan.outlook == :met
}

test "spare workers keep to the step too, and the table shows a 0 for a stage that has none" {
  stages = [
    Stage { name: "a", workers: 10, max_step: 1 },
    Stage { name: "b", workers: 40, max_step: 5 },
  ]

  expect "{linked(stages, roomy).advise([("a", 1000.0)], 100)}" == """
    stage  condition  true rate  ratio  load  now  advised  spare
    a      busy             100      1  1000   10       11      1
    b      busy              50      1  1000   40       35      0
    The desired rate will be met.
    """
}
