// Follows the advice for a chain whose rate changes while some of its stages are held.
import adviser { Advice, Adviser, Link, Settings, Stage }
import ./helpers { minute_at, unattended }

// Each of a stage's workers takes in `rate` items a second. It reports once in `period` windows,
// whenever the window's number leaves this remainder.
data Node { workers: Int, rate: Int, period: Int = 1, remainder: Int = 0 }

// The advice after each window, for the rate that's asked then.
fn follow(nodes: [Node], options: Settings, rates: [F64]) -> List<Advice> {
  names = List.filled_by(nodes.size, at => "{at}")
  var pipeline = Adviser(
    List.filled_by(nodes.size, at => Stage { name: names[at], workers: nodes[at].workers }),
    List.filled_by(nodes.size - 1, at => Link { from: names[at], to: names[at + 1] }),
    options,
  )

  var plans = List<Advice>(), counts = nodes.map(node => node.workers)
  for done, rate in rates {
    for at, node in nodes {
      if (done + 1) % node.period != node.remainder % node.period { continue }
      pipeline.observe(names[at], List.filled(counts[at], minute_at(node.rate)))
    }

    plan = pipeline.advise([("0", rate)], 10_000)
    pipeline.apply(plan)
    counts = plan.stages.map(row => row.workers)
    plans.push(plan)
  }

  plans
}

const pair: List<Node> = [Node { workers: 6, rate: 100 }, Node { workers: 17, rate: 37 }]

test "a rate that rises while a stage is held is met within two holds" {
  rates = List.filled(10, 500.0) + [580.0] + List.filled(150, 5000.0)
  for plan in follow(pair, unattended, rates)[19..] {
    expect plan.outlook == :met and plan.stages[0].workers >= 50 and plan.stages[1].workers >= 136
  }
}

test "so it is when the stages report in turn" {
  nodes = [Node { ..pair[0], period: 2, remainder: 1 }, Node { ..pair[1], period: 2 }]
  rates = List.filled(8, 600.0) + [620.0] + List.filled(80, 5000.0)
  for plan in follow(nodes, Settings {}, rates)[13..] {
    expect plan.outlook == :met and plan.stages.map(row => row.workers) == [50, 136]
  }
}

test "growing early takes nothing from another source" {
  // a is held at 5 and feeds b. c, which has no links, needs 20 workers.
  names: List<Text> = ["a", "b", "c"]
  var pipeline =
    Adviser(names.map(name => Stage { name, workers: 1 }), [Link { from: "a", to: "b" }])
  for name in names { pipeline.observe(name, [minute_at(100)]) }
  pipeline.resize("a", 5)
  (budget, early) = each((30, 5), (36, 8), (100, 10))
  plan = pipeline.advise([("a", 1000.0), ("c", 2000.0)], budget)
  expect plan.stages.map(row => row.workers) == [5, early, 20]
  expect "{plan.outlook}"
    == "a will get 500 of 1000 items/s: a hasn't been measured at its new count."
}

type Count = Int where 1 <= it <= 20
type Speed = Int where 20 <= it <= 200
type Rate = Int where 100 <= it <= 5000
type Period = Int where 1 <= it <= 3
type Few = Int where 0 <= it <= 2

data Drawn { workers: Count, rate: Speed, period: Period, remainder: Few }

test "whatever was asked before, any chain gets its rate within two holds, and keeps it" (
  first: Drawn,
  others: [Drawn?; 5],
  earlier: List<Rate>,
  rate: Rate,
  warm_up: Few,
  more_stretches: Few,
  has_headroom: Bool,
) {
  nodes = ([first] + others.filter_map(one => one)).map(one => {
    Node { workers: one.workers, rate: one.rate, period: one.period, remainder: one.remainder }
  })

  roomy = Settings { ..unattended, warm_up, smoothing: 1 + more_stretches }
  options = if has_headroom { roomy } else { Settings { ..roomy, headroom: 0.0, tolerance: 0.0 } }
  hold = (warm_up + options.smoothing) * (nodes.map(node => node.period).max() else 1)
  rates = earlier.map(one => F64(one)) + List.filled(5 * hold, F64(rate))
  for plan in follow(nodes, options, rates)[earlier.size + 2 * hold - 1..] {
    expect plan.outlook == :met
    for at, node in nodes { expect plan.stages[at].workers * node.rate >= rate }
  }
}
