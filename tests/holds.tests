// Follows the advice for a chain whose rate changes while some of its stages are held.
import adviser { Advice, Adviser, Link, Report, Settings, Stage }
import ./helpers { DrawnSettings, Trial, counts, minute_at, unattended }

// Each of a stage's workers takes in `rate` items a second. It reports once in `period` windows,
// whenever the window's number leaves this remainder.
data Node { workers: Int, rate: Int, period: Int = 1, remainder: Int = 0 }

fn Node.reports(self, workers: Int, window: Int) -> List<Report> {
  if window % @period != @remainder % @period { return [] }
  List.filled(workers, minute_at(@rate))
}

// The advice after each window, for the rate that's asked then.
fn advice_for_chain(nodes: [Node], options: Settings, rates: [F64]) -> List<Advice> {
  stages = List.filled_by(nodes.size, at => Stage { name: "{at}", workers: nodes[at].workers })
  links = List.filled_by(nodes.size - 1, at => Link { from: "{at}", to: "{at + 1}" })
  Trial { stages, links, options, budget: 10_000 }.run(
    rates.size,
    window => [("0", rates[window - 1])],
    (at, workers, window) => nodes[at].reports(workers, window),
  )
}

const pair: List<Node> = [Node { workers: 6, rate: 100 }, Node { workers: 17, rate: 37 }]

test "a rate that rises while a stage is held is met within two holds" {
  rates = List.filled(10, 500.0) + [580.0] + List.filled(150, 5000.0)
  for plan in advice_for_chain(pair, unattended, rates)[19..] {
    expect plan.outlook == :met and plan.stages[0].workers >= 50 and plan.stages[1].workers >= 136
  }
}

test "a rate that rises while the stages report in turn is met within two holds" {
  nodes = [Node { ..pair[0], period: 2, remainder: 1 }, Node { ..pair[1], period: 2 }]
  rates = List.filled(8, 600.0) + [620.0] + List.filled(80, 5000.0)
  for plan in advice_for_chain(nodes, Settings {}, rates)[13..] {
    expect plan.outlook == :met and counts(plan) == [50, 136]
  }
}

test "growing early takes nothing from another source" {
  // a is held at 5 and feeds b. c, which has no links, needs 20 workers.
  names: List<Text> = ["a", "b", "c"]
  var pipeline =
    Adviser(names.map(name => Stage { name, workers: 1 }), [Link { from: "a", to: "b" }])
  for name in names { pipeline.observe(name, [minute_at(100)]) }
  pipeline.resize("a", 5)
  (budget, early) = each((30, 5), (36, 8), (100, 10))
  plan = pipeline.advise([("a", 1000.0), ("c", 2000.0)], budget)
  expect counts(plan) == [5, early, 20]
  expect "{plan.outlook}"
    == "a will get 500 of 1000 items/s: a hasn't been measured at its new count."
}

type Count = Int where 1 <= it <= 20
type Speed = Int where 20 <= it <= 200
type Rate = Int where 100 <= it <= 5000
type Period = Int where 1 <= it <= 3
type Few = Int where 0 <= it <= 2

data Drawn { workers: Count, rate: Speed, period: Period, remainder: Few }

test "whatever was asked before, any chain gets its rate within two holds, and keeps it" (
  first: Drawn,
  others: [Drawn?; 5],
  earlier: List<Rate>,
  rate: Rate,
  settings: DrawnSettings,
) {
  nodes = ([first] + others.filter_map(one => one)).map(one => {
    Node { workers: one.workers, rate: one.rate, period: one.period, remainder: one.remainder }
  })

  options = settings.options()
  hold = (options.warm_up + options.smoothing) * (nodes.map(node => node.period).max() else 1)
  rates = earlier.map(one => F64(one)) + List.filled(5 * hold, F64(rate))
  for plan in advice_for_chain(nodes, options, rates)[earlier.size + 2 * hold - 1..] {
    expect plan.outlook == :met
    for at, node in nodes { expect plan.stages[at].workers * node.rate >= rate }
  }
}
