// Follows the advice for a chain whose rate changes while some of its stages are held.
import adviser { Advice, Adviser, Link, Settings, Stage }
import ./helpers { minute_at, unattended }

// Each of a stage's workers takes in `rate` items a second. It reports once in `period` windows,
// whenever the window's number leaves this remainder.
data Node { workers: Int, rate: Int, period: Int = 1, remainder: Int = 0 }

// The advice after each window, for the rate that's asked then.
fn follow(nodes: [Node], options: Settings, rates: [F64]) -> List<Advice> {
  names = List.filled_by(nodes.size, at => "{at}")
  var pipeline = Adviser(
    List.filled_by(nodes.size, at => Stage { name: names[at], workers: nodes[at].workers }),
    List.filled_by(nodes.size - 1, at => Link { from: names[at], to: names[at + 1] }),
    options,
  )

  var plans = List<Advice>(), counts = nodes.map(node => node.workers)
  for done, rate in rates {
    for at, node in nodes {
      if (done + 1) % node.period != node.remainder % node.period { continue }
      pipeline.observe(names[at], List.filled(counts[at], minute_at(node.rate)))
    }

    plan = pipeline.advise([("0", rate)], 10_000)
    pipeline.apply(plan)
    counts = plan.stages.map(row => row.workers)
    plans.push(plan)
  }

  plans
}

const pair: List<Node> = [Node { workers: 6, rate: 100 }, Node { workers: 17, rate: 37 }]

test "a rate that rises while a stage is held is met within two holds" {
  rates = List.filled(10, 500.0) + [580.0] + List.filled(150, 5000.0)
  for plan in follow(pair, unattended, rates)[19..] {
    expect plan.outlook == :met and plan.stages[0].workers >= 50 and plan.stages[1].workers >= 136
  }
}

test "so it is when the stages report in turn" {
  nodes = [Node { ..pair[0], period: 2, remainder: 1 }, Node { ..pair[1], period: 2 }]
  rates = List.filled(8, 600.0) + [620.0] + List.filled(80, 5000.0)
  for plan in follow(nodes, Settings {}, rates)[13..] {
    expect plan.outlook == :met and plan.stages.map(row => row.workers) == [50, 136]
  }
}
