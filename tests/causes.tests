// Checks that, with one source, the budget is blamed just if a larger one would give it more.
import adviser { Advice, Adviser, Link, Report, Settings, Shortfall, Stage }
import ./helpers { Lone, lone_stage }

// Each window has a count, and the items that each of its workers takes in during a busy minute.
fn after_windows(windows: [(Int, Int)], options: Settings = Settings {}) -> Lone {
  var lone = Lone(1, options)
  for (workers, items_in) in windows {
    lone.resize(workers)
    lone.report(Report { items_in, items_out: 0, busy: 60s })
  }

  lone
}

fn shortfall(plan: Advice) -> Shortfall? {
  if plan.outlook is :short([only]) { only } else { none }
}

fn expect_true_cause(pipeline: Adviser, source: Str, rate: F64, budget: Int) {
  now = shortfall(pipeline.advise([(source, rate)], budget)) else return
  most = shortfall(pipeline.advise([(source, rate)], Int.max_value()))?.achievable else rate

  // A rounding error is no gain, and one of a billionth or so may count or not.
  if now.cause == :budget {
    expect most > now.achievable * (1.0 + 1e-15)
  } else {
    expect most < now.achievable * (1.0 + 1e-8)
  }
}

test "workers that recover from a dip, but not as far as an earlier count, aren't asked for" {
  plan = after_windows([(1, 6000), (10, 672), (20, 300), (50, 132)]).ask(10_000.0, 1000)
  expect plan.stages[0].workers == 2 and shortfall(plan)?.cause == :diminishing_returns
}

test "workers that only get back to what an earlier count did aren't asked for" {
  // 10 workers and 30 both take in 113 items a second.
  lone = after_windows([(1, 6000), (10, 678), (20, 150), (30, 226), (100, 30)])
  plan = lone.ask(each(777.0, 1000.0), 1000)
  expect shortfall(plan)?.cause == :diminishing_returns and plan.stages[0].workers == 2
}

test "the budget isn't blamed when more workers would add too little to compute" {
  lone = after_windows([(1, 6000), (10, 1200)], Settings { min_gain: 1e-9 })
  plan = lone.ask(1000.0, Int.max_value())
  expect shortfall(plan)?.cause == :diminishing_returns
}

test "the cause is true of a stage whose capacity creeps up, dips and recovers" {
  // These are what the workers take in together, at 10, 20 and 50 of them. One takes in 6000.
  peak = each(6010, 6410, 6720, 7010, 9010)
  dip = each(3000, 6000, 6600)
  recovered = each(5000, 6300, 6500, 6600, 6900, 7500, 12_000)
  lone = after_windows([(1, 6000), (10, peak / 10), (20, dip / 20), (50, recovered / 50)])
  for budget in [1, 2, 9, 10, 30, 50, 1000] {
    expect_true_cause(lone.pipeline, "only", 10_000.0, budget)
  }
}

test "a later count that ties with an earlier one gets no workers, however the two round" {
  (peak, later) = (each(101..125), each(25, 30, 60))
  var lone = after_windows([(1, 6000), (10, peak * 6), (20, 150)])
  lone.resize(later)
  lone.pipeline.observe("only", [Report { items_in: peak * 60, items_out: 0, busy: 60s * later }])
  lone.revise(lone_stage(later, max_workers: later))
  for rate in [333.0, 777.0, 1000.0, 10_000.0] {
    expect_true_cause(lone.pipeline, "only", rate, 1000)
    expect lone.ask(rate, 1000).stages[0].workers <= 10
  }
}

type Count = Int where 1 <= it <= 60
type Level = Int where 0 <= it <= 12
type Earlier = Int where 0 <= it <= 1

// A stage that carried 100 items a second with one worker, and then these levels at these counts.
// `feeder` picks the earlier stage that feeds it.
data Node {
  results: List<(Count, Level)>,
  min_workers: Count?,
  max_workers: Count?,
  resized_to: Count?,
  feeder: Earlier,
}

// There are few levels, and most are close, so that counts and stages often tie or nearly do.
fn capacity(level: Level) -> Int {
  [100, 50, 102, 105, 107, 110, 112, 113, 120, 150, 200, 300, 1000][level]
}

fn links_of(nodes: [Node]) -> List<Link> {
  List.filled_by(nodes.size - 1, at => {
    Link { from: "{min(nodes[at + 1].feeder, at)}", to: "{at + 1}" }
  })
}

// Returns the adviser, and the smallest budget that it accepts.
fn observed(nodes: [Node], options: Settings) -> (Adviser, Int) {
  var stages = List<Stage>()
  for at, node in nodes {
    min_workers = node.min_workers.map(count => 1 + count / 4) else 1
    max_workers = max(node.max_workers else Int.max_value(), min_workers)
    stages.push(Stage { name: "{at}", workers: 1, min_workers, max_workers })
  }

  var pipeline = Adviser(stages, links_of(nodes), options), least = 0
  for at, node in nodes {
    Stage { name, min_workers, max_workers, .. } = stages[at]
    first: List<(Count, Level)> = [(1, 0)]
    for (workers, level) in first + node.results {
      items_in = capacity(level) * 60
      pipeline.resize(name, workers)
      pipeline.observe(name, [Report { items_in, items_out: items_in, busy: 60s * workers }])
    }

    held = node.resized_to.map(count => Int(count).clamp(min_workers, max_workers))
    if held is some(workers) { pipeline.resize(name, workers) }
    least += held else min_workers
  }

  (pipeline, least)
}

test "the cause is true of any curves, bounds and budget" (nodes: [Node; 3]) {
  for size in 1..=3 {
    for min_gain in [1e-12, 1e-9, 0.05, 0.5] {
      (pipeline, least) = observed(nodes[..size], Settings { min_gain })
      for rate in [111.0, 777.0, 10_000.0] {
        for spare in [0, 1, 2, 5, 9, 30, 1000, 1 << 60] {
          expect_true_cause(pipeline, "0", rate, least + spare)
        }
      }
    }
  }
}

test "the cause is true of any curves, steps and budget" (
  nodes: [Node; 3],
  steps: [Count?; 3],
  min_gain_is_tiny: Bool,
) {
  (pipeline, _) =
    observed(nodes, Settings { min_gain: if min_gain_is_tiny { 1e-12 } else { 0.05 } })
  rows = pipeline.advise([("0", 0.0)], 1000).stages
  var stepped = copy pipeline
  stepped.revise(
    List.filled_by(3, at => Stage {
      name: rows[at].name,
      workers: rows[at].current,
      max_step: steps[at].map(count => 1 + count / 4) else Int.max_value(),
    }),
    links_of(nodes),
  )

  least = stepped.advise([("0", 0.0)], 1000).total_workers()
  for rate in [111.0, 777.0, 10_000.0] {
    for spare in [0, 1, 2, 5, 9, 30, 1000] { expect_true_cause(stepped, "0", rate, least + spare) }
  }
}

type Huge = Int where 1_000_000 <= it <= 1_000_000_000_000_000_000

test "the cause is true of counts that are too large for a float to tell apart" (
  maximums: [Huge; 2],
  spare: Count,
) {
  var pipeline = Adviser(
    List.filled_by(2, at => Stage { name: "{at}", workers: 1, max_workers: maximums[at] }),
    [Link { from: "0", to: "1" }],
  )

  for name in ["0", "1"] {
    pipeline.observe(name, [Report { items_in: 6000, items_out: 6000, busy: 60s }])
  }

  needed = 2 * min(maximums[0], maximums[1])
  for budget in [needed / 2, needed - spare, needed + spare] {
    expect_true_cause(pipeline, "0", 1e30, budget)
  }
}
