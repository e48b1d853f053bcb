// Checks pipelines with many sources and many ties, which are too large to try every staffing.
import adviser { Adviser, Link, Report, Stage }
import random

// A stage whose workers each take in `rate` items a second, and pass each one on. `from` has the
// earlier stages that feed it, and a source has none.
data Node { rate: Int = 1, max_workers: Int = 9, from: List<Int> = [], desired: Int = 0 }

fn random_nodes(edit rng: random.Rng) -> List<Node> {
  var nodes = List<Node>()
  for at in 0..4 + rng.below(7) {
    // Most rates are small, so that they tie, and the rest make limits that fall between the ties.
    rate = if rng.below(3) > 0 { 2 } else { 1 + rng.below(20) }
    var node = Node { rate, max_workers: 1 + rng.below(5) }
    for _ in 0..min(at, rng.below(3)) { node.from.push_unique(rng.below(at)) }
    if node.from.is_empty() {
      node.desired = if rate == 2 { 8 } else { 1 + rng.below(24) }
    }

    nodes.push(node)
  }

  nodes
}

fn loads_at(nodes: [Node], source_rates: [F64]) -> List<F64> {
  var loads = copy source_rates
  for at, node in nodes {
    for earlier in node.from { loads[at] += loads[earlier] }
  }

  loads
}

// The fewest workers that carry these rates, whatever the bounds and the budget.
fn fewest(nodes: [Node], source_rates: [F64]) -> List<Int> {
  loads = loads_at(nodes, source_rates)
  List.filled_by(
    nodes.size,
    at => (loads[at] / F64(nodes[at].rate) - 1e-7).ceil().to_int_clamped(1),
  )
}

fn number(name: Str) -> Int { name.to_int() else panic("the stages' names are numbers") }

test "no worker is spare, and no source could get more, with any budget" (seed: Int) {
  var rng = random.new(seed)
  nodes = random_nodes(edit rng)
  for spare in 0..12 { expect_no_waste(nodes, nodes.size + spare) }
}

fn expect_no_waste(nodes: [Node], budget: Int) {
  names = List.filled_by(nodes.size, at => "{at}")
  var stages = List<Stage>(), links = List<Link>(), rates = List<(Str, F64)>()
  for at, node in nodes {
    stages.push(Stage { name: names[at], workers: 1, max_workers: node.max_workers })
    for earlier in node.from { links.push(Link { from: names[earlier], to: names[at] }) }
    if node.from.is_empty() { rates.push((names[at], F64(node.desired))) }
  }

  var pipeline = Adviser(stages, links)
  for at, node in nodes {
    items = node.rate * 100
    pipeline.observe(names[at], [Report { items_in: items, items_out: items, busy: 100s }])
  }

  plan = pipeline.advise(rates, budget)
  counts = plan.stages.map(row => row.workers)
  shortfalls = if plan.outlook is :short(all) { all } else { [] }
  var promised = nodes.map(node => F64(node.desired))
  for shortfall in shortfalls { promised[number(shortfall.source)] = shortfall.achievable }
  expect counts == fewest(nodes, promised)

  for shortfall in shortfalls {
    // A little more from this source would overload the stage that's named, and there's no way to
    // staff for it.
    var raised = copy promised
    raised[number(shortfall.source)] += 1e-4
    needed = fewest(nodes, raised)
    at = number(shortfall.stage)
    expect needed[at] > counts[at]
    expect shortfall.cause
      == if counts[at] == nodes[at].max_workers { :max_workers } else { :budget }
    if shortfall.cause == :budget { expect needed.sum() > budget }
  }
}

test "a source that gets a last worker doesn't leave another's idle" {
  // Sources 0 and 3 tie, and source 1 gets its second worker before 0 gets the one that's left.
  nodes = [
    Node { rate: 2, desired: 8 },
    Node { rate: 15, desired: 16 },
    Node { rate: 19, max_workers: 1, from: [0, 1] },
    Node { rate: 2, desired: 8 },
    Node { rate: 2, from: [3] },
    Node { rate: 2, from: [4] },
  ]

  expect_no_waste(nodes, 8)
}
