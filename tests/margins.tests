// Compares the spare workers with a slow model of the rules. The model only ever asks advisers that
// have no headroom and no steps: one for the plain counts, and one for each stage alone for its
// other counts.
import adviser { Advice, Adviser, Link, Report, Settings, Stage }
import random

const most_workers = 16

// A stage, and the items a minute that its workers took in together at each count that it ran at.
// It passes on half of them or all, unless it has yet to send. `from` has the stages that feed it.
data Node {
  stage: Stage,
  results: List<(Int, Int)>,
  halves_out: Int = 2,
  from: List<Int> = [],
  desired: F64 = 0.0,
}

fn random_node(at: Int, edit rng: random.Rng) -> Node {
  // Capacities mostly grow in proportion, or else stay close, so that they creep, dip and tie.
  var results = List<(Int, Int)>()
  each_worker = 1500 * (1 + rng.below(4))
  for _ in 0..if rng.below(12) == 0 { 0 } else { 1 + rng.below(4) } {
    workers = 1 + rng.below(12)
    level = if rng.below(2) == 0 { each_worker * workers } else { 12_000 + 120 * rng.below(8) }
    results.push((workers, level))
  }

  // A few stages are held at a new count.
  workers = if results.last() is some((last, _)) and rng.below(8) > 0 {
    last
  } else {
    1 + rng.below(12)
  }

  var node = Node {
    stage: Stage {
      name: "{at}",
      workers,
      min_workers: min(1 + rng.below(2), workers),
      max_workers: if rng.below(4) == 0 { workers } else { most_workers },
    },
    results,
    halves_out: if rng.below(8) == 0 { 0 } else { 1 + rng.below(2) },
  }

  for _ in 0..min(at, rng.below(3)) { node.from.push_unique(rng.below(at)) }
  if node.from.is_empty() { node.desired = F64(10 * rng.below(25)) }
  node
}

fn Node.teach(self, edit pipeline: Adviser) {
  for (workers, items_in) in @results {
    pipeline.resize(@stage.name, workers)
    report = Report { items_in, items_out: items_in * @halves_out / 2, busy: 60s * workers }
    pipeline.observe(@stage.name, [report])
  }

  pipeline.resize(@stage.name, @stage.workers)
}

fn advised(nodes: [Node], options: Settings, budget: Int) -> Advice {
  links = nodes.flat_map(node => node.from.map(at => Link { from: "{at}", to: node.stage.name }))
  var pipeline = Adviser(nodes.map(node => node.stage), links, options), rates = List<(Str, F64)>()
  for node in nodes {
    node.teach(edit pipeline)
    if node.from.is_empty() { rates.push((node.stage.name, node.desired)) }
  }

  pipeline.advise(rates, budget)
}

// What the stage would get alone, with an unlimited budget and at least these workers.
fn Node.count_for(self, load: F64, min_workers: Int) -> Int {
  alone = Node { ..self, stage: Stage { ..@stage, min_workers }, from: [], desired: load }
  advised([alone], Settings {}, Int.max_value()).stages[0].workers
}

// What the stage is expected to carry at a count, or 0 if it has never been measured.
fn Node.capacity(self, workers: Int) -> F64 {
  pinned = Node {
    ..self,
    stage: Stage { name: @stage.name, workers, min_workers: workers, max_workers: workers },
    from: [],
  }

  advised([pinned], Settings {}, workers).stages[0].capacity else 0.0
}

// What the rules need to know of a stage. `floor` is the fewest workers that its load may get.
data Facts { node: Node, plain: Int, floor: Int, load: F64, is_fixed: Bool, is_fed_short: Bool }

fn facts_of(nodes: [Node], plain: Advice) -> List<Facts> {
  shortfalls = if plain.outlook is :short(all) { all } else { [] }
  var facts = List<Facts>()
  for at, node in nodes {
    row = plain.stages[at]
    own = shortfalls.first_where(one => one.source == row.name)
    var load = own?.achievable else node.desired, is_fed_short = own is not none
    for earlier in node.from {
      ratio = plain.stages[earlier].output_ratio
      load += facts[earlier].load * (ratio else 0.0)
      if facts[earlier].is_fed_short and ratio != 0.0 { is_fed_short = true }
    }

    facts.push(Facts {
      node,
      plain: row.workers,
      floor: if row.is_load_complete { node.stage.min_workers } else { row.current },
      load,
      is_fixed: row.condition == :unmeasured or shortfalls.any(one => one.stage == row.name),
      is_fed_short,
    })
  }

  facts
}

fn Facts.count_for(self, margin: F64) -> Int {
  max(@node.count_for((1.0 + margin) * @load, @floor), @plain)
}

fn Facts.unless_useless(self, count: Int) -> Int {
  if @node.capacity(count) > @node.capacity(@plain) + 1e-6 { count } else { @plain }
}

fn Facts.wanted(self, options: Settings) -> Int {
  if @is_fixed { return @plain }
  current = @node.stage.workers
  var count = @count_for(options.headroom)
  if current >= @count_for(options.headroom - options.tolerance)
      and current <= @count_for(options.headroom + options.tolerance) {
    count = current
  }

  if @is_fed_short { count = min(count, max(@plain, current)) }
  @unless_useless(count)
}

fn slow_counts(facts: [Facts], options: Settings, budget: Int) -> List<Int> {
  wanted = facts.map(one => one.wanted(options))
  if wanted.sum() <= budget { return wanted }

  // The counts only change at a margin that some count of some stage just carries.
  top = options.headroom + options.tolerance
  var margins: List<F64> = [0.0, top]
  for one in facts.filter(one => one.load > 0.0) {
    for count in 1..=most_workers { margins.push(one.node.capacity(count) / one.load - 1.0) }
  }

  for margin in margins.filter(margin => 0.0 <= margin <= top).sorted_by(margin => -margin) {
    capped = List.filled_by(facts.size, at => {
      facts[at].unless_useless(min(wanted[at], facts[at].count_for(margin)))
    })

    if capped.sum() <= budget { return capped }
  }

  panic("the plain counts fit")
}

// The same stage with no step, and with bounds that leave it the counts within that distance.
fn Node.bounded_by_step(self) -> Node {
  Stage { name, workers, min_workers, max_workers, max_step, .. } = @stage
  if max_step == Int.max_value() { return self }
  stage = Stage {
    name,
    workers,
    min_workers: max(min_workers, workers - max_step),
    max_workers: min(max_workers, workers + max_step),
  }

  Node { ..self, stage }
}

fn Node.is_stopped_by_step(self, workers: Int) -> Bool {
  workers - @stage.workers == @stage.max_step and workers < @stage.max_workers
}

fn expect_model(nodes: [Node], options: Settings, budget: Int) {
  bounded = nodes.map(node => node.bounded_by_step())
  plain = advised(bounded, Settings {}, budget) catch :budget_too_small(needed) {
    expect advised(nodes, options, budget) fails :budget_too_small(needed)
    return
  }

  var expected = copy plain
  for at, workers in slow_counts(facts_of(bounded, plain), options, budget) {
    edit row = expected.stages[at]
    row.spare = workers - row.workers
    row.workers = workers
    if row.spare > 0 { row.capacity = nodes[at].capacity(workers) }
  }

  if edit expected.outlook is :short(shortfalls) {
    for edit one in shortfalls {
      at = one.stage.to_int() else panic("the stages' names are numbers")
      if nodes[at].is_stopped_by_step(expected.stages[at].workers) { one.cause = :max_step }
    }
  }

  expect advised(nodes, options, budget) == expected
}

test "the spare workers are the slow model's, with any curves and any budget" (seed: Int) {
  var rng = random.new(seed)
  for _ in 0..10 { expect_random_pipeline(edit rng) }
}

test "the spare workers are the slow model's when most of the stages have a step" (seed: Int) {
  var rng = random.new(seed)
  for _ in 0..10 { expect_random_pipeline(edit rng, has_steps: true) }
}

fn expect_random_pipeline(edit rng: random.Rng, has_steps: Bool = false) {
  var nodes = List<Node>()
  for at in 0..1 + rng.below(5) { nodes.push(random_node(at, edit rng)) }
  for edit node in nodes {
    if has_steps and rng.below(4) > 0 { node.stage.max_step = 1 + rng.below(5) }
  }

  percent = [2, 5, 20, 50, 100][rng.below(5)]
  options = Settings {
    headroom: F64(percent) / 100.0,
    tolerance: F64(rng.below(percent + 1)) / 100.0,
  }

  least = advised(nodes, Settings {}, 1000).total_workers()
  most = advised(nodes, options, 1000).total_workers()
  for budget in least - 2..=most { expect_model(nodes, options, budget) }
}

test "the common margin is the highest that fits, even if some lower ones don't" {
  // For a margin of 2% the first stage creeps up to 12 workers, but at any more it stops at 2.
  creeping = Node {
    stage: Stage { name: "0", workers: 12 },
    results: [(1, 6000), (2, 12_000), (12, 12_240)],
    desired: 200.0,
  }

  steady = Node {
    stage: Stage { name: "1", workers: 208 },
    results: [(208, 208 * 60)],
    desired: 200.0,
  }

  options = Settings { headroom: 0.02, tolerance: 0.02 }
  for (budget, expected) in [(220, [12, 208]), (209, [2, 207]), (206, [4, 202])] {
    expect advised([creeping, steady], options, budget).stages.map(row => row.workers) == expected
  }
}
