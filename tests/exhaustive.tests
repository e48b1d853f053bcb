// Compares the advice for small pipelines with trying every way to staff them.
import adviser { Advice, Adviser, Link, Report, Stage }

type Few = Int where 1 <= it <= 4
type Quarters = Int where 0 <= it <= 4
type Ratio = Int where 0 <= it <= 6
type Rate = Int where 1 <= it <= 12
type Desired = Int where 0 <= it <= 40
type Spare = Int where 0 <= it <= 12

// A stage as it really is. `from` has its link from each earlier stage, where 0 quarters is no
// link.
data Truth {
  workers: Few,
  bounds: (Few, Few),
  rate: Rate,
  halves_out: Ratio,
  from: [Quarters; 3],
  desired: Desired,
}

fn Truth.low(self) -> Int { min(@bounds.0, @bounds.1) }
fn Truth.high(self) -> Int { max(@bounds.0, @bounds.1) }

fn is_source(truths: [Truth], at: Int) -> Bool { truths[at].from[..at].all(share => share == 0) }

fn advised(truths: [Truth], budget: Int) -> Advice {
  var stages = List<Stage>(), links = List<Link>(), rates = List<(Str, F64)>()
  names = ["0", "1", "2", "3"]
  for at, truth in truths {
    name = names[at]
    stages.push(Stage {
      name,
      workers: truth.workers,
      min_workers: truth.low(),
      max_workers: truth.high(),
    })

    if is_source(truths, at) { rates.push((name, F64(truth.desired))) }
    for earlier, share in truth.from[..at] {
      if share > 0 {
        links.push(Link { from: names[earlier], to: name, share: F64(share) / 4.0 })
      }
    }
  }

  var pipeline = Adviser(stages, links)
  for at, truth in truths {
    items_in = truth.rate * 100
    report = Report {
      items_in,
      items_out: items_in * truth.halves_out / 2,
      busy: 100s,
      starved: 7s,
    }

    pipeline.observe(names[at], List.filled(truth.workers, report))
  }

  pipeline.advise(rates, budget)
}

fn load(truths: [Truth], at: Int, source_rates: [F64]) -> F64 {
  if is_source(truths, at) { return source_rates[at] }
  var total = 0.0
  for earlier, share in truths[at].from[..at] {
    total += load(truths, earlier, source_rates) * F64(truths[earlier].halves_out * share) / 8.0
  }

  total
}

// The largest fraction of these rates that the counts can carry, up to all of them.
fn carried(truths: [Truth], counts: [Int], source_rates: [F64]) -> F64 {
  var fraction = 1.0
  for at, truth in truths {
    needed = load(truths, at, source_rates)
    if needed > 0.0 {
      fraction = min(fraction, F64(counts[at] * truth.rate) / needed)
    }
  }

  fraction
}

fn every_staffing(truths: [Truth]) -> List<List<Int>> {
  var staffings: List<List<Int>> = [[]]
  for truth in truths {
    var longer = List<List<Int>>()
    for counts in staffings {
      for count in truth.low()..=truth.high() { longer.push(counts + [count]) }
    }

    staffings = longer
  }

  staffings
}

fn number(name: Str) -> Int { name.to_int() else panic("the stages' names are numbers") }

const tolerance = 1e-9

test "the advice is the best that any staffing can do" (truths: [Truth; 4], spare: Spare) {
  expect_best(truths, spare)
}

test "a stage that grew for another source is no longer named as the limit" {
  plain = Truth { workers: 1, bounds: (1, 2), rate: 1, halves_out: 0, from: [0, 0, 0], desired: 4 }
  first = Truth { ..plain, halves_out: 2 }
  second = Truth { ..plain, bounds: (1, 1), rate: 2, halves_out: 1 }
  joined = Truth { ..plain, from: [1, 4, 0] }
  expect_best([first, second, joined, Truth { ..plain, from: [3, 0, 0] }], 2)
}

fn expect_best(truths: [Truth], spare: Int) {
  budget = truths.sum(truth => truth.low()) + spare
  plan = advised(truths, budget)
  counts = plan.stages.map(row => row.workers)
  allowed = every_staffing(truths).filter(staffing => staffing.sum() <= budget)
  expect allowed.has(counts)

  desired = truths.map(truth => F64(truth.desired))
  shortfalls = if plan.outlook is :short(all) { all } else { [] }
  var promised = copy desired
  for shortfall in shortfalls {
    expect shortfall.achievable < shortfall.desired
    promised[number(shortfall.source)] = shortfall.achievable
  }

  // What's promised is delivered, and no staffing treats the worst-off source better.
  expect (plan.outlook == :met) == (carried(truths, counts, desired) == 1.0)
  expect carried(truths, counts, promised) >= 1.0 - tolerance
  for other in allowed {
    expect carried(truths, other, desired) <= carried(truths, counts, desired) + tolerance

    // Not one of the workers could be spared.
    if carried(truths, other, promised) >= 1.0 - tolerance {
      for at, count in counts { expect other[at] >= count }
    }
  }

  // The stage that's named is full, takes items from that source, and can't grow for that cause.
  for shortfall in shortfalls {
    at = number(shortfall.stage)
    expect load(truths, at, promised).is_near(F64(counts[at] * truths[at].rate), tolerance)
    alone = List.filled_by(4, source => if source == number(shortfall.source) { 1.0 } else { 0.0 })
    expect load(truths, at, alone) > 0.0
    expect shortfall.cause == if counts[at] == truths[at].high() { :max_workers } else { :budget }

    // Nor could the source get more without another getting less.
    var raised = copy promised
    raised[number(shortfall.source)] += 1e-4
    expect allowed.all(other => carried(truths, other, raised) < 1.0 - tolerance)
  }
}
