// Compares the advice for small pipelines with trying every way to staff them.
import adviser { Advice, Adviser, Cause, Link, Report, Settings, Stage }

type Few = Int where 1 <= it <= 4
type Quarters = Int where 0 <= it <= 4
type Ratio = Int where 0 <= it <= 6
type Rate = Int where 1 <= it <= 12
type Desired = Int where 0 <= it <= 40
type Step = Int where 1 <= it <= 2
type Spare = Int where 0 <= it <= 12

// What the adviser has seen of a stage.
type History =
  | steady  // It was measured at its current count, and scales in proportion.
  | varied([Rate; 4])  // It was measured at every count, and had these rates for each worker.
  | resized  // It scales in proportion, and was only measured at another count.
  | silent(has_assumed_ratio: Bool)  // It's like steady, but has yet to send anything.
  | unseen(has_assumed_ratio: Bool)

// A stage as it really is. `from` has its link from each earlier stage, where 0 quarters is no
// link.
data Truth {
  workers: Few,
  bounds: (Few, Few),
  rate: Rate,
  halves_out: Ratio,
  from: [Quarters; 3],
  desired: Desired,
  history: History = :steady,
  max_step: Step? = none,
}

fn Truth.low(self) -> Int { min(@bounds.0, @bounds.1) }
fn Truth.high(self) -> Int { max(@bounds.0, @bounds.1) }

fn Truth.is_within_step(self, count: Int) -> Bool {
  step = @max_step else return true
  (count - @current()).abs() <= step
}

fn Truth.is_held(self) -> Bool { @history is :resized | :unseen(_) }
fn Truth.has_ratio(self) -> Bool { @history is not :silent(false) | :unseen(false) }
fn Truth.has_sent(self) -> Bool { @halves_out > 0 and @history is not :silent(_) | :unseen(_) }

// A held stage is put within its bounds, since there would be no advice otherwise.
fn Truth.current(self) -> Int {
  if @is_held() { @workers.clamp(@low(), @high()) } else { @workers }
}

// A stage that has never been measured isn't known to limit anything.
fn Truth.capacity(self, count: Int) -> F64 {
  match @history {
    :steady | :resized | :silent(_) => F64(count * @rate)
    :varied(rates) => F64(count * rates[count - 1])
    :unseen(_) => F64.infinity()
  }
}

fn is_source(truths: [Truth], at: Int) -> Bool { truths[at].from[..at].all(share => share == 0) }

fn feeds_another(truths: [Truth], at: Int) -> Bool {
  truths[at + 1..].any(later => later.from[at] > 0)
}

fn advised(truths: [Truth], budget: Int) -> Advice {
  var stages = List<Stage>(), links = List<Link>(), rates = List<(Str, F64)>()
  names = ["0", "1", "2", "3"]
  for at, truth in truths {
    name = names[at]
    stages.push(Stage {
      name,
      workers: truth.current(),
      min_workers: truth.low(),
      max_workers: truth.high(),
      max_step: truth.max_step else Int.max_value(),
      assumed_ratio: if truth.has_ratio() and not truth.has_sent() {
        F64(truth.halves_out) / 2.0
      } else {
        none
      },
    })

    if is_source(truths, at) { rates.push((name, F64(truth.desired))) }
    for earlier, share in truth.from[..at] {
      if share > 0 {
        links.push(Link { from: names[earlier], to: name, share: F64(share) / 4.0 })
      }
    }
  }

  // With so low a min_gain, any gain that these rates can show is worth having.
  var pipeline = Adviser(stages, links, Settings { min_gain: 0.001 })
  for at, truth in truths {
    current = truth.current()
    measured_counts: List<Int> = match truth.history {
      :steady | :silent(_) => [current]
      :varied(_) => [1, 2, 3, 4].filter(count => count != current) + [current]
      :resized => [current + 1]
      :unseen(_) => []
    }

    for count in measured_counts {
      items_in = 100 * if truth.history is :varied(all) { all[count - 1] } else { truth.rate }
      items_out = if truth.has_sent() { items_in * truth.halves_out / 2 } else { 0 }
      report = Report { items_in, items_out, busy: 100s, starved: 7s }
      pipeline.resize(names[at], count)
      pipeline.observe(names[at], List.filled(count, report))
    }

    pipeline.resize(names[at], current)
  }

  pipeline.advise(rates, budget)
}

// The part of a stage's load that's known.
fn load(truths: [Truth], at: Int, source_rates: [F64]) -> F64 {
  if is_source(truths, at) { return source_rates[at] }
  var total = 0.0
  for earlier, share in truths[at].from[..at] {
    if not truths[earlier].has_ratio() { continue }
    total += load(truths, earlier, source_rates) * F64(truths[earlier].halves_out * share) / 8.0
  }

  total
}

fn desired_rates(truths: [Truth]) -> List<F64> { truths.map(truth => F64(truth.desired)) }

fn may_get_items(truths: [Truth], at: Int) -> Bool {
  load(truths, at, desired_rates(truths)) > 0.0 or may_get_more(truths, at)
}

// Whether items may reach a stage by way of one whose ratio isn't known.
fn may_get_more(truths: [Truth], at: Int) -> Bool {
  for earlier, share in truths[at].from[..at] {
    feeder = truths[earlier]
    sends_more = if feeder.has_ratio() {
      feeder.halves_out > 0 and may_get_more(truths, earlier)
    } else {
      may_get_items(truths, earlier)
    }

    if share > 0 and sends_more { return true }
  }

  false
}

// The lowest and the highest count that the rules allow.
fn choices(truths: [Truth], at: Int) -> (Int, Int) {
  truth = truths[at]
  if truth.is_held() { return (truth.current(), truth.current()) }
  if may_get_more(truths, at) {
    return (truth.workers.clamp(truth.low(), truth.high()), truth.high())
  }

  (truth.low(), truth.high())
}

// The largest fraction of these rates that the counts can carry, up to all of them.
fn carried(truths: [Truth], counts: [Int], source_rates: [F64]) -> F64 {
  var fraction = 1.0
  for at, truth in truths {
    needed = load(truths, at, source_rates)
    if needed > 0.0 {
      fraction = min(fraction, truth.capacity(counts[at]) / needed)
    }
  }

  fraction
}

fn every_staffing(truths: [Truth]) -> List<List<Int>> {
  var staffings: List<List<Int>> = [[]]
  for at in 0..truths.size {
    (low, high) = choices(truths, at)
    var longer = List<List<Int>>()
    for counts in staffings {
      for count in low..=high {
        if truths[at].is_within_step(count) { longer.push(counts + [count]) }
      }
    }

    staffings = longer
  }

  staffings
}

fn number(name: Str) -> Int { name.to_int() else panic("the stages' names are numbers") }

const tolerance = 1e-9

test "the advice is the best that any staffing can do" (truths: [Truth; 4], spare: Spare) {
  for tried in [copy truths[..], truths.map(truth => Truth { ..truth, max_step: none })] {
    expect_best(tried, spare)

    // Stages that scale in proportion tie more often.
    expect_best(tried.map(truth => Truth { ..truth, history: :steady }), spare)
  }
}

test "a stage that grew for another source is no longer named as the limit" {
  plain = Truth { workers: 1, bounds: (1, 2), rate: 1, halves_out: 0, from: [0, 0, 0], desired: 4 }
  first = Truth { ..plain, halves_out: 2 }
  second = Truth { ..plain, bounds: (1, 1), rate: 2, halves_out: 1 }
  joined = Truth { ..plain, from: [1, 4, 0] }
  expect_best([first, second, joined, Truth { ..plain, from: [3, 0, 0] }], 2)
}

fn expect_best(truths: [Truth], spare: Int) {
  staffings = every_staffing(truths)
  if staffings.is_empty() {
    expect advised(truths, 100) fails :too_far_out_of_bounds(_)
    return
  }

  least = staffings[0].sum()
  expect advised(truths, least - 1) fails :budget_too_small(_)

  budget = least + spare
  plan = advised(truths, budget)
  counts = plan.stages.map(row => row.workers)
  allowed = staffings.filter(staffing => staffing.sum() <= budget)
  expect allowed.has(counts)

  desired = desired_rates(truths)
  shortfalls = if plan.outlook is :short(all) { all } else { [] }
  var promised = copy desired
  for shortfall in shortfalls {
    expect shortfall.achievable < shortfall.desired
    promised[number(shortfall.source)] = shortfall.achievable
  }

  var unknown = List<Text>()
  for at, truth in truths {
    lacks_ratio = not truth.has_ratio() and feeds_another(truths, at)
    if (truth.history is :unseen(_) or lacks_ratio) and may_get_items(truths, at) {
      unknown.push("{at}")
    }
  }

  if carried(truths, counts, desired) < 1.0 {
    expect not shortfalls.is_empty()
  } else {
    expect plan.outlook == if unknown.is_empty() { :met } else { :unknown(unknown) }
  }

  // What's promised is delivered, and no staffing treats the worst-off source better.
  expect carried(truths, counts, promised) >= 1.0 - tolerance
  for other in allowed {
    expect carried(truths, other, desired) <= carried(truths, counts, desired) + tolerance
  }

  // Not one of the workers could be spared, now or else once a limiting stage's hold ends.
  enough = allowed.filter(other => carried(truths, other, promised) >= 1.0 - tolerance)
  fewest =
    List.filled_by(4, at => enough.map(other => other[at]).min() else panic("some are enough"))
  named = shortfalls.map(shortfall => number(shortfall.stage))
  if named.any(at => truths[at].is_held()) {
    expect_early_growth(truths, counts, fewest, named, budget)
  } else {
    expect counts == fewest
  }

  // The stage that's named is full, takes items from that source, and can't grow for that cause.
  for shortfall in shortfalls {
    at = number(shortfall.stage)
    expect load(truths, at, promised).is_near(truths[at].capacity(counts[at]), tolerance)
    alone = List.filled_by(4, source => if source == number(shortfall.source) { 1.0 } else { 0.0 })
    expect load(truths, at, alone) > 0.0
    expect shortfall.cause == true_cause(truths[at], counts[at])

    // Nor could the source get more without another getting less.
    var raised = copy promised
    raised[number(shortfall.source)] += 1e-4
    expect allowed.all(other => carried(truths, other, raised) < 1.0 - tolerance)
  }
}

// The stages that aren't held have their part of the best staffing that could follow the holds.
fn expect_early_growth(truths: [Truth], counts: [Int], fewest: [Int], named: [Int], budget: Int) {
  freed = truths.map(truth => {
    if truth.history is not :resized { return truth }
    Truth { ..truth, workers: truth.current(), history: :steady }
  })

  // None has fewer workers than it needs now, and a limit that isn't held doesn't move.
  free = [0, 1, 2, 3].filter(at => not truths[at].is_held())
  later = every_staffing(freed).filter(other => {
    other.sum() <= budget
      and [0, 1, 2, 3].all(at => other[at] >= fewest[at])
      and free.all(at => not named.has(at) or other[at] == fewest[at])
  })

  desired = desired_rates(truths)
  best = later.map(other => carried(truths, other, desired)).max() else panic("fewest is one")
  expect later.any(other => {
    free.all(at => other[at] == counts[at]) and carried(truths, other, desired) >= best - tolerance
  })

  // With several sources, one that isn't the worst off may get up to all of its rate.
  sources = [0, 1, 2, 3].count(at => is_source(truths, at) and desired[at] > 0.0)
  for at in free {
    needed = load(truths, at, desired) * if sources == 1 { best } else { 1.0 }
    for fewer in fewest[at]..counts[at] {
      expect truths[at].capacity(fewer) < needed * (1.0 - tolerance)
    }
  }
}

fn true_cause(truth: Truth, count: Int) -> Cause {
  if count == truth.high() { return :max_workers }
  if truth.is_held() { return :unmeasured }
  if truth.max_step is some(step) and count == truth.current() + step { return :max_step }
  for more in count..=truth.high() {
    if truth.is_within_step(more) and truth.capacity(more) > truth.capacity(count) {
      return :budget
    }
  }

  :diminishing_returns
}
