// Laws about several calls. This file is only here for its proofs, and users can't import it.

import ./adviser { Advice, Adviser, Link, Report, Settings, Stage, StageAdvice }

// Advice and problems can be read and printed without a panic or an endless loop.
pub fn reading_is_safe(asked: Adviser, rates: [(Str, F64)], budget: Int, name: Str) -> Text {
  claim never panics
  claim terminates

  plan = asked.advise(rates, budget) catch problem { return "{problem}" }
  _ = plan.stage(name)
  "{plan} {plan.total_workers()}"
}

// Time spent waiting never counts as cost. Take two advisers that start the same, and are told the
// same apart from how long the workers were starved or blocked. The first two laws say that they
// accept the same calls and stay the same but for waiting, and the third that they advise the same.

pub fn waiting_is_not_learned(
  take one: Adviser,
  take twin: Adviser,
  name: Str,
  reports: [Report],
  others: [Report],
) -> ProofOnly<Bool> {
  proved require one.is_same_but_for_waiting(twin) and have_same_work(reports, others)
  claim result

  // The sums that a tracker takes of them are the same.
  prove reports.sum(report => report.items_in) == others.sum(report => report.items_in)
  prove reports.sum(report => report.items_out) == others.sum(report => report.items_out)
  prove reports.sum(report => report.busy.micros()) == others.sum(report => report.busy.micros())
  prove reports.any(report => not report.is_valid()) == others.any(report => not report.is_valid())

  one_accepts = accepts(edit one, :observe(name, reports))
  twin_accepts = accepts(edit twin, :observe(name, others))
  proof_only(one_accepts == twin_accepts and one.is_same_but_for_waiting(twin))
}

pub fn waiting_never_comes_back(
  take one: Adviser,
  take twin: Adviser,
  change: Change,
) -> ProofOnly<Bool> {
  proved require one.is_same_but_for_waiting(twin)
  claim result

  one_accepts = accepts(edit one, change)
  twin_accepts = accepts(edit twin, change)
  proof_only(one_accepts == twin_accepts and one.is_same_but_for_waiting(twin))
}

pub fn waiting_never_changes_advice(
  one: Adviser,
  twin: Adviser,
  rates: [(Str, F64)],
  budget: Int,
) -> ProofOnly<Bool> {
  proved require one.is_same_but_for_waiting(twin)
  claim result

  plan = advice_if_any(one, rates, budget)
  twin_plan = advice_if_any(twin, rates, budget)
  prove (plan is none) == (twin_plan is none)
  prove if plan is some(a) and twin_plan is some(b) {
    identical(a.outlook, b.outlook) and a.stages.size == b.stages.size
  }

  proof_only(
    match (plan, twin_plan) {
      (some(first), some(second)) => differ_only_in_conditions(first, second)
      (none, none) => true
      else => false
    }
  )
}

// Nor does time spent busy while a stage warms up. Two advisers that are told different times stay
// the same but for waiting, so by the laws above they go on to advise the same.
pub fn warm_up_is_not_learned(
  take one: Adviser,
  take twin: Adviser,
  name: Str,
  reports: [Report],
  others: [Report],
) -> ProofOnly<Bool> {
  proved require one.is_same_but_for_waiting(twin) and one.is_warming_up(name)
  proved require reports.sum(report => report.items_in) == others.sum(report => report.items_in)
  proved require reports.sum(report => report.items_out) == others.sum(report => report.items_out)
  proved require reports.sum(report => report.busy.micros()) > 0
  proved require others.sum(report => report.busy.micros()) > 0
  claim result

  one_accepts = accepts(edit one, :observe(name, reports))
  twin_accepts = accepts(edit twin, :observe(name, others))
  proof_only(if one_accepts and twin_accepts { one.is_same_but_for_waiting(twin) } else { true })
}

// Headroom never costs any rate. Take two advisers that are told the same, only one of which has
// headroom. The first two laws say that they start and stay the same apart from that, and the third
// that their advice differs only by spare workers, who carry more.

pub fn headroom_is_not_described(
  stages: [Stage],
  links: [Link],
  options: Settings,
) -> ProofOnly<Bool> {
  claim if succeeds { result }

  one = Adviser(stages, links, options)
  plain = Adviser(stages, links, Settings { ..options, headroom: 0.0, tolerance: 0.0 })
  proof_only(one.is_same_but_for_headroom(plain) and not plain.has_headroom())
}

pub fn headroom_is_not_learned(
  take one: Adviser,
  take plain: Adviser,
  change: Change,
) -> ProofOnly<Bool> {
  proved require one.is_same_but_for_headroom(plain)
  claim result

  one_accepts = accepts(edit one, change)
  plain_accepts = accepts(edit plain, change)
  proof_only(one_accepts == plain_accepts and one.is_same_but_for_headroom(plain))
}

pub fn headroom_only_adds_spare_workers(
  one: Adviser,
  plain: Adviser,
  rates: [(Str, F64)],
  budget: Int,
) -> ProofOnly<Bool> {
  proved require one.is_same_but_for_headroom(plain) and not plain.has_headroom()
  claim result

  plan = advice_if_any(one, rates, budget)
  plain_plan = advice_if_any(plain, rates, budget)

  // Taken all at once, the advice's parts are too much for the search.
  prove (plan is none) == (plain_plan is none)
  prove if plan is some(a) and plain_plan is some(b) {
    identical(a.outlook, b.outlook) and a.stages.size == b.stages.size
  }

  prove if plan is some(a) and plain_plan is some(b) {
    every at in 0..a.stages.size { b.stages[at].spare == 0 }
  }

  prove if plan is some(a) and plain_plan is some(b) {
    every at, row in a.stages {
      row.spare == row.workers - b.stages[at].workers and row.spare >= 0
    }
  }

  prove if plan is some(a) and plain_plan is some(b) {
    every at, row in a.stages {
      row.condition == b.stages[at].condition and identical(row.true_rate, b.stages[at].true_rate)
    }
  }

  prove if plan is some(a) and plain_plan is some(b) {
    every at, row in a.stages {
      row.spare != 0 or identical(row.capacity, b.stages[at].capacity)
    }
  }

  prove if plan is some(a) and plain_plan is some(b) {
    every at, row in a.stages {
      row.spare == 0
        or (row.capacity is some(more) and b.stages[at].capacity is some(less) and more > less)
    }
  }

  prove if plan is some(a) and plain_plan is some(b) {
    every at, row in a.stages { has_only_gained(row, b.stages[at]) }
  }

  proof_only(
    match (plan, plain_plan) {
      (some(first), some(second)) => differ_only_in_spare(first, second)
      (none, none) => true
      else => false
    }
  )
}

// Each of the calls that can change an adviser.
pub type Change =
  | observe(Str, [Report])
  | resize(Str, Int)
  | apply(Advice)
  | revise([Stage], [Link])
  | forget(Str)

fn make(edit changed: Adviser, change: Change) {
  match change {
    :observe(name, reports) => changed.observe(name, reports)
    :resize(name, workers) => changed.resize(name, workers)
    :apply(plan) => changed.apply(plan)
    :revise(stages, links) => changed.revise(stages, links)
    :forget(name) => changed.forget(name)
  }
}

fn accepts(edit changed: Adviser, change: Change) -> Bool {
  make(edit changed, change) catch _ { return false }
  true
}

fn advice_if_any(asked: Adviser, rates: [(Str, F64)], budget: Int) -> Advice? {
  asked.advise(rates, budget) catch _ { return none }
}

// The waiting times may be anything that isn't negative.
spec fn have_same_work(reports: [Report], others: [Report]) -> Bool {
  reports.size == others.size and every at, report in reports {
    report.items_in == others[at].items_in
      and report.items_out == others[at].items_out
      and report.busy == others[at].busy
      and min(report.starved, report.blocked) >= 0s
      and min(others[at].starved, others[at].blocked) >= 0s
  }
}

spec fn differ_only_in_conditions(plan: Advice, other: Advice) -> Bool {
  identical(plan.outlook, other.outlook)
    and plan.stages.size == other.stages.size
    and every at, row in plan.stages {
      identical(other.stages[at], StageAdvice { ..row, condition: other.stages[at].condition })
    }
}

spec fn differ_only_in_spare(plan: Advice, plain: Advice) -> Bool {
  identical(plan.outlook, plain.outlook)
    and plan.stages.size == plain.stages.size
    and every at, row in plan.stages { has_only_gained(row, plain.stages[at]) }
}

spec fn has_only_gained(row: StageAdvice, plain: StageAdvice) -> Bool {
  identical(plain, StageAdvice {
    ..row,
    workers: plain.workers,
    capacity: plain.capacity,
    spare: 0,
  })
    and row.spare == row.workers - plain.workers
    and if row.spare == 0 {
      identical(row.capacity, plain.capacity)
    } else {
      row.spare > 0 and row.capacity is some(more) and plain.capacity is some(less) and more > less
    }
}
