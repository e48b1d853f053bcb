// Turns one stage's reports into its true cost per item and its output ratio.

// What one worker did since its last report. The numbers aren't running totals.
pub data Report {
  items_in: Int,
  items_out: Int,
  busy: Duration,
  starved: Duration = 0s,  // Waiting for input.
  blocked: Duration = 0s,  // Waiting for room downstream.
}

pub fn Report.is_valid(self) -> Bool {
  @items_in >= 0 and @items_out >= 0 and @busy >= 0s and @starved >= 0s and @blocked >= 0s
}

// The part of some reports that counts as processing. It has no place for time spent waiting, and
// it's all that a Meter is given.
pub data Work { items_in: i128 = 0, items_out: i128 = 0, busy_micros: i128 = 0 }
  where items_in >= 0 and items_out >= 0 and busy_micros >= 0

pub fn Work.of(reports: [Report]) -> Work {
  proved require every report in reports { report.is_valid() }
  claim result.items_in == reports.sum(report => report.items_in)
  claim result.items_out == reports.sum(report => report.items_out)
  claim result.busy_micros == reports.sum(report => report.busy.micros())

  Work {
    items_in: reports.sum(report => i128(report.items_in)),
    items_out: reports.sum(report => i128(report.items_out)),
    busy_micros: reports.sum(report => i128(report.busy.micros())),
  }
}

fn Work.plus(self, other: Work) -> Work {
  Work {
    items_in: sum_of(@items_in, other.items_in),
    items_out: sum_of(@items_out, other.items_out),
    busy_micros: sum_of(@busy_micros, other.busy_micros),
  }
}

fn Work.minus(self, part: Work) -> Work {
  proved require part.items_in <= @items_in
    and part.items_out <= @items_out
    and part.busy_micros <= @busy_micros

  Work {
    items_in: @items_in - part.items_in,
    items_out: @items_out - part.items_out,
    busy_micros: @busy_micros - part.busy_micros,
  }
}

pub fn sum_of(total: i128, more: i128) -> i128 {
  total.checked_add(more) else panic("a stage gets fewer than 2^64 reports")
}

// How much work it takes to trust a measurement, and how many windows to pass over before it. Each
// of its stretches has to have these items and this busy time.
pub data Threshold { items: Int, busy: Duration, warm_up: Int = 0, stretches: Int = 1 }
  where items > 0 and busy > 0s and warm_up >= 0 and stretches > 0

fn Threshold.is_enough_for_cost(self, work: Work) -> Bool {
  work.items_in >= @items and work.busy_micros >= @busy.micros()
}

// `total` is the latest stretches of work that were each enough by themselves, and `pending`, which
// has come since. That counts too, so that a stage that's busy but finishes nothing is seen to slow
// down. `latest` is empty until a stretch has ended. It's apart from those `earlier`, so that a
// stage without smoothing allocates nothing.
type Stretches {
  earlier: Deque<Work> = Deque(),
  latest: Work = Work {},
  pending: Work = Work {},
  total: Work = Work {},
}
  claim if @latest.items_in == 0 { @earlier.is_empty() and @latest == Work {} }
  claim @total.items_in
    == @earlier.into_list().sum(work => work.items_in) + @latest.items_in + @pending.items_in
  claim @total.items_out
    == @earlier.into_list().sum(work => work.items_out) + @latest.items_out + @pending.items_out
  claim @total.busy_micros
    == @earlier.into_list().sum(work => work.busy_micros)
      + @latest.busy_micros
      + @pending.busy_micros

fn Stretches.count(self) -> Int {
  if @latest.items_in == 0 { 0 } else { @earlier.size + 1 }
}

fn Stretches.add(edit self, work: Work, threshold: Threshold) {
  @total = @total.plus(work)
  @pending = @pending.plus(work)
  if not threshold.is_enough_for_cost(@pending) { return }

  if @count() == threshold.stretches {
    oldest = @earlier.pop_front() else replace(edit @latest, Work {})
    prove oldest.items_in <= @total.items_in
      and oldest.items_out <= @total.items_out
      and oldest.busy_micros <= @total.busy_micros
    @total = @total.minus(oldest)
  }

  if @latest.items_in > 0 { @earlier.push_back(@latest) }
  @latest = replace(edit @pending, Work {})
}

// `total` is the latest stretch of work that was enough by itself, and `pending`, which has come
// since.
type Recent { total: Work = Work {}, pending: Work = Work {} }
  claim @pending.items_in <= @total.items_in and @pending.busy_micros <= @total.busy_micros

fn Recent.add(edit self, work: Work, is_enough: fn(Work) -> Bool) {
  @total = @total.plus(work)
  @pending = @pending.plus(work)
  if is_enough(@pending) { @total = replace(edit @pending, Work {}) }
}

// The cost depends on the worker count and the ratio doesn't, so each has its own stretches of
// work.
pub type Meter {
  pub readonly threshold: Threshold,
  pub readonly warm_up_used: Int = 0,
  for_cost: Stretches = Stretches {},
  for_ratio: Recent = Recent {},
}
  claim @for_cost.count() <= @threshold.stretches
  claim if @warm_up_used < @threshold.warm_up { @for_cost.count() == 0 }

// The stretches at the current count, as far as the threshold, and the work since the last of them.
pub spec fn Meter.stretches_counted(self) -> Int { @for_cost.count() }

pub spec fn Meter.pending(self) -> Work { @for_cost.pending }

pub spec fn Meter.latest_stretch(self) -> Work { @for_cost.latest }

pub spec fn Meter.has_same_cost(self, other: Meter) -> Bool { identical(@for_cost, other.for_cost) }

pub fn Meter.new(threshold: Threshold) -> Meter { Meter { threshold } }

pub fn Meter.add(edit self, work: Work) {
  threshold = @threshold
  if @warm_up_used < threshold.warm_up {
    @warm_up_used += 1
  } else {
    @for_cost.add(work, threshold)
  }

  // This waits for enough items out as well. Otherwise a stage that sends one batch per thousand
  // items would seem to send nothing in most windows. It ends with an output, so that it has whole
  // batches. It isn't given the time, so that nothing keeps a warm-up's speed.
  @for_ratio.add(
    Work { ..work, busy_micros: 0 },
    total => work.items_out > 0 and min(total.items_in, total.items_out) >= threshold.items,
  )
}

// Drops the work that was done at the old worker count, and starts the warm-up again.
pub fn Meter.restart_cost(edit self) {
  @warm_up_used = 0
  @for_cost = Stretches {}
}

// The seconds that a worker is busy for each item in, or none without enough measurements.
pub fn Meter.cost(self) -> F64? {
  if @for_cost.count() < @threshold.stretches { return none }
  work = @for_cost.total
  F64(work.busy_micros) / F64(work.items_in) / 1e6
}

// Whether the workers have been busy for over twice as long as the latest stretch took, without
// ending another. A shorter wait may only be a batch.
pub fn Meter.is_overdue(self) -> Bool {
  Stretches { latest, pending, .. } = @for_cost
  pending.busy_micros - latest.busy_micros > latest.busy_micros
}

// The items in of the latest stretch, and of any windows since.
pub fn Meter.latest_items(self) -> F64 {
  F64(@for_cost.latest.items_in + @for_cost.pending.items_in)
}

// A floor under the cost, for when there's too little work to measure it. It supposes that there
// had been enough items for a stretch, and that the workers had all but finished `in_hand` more.
pub fn Meter.least_cost(self, in_hand: F64) -> F64 {
  work = @for_cost.total
  F64(work.busy_micros) / (max(F64(work.items_in), F64(@threshold.items)) + in_hand) / 1e6
}

// Whether any item has ever come out. A stretch is only replaced by another with items out.
pub fn Meter.has_sent(self) -> Bool { @for_ratio.total.items_out > 0 }

// The items out for each item in, or none without enough measurements.
pub fn Meter.ratio(self) -> F64? {
  Recent { total, pending } = @for_ratio
  if total.items_in < @threshold.items { return none }

  // What has come in since the last stretch may be going into a batch that's still to be sent. So
  // each of that stretch's counts stands until the pending work has passed it.
  items_in = max(total.items_in - pending.items_in, pending.items_in)
  items_out = max(total.items_out - pending.items_out, pending.items_out)
  F64(items_out) / F64(items_in)
}
