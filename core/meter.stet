// Turns one stage's reports into its true cost per item and its output ratio.

import ./settings { Settings }
import ./stretches { Stretches, Tally }

// What one worker did since its last report. The numbers aren't running totals.
pub data Report {
  items_in: Int,
  items_out: Int,
  busy: Duration,
  starved: Duration = 0s,  // Waiting for input.
  blocked: Duration = 0s,  // Waiting for room downstream.
}

pub fn Report.is_valid(self) -> Bool {
  @items_in >= 0 and @items_out >= 0 and @busy >= 0s and @starved >= 0s and @blocked >= 0s
}

// The part of some reports that counts as processing. It has no place for time spent waiting, and
// it's all that a Meter is given.
pub data Work { items_in: i128 = 0, items_out: i128 = 0, busy_micros: i128 = 0 }
  where items_in >= 0 and items_out >= 0 and busy_micros >= 0

pub fn Work.of(reports: [Report]) -> Work {
  proved require every report in reports { report.is_valid() }
  claim result.items_in == reports.sum(report => report.items_in)
  claim result.items_out == reports.sum(report => report.items_out)
  claim result.busy_micros == reports.sum(report => report.busy.micros())

  Work {
    items_in: reports.sum(report => i128(report.items_in)),
    items_out: reports.sum(report => i128(report.items_out)),
    busy_micros: reports.sum(report => i128(report.busy.micros())),
  }
}

// The amount in `for_cost` is busy microseconds, and in `for_ratio` it's items out. They're apart
// because the cost depends on the worker count, and the ratio doesn't.
pub type Meter {
  pub readonly settings: Settings,
  pub readonly warm_up_used: Int = 0,
  pub readonly for_cost: Stretches = Stretches(),
  for_ratio: Stretches = Stretches(),
}
  claim @settings.is_valid()
  claim @for_cost.count() <= @settings.smoothing
  claim if @warm_up_used < @settings.warm_up { @for_cost.count() == 0 }

pub fn Meter.new(settings: Settings) -> Meter {
  proved require settings.is_valid()

  Meter { settings }
}

pub fn Meter.add(edit self, work: Work) {
  if @warm_up_used < @settings.warm_up { @warm_up_used += 1 } else { @add_to_cost(work) }
  @add_to_ratio(work)
}

fn Meter.add_to_cost(edit self, work: Work) {
  proved require @warm_up_used >= @settings.warm_up

  @for_cost.add(Tally { items: work.items_in, amount: work.busy_micros })
  Tally { items, amount: busy_micros } = @for_cost.pending
  if items >= @settings.min_items and busy_micros >= @settings.min_busy.micros() {
    @for_cost.end_stretch(keep: @settings.smoothing)
  }
}

// This waits for enough items out as well. Otherwise a stage that sends one batch per thousand
// items would seem to send nothing in most windows. It ends with an output, so that it has whole
// batches.
fn Meter.add_to_ratio(edit self, work: Work) {
  @for_ratio.add(Tally { items: work.items_in, amount: work.items_out })
  Tally { items, amount: items_out } = @for_ratio.pending
  if work.items_out > 0 and min(items, items_out) >= @settings.min_items {
    @for_ratio.end_stretch(keep: 1)
  }
}

// Drops the work that was done at the old worker count, and starts the warm-up again.
pub fn Meter.restart_cost(edit self) {
  @warm_up_used = 0
  @for_cost = Stretches()
}

// Whether there are enough stretches at the current count.
pub fn Meter.is_measured(self) -> Bool { @for_cost.count() >= @settings.smoothing }

// The seconds that a worker is busy for each item in, or none without enough measurements. What's
// pending counts too, so that a stage that's busy but finishes nothing is seen to slow down.
pub fn Meter.cost(self) -> F64? {
  if not @is_measured() { return none }
  Tally { items, amount: busy_micros } = @for_cost.total
  F64(busy_micros) / F64(items) / 1e6
}

// Whether the stage is measured, and has since been busy for over twice as long as its latest
// stretch took. A shorter wait may only be a batch.
pub fn Meter.is_hung(self) -> Bool {
  latest = @for_cost.latest.amount
  @is_measured() and @for_cost.pending.amount - latest > latest
}

// The items in of the latest stretch, and of any windows since.
pub fn Meter.latest_items(self) -> F64 { F64(@for_cost.latest.items + @for_cost.pending.items) }

// A floor under the cost, for when there's too little work to measure it. It supposes that there
// had been enough items for a stretch, and that the workers had all but finished `in_hand` more.
pub fn Meter.least_cost(self, in_hand: F64) -> F64 {
  Tally { items, amount: busy_micros } = @for_cost.total
  F64(busy_micros) / (max(F64(items), F64(@settings.min_items)) + in_hand) / 1e6
}

// Whether any item has ever come out. A stretch is only replaced by another with items out.
pub fn Meter.has_sent(self) -> Bool { @for_ratio.total.amount > 0 }

// The items out for each item in, or none without enough measurements.
pub fn Meter.ratio(self) -> F64? {
  if @for_ratio.total.items < @settings.min_items { return none }

  // What has come in since the last stretch may be going into a batch that's still to be sent. So
  // each of that stretch's counts stands until the pending work has passed it.
  (latest, pending) = (@for_ratio.latest, @for_ratio.pending)
  F64(max(latest.amount, pending.amount)) / F64(max(latest.items, pending.items))
}
