// A stage as its user knows it, for the claims in adviser.stet. None of this is built.

import ./advice { Shortfall, StageAdvice }
import ./meter { Report }
import ./settings { Settings }
import ./stage { Stage }

// How a stage was last described, and the work that it has reported since its count last changed.
// After the warm-up, that's counted in `stretches`, as far as `smoothing`, and `items` and
// `busy_micros` are the work since the last of them, which took `stretch_micros`. `was_measured`
// says whether it has had enough at any count, and `has_sent` whether it has sent an item, since it
// was added or forgotten.
pub spec data Account {
  stage: Stage,
  warm_up_used: Int,
  stretches: Int,
  items: Int,
  busy_micros: Int,
  stretch_micros: Int,
  was_measured: Bool,
  has_sent: Bool,
}

pub spec fn Account.fresh(stage: Stage) -> Account {
  Account {
    stage,
    warm_up_used: 0,
    stretches: 0,
    items: 0,
    busy_micros: 0,
    stretch_micros: 0,
    was_measured: false,
    has_sent: false,
  }
}

pub spec fn Account.observed(self, reports: [Report], options: Settings) -> Account {
  if is_only_waiting(reports) { return self }
  has_sent = @has_sent or reports.sum(report => report.items_out) > 0
  if @is_warming_up(options) {
    return Account { ..self, warm_up_used: @warm_up_used + 1, has_sent }
  }

  items = @items + reports.sum(report => report.items_in)
  busy_micros = @busy_micros + reports.sum(report => report.busy.micros())
  if items < options.min_items or busy_micros < options.min_busy.micros() {
    return Account { ..self, items, busy_micros, has_sent }
  }

  stretches = min(@stretches + 1, options.smoothing)
  counted = Account {
    ..self,
    stretches,
    items: 0,
    busy_micros: 0,
    stretch_micros: busy_micros,
    has_sent,
  }

  Account { ..counted, was_measured: @was_measured or counted.has_enough(options) }
}

pub spec fn is_only_waiting(reports: [Report]) -> Bool {
  reports.sum(report => report.items_in) == 0
    and reports.sum(report => report.items_out) == 0
    and reports.sum(report => report.busy.micros()) == 0
}

pub spec fn Account.is_warming_up(self, options: Settings) -> Bool {
  @warm_up_used < options.warm_up
}

pub spec fn Account.revised(self, stage: Stage) -> Account {
  if stage.workers == @stage.workers {
    Account { ..self, stage }
  } else {
    Account {
      ..self,
      stage,
      warm_up_used: 0,
      stretches: 0,
      items: 0,
      busy_micros: 0,
      stretch_micros: 0,
    }
  }
}

// After the stage with this name is resized, which may be another one.
pub spec fn Account.resized(self, name: Str, workers: Int) -> Account {
  if name == @stage.name { @revised(Stage { ..@stage, workers }) } else { self }
}

pub spec fn Account.applied(self, rows: [StageAdvice]) -> Account {
  last = rows.last() else return self
  @applied(rows[..rows.size - 1]).resized(last.name, last.workers)
}

pub spec fn Account.has_enough(self, options: Settings) -> Bool { @stretches >= options.smoothing }

// Whether the stage is measured, and has since been busy for over twice as long as its latest
// stretch took.
pub spec fn Account.is_hung(self, options: Settings) -> Bool {
  @has_enough(options) and @busy_micros > 2 * @stretch_micros
}

// Whether a count is within the stage's bounds and its step, and is its current one if it lacks
// measurements. A hung stage only grows to its minimum.
pub spec fn Account.allows(self, count: Int, options: Settings) -> Bool {
  @stage.min_workers <= count <= @stage.max_workers
    and @stage.workers - @stage.max_step <= count <= @stage.workers + @stage.max_step
    and (@has_enough(options) or count == @stage.workers)
    and (not @is_hung(options) or count <= max(@stage.workers, @stage.min_workers))
}

// Whether no count within the stage's bounds is within its step.
pub spec fn Account.is_stranded(self) -> Bool {
  @stage.workers - @stage.max_step > @stage.max_workers
    or @stage.workers + @stage.max_step < @stage.min_workers
}

// Whether a shortfall names this stage, with a cause that's true of it at this count.
pub spec fn Account.is_blamed_by(
  self,
  shortfall: Shortfall,
  count: Int,
  options: Settings,
) -> Bool {
  is_at_maximum = count == @stage.max_workers
  shortfall.stage == @stage.name
    and (shortfall.cause == :max_workers) == is_at_maximum
    and (shortfall.cause == :unmeasured) == (not is_at_maximum and not @has_enough(options))
    and (shortfall.cause == :max_step)
      == (not is_at_maximum and not @is_hung(options) and count == @stage.workers + @stage.max_step)
    and (is_at_maximum or not @is_hung(options) or shortfall.cause == :diminishing_returns)
}
