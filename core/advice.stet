// What the adviser answers. Every rate is in items per second.

import unicode
import ./stage { Condition }

// The stages are in the order that they were described.
pub data Advice { stages: List<StageAdvice>, outlook: Outlook }

pub data StageAdvice {
  name: Text,
  workers: Int,  // The advised count.
  current: Int,
  condition: Condition,

  // What would reach the stage at the desired rates. If it isn't complete, more may come through a
  // stage whose output ratio isn't known.
  load: F64,
  is_load_complete: Bool,

  true_rate: F64?,     // What one worker takes in while it's busy, at the current count.
  output_ratio: F64?,  // Items out per item in.
  capacity: F64?,      // What the advised workers are expected to be able to take in together.

  spare: Int = 0,  // How many of the advised workers are there for `headroom` and `tolerance`.
}

// Whether the advised workers are known to fall more than a billionth short of the load.
pub spec fn StageAdvice.is_too_slow(self) -> Bool {
  @capacity is some(capacity) and not (capacity >= @load * (1.0 - 1e-9))
}

// Whether items may reach the stage, and either it has never been measured or its ratio is unknown.
pub spec fn StageAdvice.is_unknown(self) -> Bool {
  (@capacity is none or @output_ratio is none) and (@load != 0.0 or not @is_load_complete)
}

// Whether the advised counts will carry the desired rates. `short` has an entry for each source
// that won't reach its rate. `unknown` means that no limit was found, but that items may reach
// these stages, which have never been measured or whose output ratio isn't known.
pub type Outlook = met | short(List<Shortfall>) | unknown(List<Text>)

// `stage` is the limiting stage. If some stage has never been measured, or its output ratio isn't
// known, the source may get even less than `achievable`.
pub data Shortfall { source: Text, desired: F64, achievable: F64, stage: Text, cause: Cause }

// Why the limiting stage doesn't get more workers.
pub type Cause = max_workers | budget | diminishing_returns | unmeasured | max_step

pub fn Advice.stage(self, name: Str) -> read StageAdvice? {
  @stages.first_where(stage => stage.name == name)
}

pub fn Advice.total_workers(self) -> Int {
  claim result == @stages.sum(stage => stage.workers)

  Int.of(@stages.sum(stage => i128(stage.workers)))
    else panic("advice fits in its budget, unless it's been edited")
}

// A table with a row for each stage, and then the outlook.
pub Advice is Shown {
  fn text(self) -> Text {
    header: List<Text> = [
      "stage", "condition", "true rate", "ratio", "load", "now", "advised", "spare",
    ]
    var rows = [header] + @stages.map(cells)
    if @stages.all(stage => stage.spare == 0) {
      for edit row in rows { _ = row.pop() }
    }

    aligned =
      unicode.format_table(rows, [:left, :left, :right, :right, :right, :right, :right, :right])
    "{aligned}{@outlook}"
  }
}

fn cells(stage: StageAdvice) -> List<Text> {
  [
    stage.name,
    stage.condition.name,
    stage.true_rate.map(rounded) else "?",
    stage.output_ratio.map(rounded) else "?",
    if stage.is_load_complete { rounded(stage.load) } else { "{rounded(stage.load)}+" },
    "{stage.current}",
    "{stage.workers}",
    "{stage.spare}",
  ]
}

pub Outlook is Shown {
  fn text(self) -> Text {
    match self {
      :met => "The desired rate will be met."
      :short(shortfalls) => shortfalls.map(shortfall => "{shortfall}").join("\n")
      :unknown(names) => "The rate can't be predicted without measurements of {names.join(", ")}."
    }
  }
}

pub Shortfall is Shown {
  fn text(self) -> Text {
    why = match @cause {
      :max_workers => "is at its maximum"
      :budget => "needs more workers than the budget has left"
      :diminishing_returns => "gains too little from more workers"
      :unmeasured => "hasn't been measured at its new count"
      :max_step => "can't grow further in one step"
    }

    (achievable, desired) = rounded_apart(@achievable, @desired)
    "{@source} will get {achievable} of {desired} items/s: {@stage} {why}."
  }
}

// Small numbers get more places, so that a rare item doesn't look like none.
fn rounded(number: F64) -> Text {
  if number < 0.001 { return "{number}" }
  "{number.round_to(usual_places(number))}"
}

fn usual_places(number: F64) -> Int {
  if number < 1.0 { 4 } else if number < 100.0 { 2 } else { 1 }
}

// If two numbers would print alike, both get the fewest extra places that tell them apart.
fn rounded_apart(one: F64, other: F64) -> (Text, Text) {
  usual = (rounded(one), rounded(other))
  if usual.0 != usual.1 { return usual }

  // Floats that differ do so within 17 digits.
  for extra in 1..=17 {
    longer = (with_extra_places(one, extra), with_extra_places(other, extra))
    if longer.0 != longer.1 { return longer }
  }

  usual
}

fn with_extra_places(number: F64, extra: Int) -> Text {
  require 1 <= extra <= 17

  number.to_fixed(usual_places(number) + extra).without_trailing_zeros()
}
