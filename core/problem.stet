// The ways in which a call to the adviser can be refused. A refused call changes nothing.

pub type Problem =
  | duplicate_stage(Text)
  | unknown_stage(Text)
  | duplicate_link(from: Text, to: Text)
  | bad_share(from: Text, to: Text)
  | cycle(List<Text>)
  | bad_setting(Text)
  | bad_workers(Text)
  | bad_bounds(Text)
  | bad_max_step(Text)
  | bad_assumed_ratio(Text)
  | negative_report(Text)
  | too_many_reports(stage: Text, workers: Int)
  | held_out_of_bounds(Text)
  | too_far_out_of_bounds(Text)
  | not_a_source(Text)
  | missing_rate(Text)
  | duplicate_rate(Text)
  | bad_rate(Text)
  | load_too_large(Text)
  | budget_too_small(needed: i128)

pub Problem is Shown {
  fn text(self) -> Text {
    match self {
      :duplicate_stage(name) => "two stages are named {name}"
      :unknown_stage(name) => "no stage is named {name}"
      :duplicate_link(from, to) => "{from} is linked to {to} twice"
      :bad_share(from, to) => "the share of the link from {from} to {to} must be from 0 to 1"
      :cycle(names) => "these stages feed each other in a cycle: {names.join(", ")}"
      :bad_setting(rule) => "in the settings, {rule}"
      :bad_workers(name) => "{name} must have at least one worker"
      :bad_bounds(name) => "{name} must have 1 <= min_workers <= max_workers"
      :bad_max_step(name) => "the max_step of {name} must be at least 1"
      :bad_assumed_ratio(name) => "the assumed ratio of {name} must be finite and not negative"
      :negative_report(name) => "a report for {name} has a negative count or time"
      :too_many_reports(name, workers) => "{name} has more reports than its {workers} workers"
      :held_out_of_bounds(name) =>
        "{name} has too few measurements to be resized, but its count is outside its bounds"
      :too_far_out_of_bounds(name) => "{name} is further outside its bounds than its max_step"
      :not_a_source(name) => "{name} is fed by another stage, so it can't be given a rate"
      :missing_rate(name) => "the source {name} has no desired rate"
      :duplicate_rate(name) => "the source {name} has two desired rates"
      :bad_rate(name) => "the desired rate of {name} must be finite and not negative"
      :load_too_large(name) => "the load on {name} is too large to compute"
      :budget_too_small(needed) => "the budget must be at least {needed}, for the minimums and the stages that can't shrink yet"
    }
  }
}
