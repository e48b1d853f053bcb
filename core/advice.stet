// What the adviser answers. Every rate is in items per second.

import ./stage { Condition }

// The stages are in the order that they were described.
pub data Advice { stages: List<StageAdvice>, outlook: Outlook }

pub data StageAdvice {
  name: Text,
  workers: Int,  // The advised count.
  current: Int,
  condition: Condition,

  // What would reach the stage at the desired rates. If it isn't complete, more may come through a
  // stage whose output ratio isn't known.
  load: F64,
  is_load_complete: Bool,

  true_rate: F64?,     // What one worker takes in while it's busy, at the current count.
  output_ratio: F64?,  // Items out per item in.
  capacity: F64?,      // What the advised workers are expected to be able to take in together.
}

// Whether the advised counts will carry the desired rates. `short` has an entry for each source
// that won't reach its rate. `unknown` means that no limit was found, but that items reach these
// stages, which have never been measured.
pub type Outlook = met | short(List<Shortfall>) | unknown(List<Text>)

// `stage` is the limiting stage. If some stage has never been measured, the source may get even
// less than `achievable`.
pub data Shortfall { source: Text, desired: F64, achievable: F64, stage: Text, cause: Cause }

// Why the limiting stage doesn't get more workers.
pub type Cause = max_workers | budget | diminishing_returns | unmeasured

pub fn Advice.stage(self, name: Str) -> read StageAdvice? {
  @stages.first_where(stage => stage.name == name)
}

pub fn Advice.total_workers(self) -> Int { @stages.sum(stage => stage.workers) }
