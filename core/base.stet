// Notices a saturated stage that noise is leading on.
//
// Noise can make each count look better than the one before, so a stage may keep growing while it
// carries no more. Its base reaches back past all those counts: it's the result at the lowest count
// from which the stage has carried about the same. A stage that grows far past its base becomes
// suspect, and is then judged by what it really did there, until the base moves.

import ./curve { Point, Workers }
import ./settings { Settings }

// A stage carries about the same until what it carries has risen or fallen by this factor.
const max_swing = 2.0

// A stage is only suspected at this many times its base's workers. That's far enough for noise not
// to hide a real gain.
const suspect_growth = 3.0

// A suspect stage needed its workers after all, if a cut leaves it under this part of what it
// carried at its base.
const least_after_cut = 0.8

// A suspect stage keeps its results at this many times its current count or more, so that those
// counts aren't tried again at once.
const far_higher = 1.25

// `point` is never scaled. `age` counts the measurements since it was taken, or since the stage was
// last tried with more workers. `peak` is the most that the stage has carried since the last swing.
pub type Base {
  pub readonly point: Point,
  pub readonly is_suspect: Bool = false,
  age: Int = 0,
  peak: F64,
}

pub fn Base.new(point: Point) -> Base { Base { point, peak: point.capacity() } }

// The base after another measurement. `is_remembered` says that the stage's other results still
// have this one just as it was measured. Noise has then hidden nothing, so there's no need to
// suspect the stage.
pub fn Base.after(
  self,
  latest: Point,
  last_count: Workers,
  is_remembered: Bool,
  memory: Int,
) -> Base {
  if @is_outdated_by(latest, last_count) { return Base(latest) }
  peak = max(@peak, latest.capacity())
  if latest.workers <= @point.workers { return Base { point: latest, peak } }

  // A base that's too old leaves the stage free to try another count, and comes back to judge it.
  is_renewed = @age > memory and latest.workers != last_count
  Base {
    point: @point,
    is_suspect: @is_suspect or (@looks_saturated(latest) and not is_remembered),
    age: if is_renewed { 1 } else { @age.saturating_add(1) },
    peak,
  }
}

// Whether the stage no longer carries about the same, or has shown that it needed its workers.
fn Base.is_outdated_by(self, latest: Point, last_count: Workers) -> Bool {
  carried = latest.capacity()
  is_cut = latest.workers < last_count
  carried > max_swing * @point.capacity()
    or carried * max_swing < @peak
    or (@is_suspect and is_cut and carried < least_after_cut * @point.capacity())
}

// A slowdown of less than `max_swing` doesn't move the base, so the cost has to have risen by more
// than such a slowdown would explain.
fn Base.looks_saturated(self, latest: Point) -> Bool {
  F64(latest.workers) >= suspect_growth * F64(@point.workers)
    and latest.cost > max_swing * @point.cost
}

// The base's result, while the stage is judged by it.
pub fn Base.in_force(self, memory: Int) -> Point? {
  if @is_suspect and @age <= memory { @point } else { none }
}

// Whether a stage that now has `current` workers should forget another result. That's one for the
// base's own count, or for a higher one whose workers add too little to the base's.
pub fn Base.supersedes(self, other: Point, current: Workers, options: Settings) -> Bool {
  base = @in_force(options.memory) else return false
  if other.workers <= base.workers { return other.workers == base.workers }
  F64(other.workers) < far_higher * F64(current)
    and base.reach(base.slope_to(other), options.min_gain) < other.workers
}
