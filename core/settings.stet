// How readily the adviser believes what it's told, and how much room it leaves for being wrong.

import ./problem { Problem }

pub data Settings {
  // A stretch of work is enough to measure once a stage's workers, at their current count, have
  // between them taken in this many items and been busy for this long.
  min_items: Int = 30,
  min_busy: Duration = 10ms,

  // A worker that would add less than this fraction of an average one isn't worth trying.
  min_gain: F64 = 0.05,

  // What a stage did at an earlier count is forgotten after this many more measurements, so that a
  // limit that has gone away gets tried again.
  memory: Int = 100,

  // After a stage is added, forgotten or given another count, this many of its windows say nothing
  // of its speed. A window of nothing but waiting doesn't use one up.
  warm_up: Int = 0,

  // A stage's rate is taken over this many stretches of `min_items` and `min_busy`, and it's held
  // until it has that many.
  smoothing: Int = 1,

  // A stage is sized for this fraction more than its load. But it keeps a count that's right for
  // any margin within `tolerance` of that.
  headroom: F64 = 0.0,
  tolerance: F64 = 0.0,
}

pub spec fn Settings.is_valid(self) -> Bool {
  @min_items > 0
    and @min_busy > 0s
    and 0.0 < @min_gain < 1.0
    and @memory >= 0
    and @warm_up >= 0
    and @smoothing >= 1
    and @headroom.is_finite()
    and 0.0 <= @tolerance <= @headroom
}

pub fn Settings.without_headroom(self) -> Settings {
  Settings { ..self, headroom: 0.0, tolerance: 0.0 }
}

pub fn check(settings: Settings) {
  claim succeeds == settings.is_valid()

  Settings { min_items, min_busy, min_gain, memory, warm_up, smoothing, headroom, tolerance } =
    settings
  if min_items <= 0 { fail Problem.bad_setting("min_items must be positive") }
  if min_busy <= 0s { fail Problem.bad_setting("min_busy must be positive") }
  if not (0.0 < min_gain < 1.0) { fail Problem.bad_setting("min_gain must be between 0 and 1") }
  if memory < 0 { fail Problem.bad_setting("memory can't be negative") }
  if warm_up < 0 { fail Problem.bad_setting("warm_up can't be negative") }
  if smoothing < 1 { fail Problem.bad_setting("smoothing must be at least 1") }
  if not (headroom.is_finite() and headroom >= 0.0) {
    fail Problem.bad_setting("headroom must be finite and not negative")
  }

  if not (0.0 <= tolerance <= headroom) {
    fail Problem.bad_setting("tolerance must be from 0 to headroom")
  }
}
