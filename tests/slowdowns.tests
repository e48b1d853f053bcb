// Follows the advice for a stage whose workers all slow down, and never get in each other's way.
import adviser { Settings, Stage }
import ./helpers { DrawnSettings, counts_over, unattended }

test "a stage with a step is only cut back to where it was, and then grows" {
  (rate, needed, by_window) = each((50.0, 100, 65), (33.0, 152, 89))
  stage = Stage { name: "only", workers: 10, max_step: 10 }
  counts = counts_over(200, stage, unattended, 5000.0, (workers, window) => {
    F64(workers) * if window <= 40 { 100.0 } else { rate }
  })

  expect counts[39] == 60 and counts[40..].all(count => count >= 60)
  expect counts[by_window - 1..].all(count => count >= needed)
}

type Start = Int where 1 <= it <= 60
type Step = Int where 5 <= it <= 30
type Percent = Int where 20 <= it <= 95
type Window = Int where 1 <= it <= 80

test "after any slowdown, a stage is only cut back to where it was, and then grows" (
  workers: Start,
  max_step: Step?,
  percent: Percent,
  last_fast: Window,
  settings: DrawnSettings,
) {
  options = settings.options()
  stage = Stage { name: "only", workers, max_step: max_step else Int.max_value() }
  counts = counts_over(600, stage, options, 5000.0, (count, window) => {
    F64(count * if window <= last_fast { 100 } else { percent })
  })

  // A stage that was being held may go back to the count before. Its result from that hold is only
  // partly slow, so that can mislead it again.
  hold = options.warm_up + options.smoothing
  now = counts[last_fast - 1]
  before = if last_fast > hold { counts[last_fast - hold - 1] } else { 1 }
  var cuts = 0
  for at in last_fast..counts.size {
    if counts[at] < counts[at - 1] and counts[at] * percent < 5000 {
      cuts += 1
      expect counts[at] >= min(before, now)
    }
  }

  if before == now { expect cuts <= 1 }
  expect counts.last_items(100).all(count => count * percent >= 5000)
}

test "a slowdown at a resize that passes for saturation doesn't stop the stage for good" {
  // 50 workers at a fifth of the speed carry little more than 8 did.
  stage = Stage { name: "only", workers: 8 }
  options = Settings { warm_up: 2, smoothing: 2 }
  counts = counts_over(600, stage, options, 5000.0, (workers, window) => {
    F64(workers * if window <= 4 { 100 } else { 20 })
  })

  expect counts.last_items(100).all(count => count >= 250)
}

test "one slowdown doesn't get a stage suspected of being saturated, and cut again" {
  (workers, percent, needed) = each((31, 54, 93), (54, 32, 157))
  stage = Stage { name: "only", workers }
  counts = counts_over(
    200,
    stage,
    Settings { warm_up: 1, smoothing: 2 },
    5000.0,
    (count, window) => {
      F64(count * if window <= 29 { 100 } else { percent })
    },
  )

  reached = counts.find(needed) else panic("the stage gets what it needs")
  expect counts[reached..].all(count => count == needed)
}
