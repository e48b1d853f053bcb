// Follows the advice for a stage whose workers all slow down, and never get in each other's way.
import adviser { Stage }
import ./helpers { counts_over, unattended }

test "a stage with a step is only cut back to where it was, and then grows" {
  (rate, needed, by_window) = each((50.0, 100, 65), (33.0, 152, 89))
  stage = Stage { name: "only", workers: 10, max_step: 10 }
  counts = counts_over(200, stage, unattended, 5000.0, (workers, window) => {
    F64(workers) * if window <= 40 { 100.0 } else { rate }
  })

  expect counts[39] == 60 and counts[40..].all(count => count >= 60)
  expect counts[by_window - 1..].all(count => count >= needed)
}
