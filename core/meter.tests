fn new_meter() -> Meter { Meter(Settings { min_items: 100, min_busy: 1s }) }

fn work(items_in: Int, items_out: Int, busy: Duration) -> Work {
  Work.of([Report { items_in, items_out, busy }])
}

test "the cost is busy time per item over all the workers, whatever they waited" {
  var meter = new_meter()
  meter.add(Work.of([
    Report { items_in: 300, items_out: 600, busy: 10s, starved: 50s },
    Report { items_in: 100, items_out: 400, busy: 40s, blocked: 20s },
  ]))

  expect meter.cost() == 0.125 and meter.ratio() == 2.5
}

test "small windows add up until there's enough" {
  var meter = new_meter()
  meter.add(work(99, 99, 49s))
  expect meter.cost() is none and meter.ratio() is none
  meter.add(work(1, 1, 1s))
  expect meter.cost() == 0.5 and meter.ratio() == 1.0
}

test "items with too little busy time give a ratio but no cost" {
  var meter = new_meter()
  meter.add(work(1000, 500, each(0s, 999ms)))
  expect meter.cost() is none and meter.ratio() == 0.5
}

test "a window that's enough replaces those before it" {
  var meter = new_meter()
  meter.add(work(1000, 1000, 1s))
  meter.add(work(100, 200, 50s))
  expect meter.cost() == 0.5 and meter.ratio() == 2.0
}

test "a stage that hangs looks slower" {
  var meter = new_meter()
  meter.add(work(100, 100, 1s))
  meter.add(work(0, 0, 99s))
  expect meter.cost() == 1.0
}

test "a rare output isn't forgotten in the windows that lack one" {
  var meter = new_meter()
  meter.add(work(500, 1, 1s))
  meter.add(work(500, 0, 1s))
  expect meter.ratio() == 0.001
}

test "a restart drops the cost and keeps the ratio" {
  var meter = new_meter()
  meter.add(work(100, 300, 1s))
  meter.restart_cost()
  expect meter.cost() is none and meter.ratio() == 3.0
}

test "the largest reports don't overflow" {
  most = Int.max_value()
  report = Report { items_in: most, items_out: most, busy: Duration.from_seconds(most) }
  var meter = new_meter()
  meter.add(Work.of([report, report, report]))
  expect meter.ratio() == 1.0 and meter.cost() is some(cost) and cost.is_near(1.25e-7, 1e-12)
}

type Period = Int where 1 <= it <= 40
type Amount = Int where 1 <= it <= 300

test "a steady stage has its true ratio in every window, however it batches its output" (
  period: Period,
  taken: Amount,
  batch: Amount,
) {
  truth = F64(batch) / F64(period * taken)

  // Once it has had enough items both in and out, this goes on for as long again, twice.
  settled = period * max(Int(100).ceil_div(batch), Int(100).ceil_div(period * taken))
  var meter = new_meter()
  for window in 1..=3 * settled {
    meter.add(work(taken, if window % period == 0 { batch } else { 0 }, 1s))
    if window >= settled {
      expect meter.ratio() is some(ratio) and ratio.is_near(truth, 1e-9)
    }
  }
}

test "a stage that stops sending doesn't keep its ratio" {
  var meter = new_meter()
  meter.add(work(100, 100, 1s))
  windows = each(2, 10, 1000)
  for _ in 0..windows { meter.add(work(100, 0, 1s)) }
  expect meter.ratio() is some(ratio) and ratio <= 1.0 / F64(windows)
}
