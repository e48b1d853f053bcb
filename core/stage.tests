const parse = Stage { name: "parse", workers: 4, min_workers: 2, max_workers: 10 }

// One worker that takes in 100 items for each second that it's busy.
fn report(starved: Duration = 0s, blocked: Duration = 0s) -> Report {
  Report { items_in: 1000, items_out: 2000, busy: 10s, starved, blocked }
}

fn measured(stage: Stage = parse, given: Report = report()) -> Tracker {
  var tracker = Tracker(stage, Settings {})
  tracker.observe([given])
  tracker
}

fn condition_after(given: Report, load: Load) -> Condition {
  tracker = measured(given: given)
  tracker.condition(
    tracker.forecast(),
    load,
    activity_of([given]) else panic("the report has some time"),
  )
}

fn Tracker.range(self, rate: F64, is_complete: Bool = true) -> (Int, Int) {
  @check_bounds()
  room = @choices(Load { rate, is_complete }).into_room(rate)
  (room.floor, room.ceiling)
}

test "a measured stage may have what its load needs, within its bounds" {
  expect measured().range(0.0) == (2, 2)
  expect measured().range(650.0) == (2, 7)
  expect measured().range(5000.0) == (2, 10)
  expect measured(Stage { ..parse, workers: each(1, 50) }).range(650.0) == (2, 7)
}

test "a stage whose load is only partly known may grow but not shrink" {
  expect measured().range(0.0, is_complete: false) == (4, 4)
  expect measured().range(650.0, is_complete: false) == (4, 7)
  expect measured(Stage { ..parse, workers: 50 }).range(0.0, is_complete: false) == (10, 10)
}

test "a stage is held until it's measured, and again after each resize" {
  expect Tracker(parse, Settings {}).range(650.0) == (4, 4)
  var tracker = measured()
  tracker.resize(4)
  expect tracker.range(650.0) == (2, 7)
  tracker.resize(5)
  expect tracker.range(650.0) == (5, 5)
    and tracker.condition(tracker.forecast(), Load { rate: 650.0 }, :busy) == :unmeasured
  tracker.resize(each(1, 11))
  expect tracker.range(650.0) fails :held_out_of_bounds("parse")
}

test "each worker of a resized stage gets time for one item, before it's thought to be slow" {
  // An item takes a minute, and the stage was measured before most of its workers had finished one.
  slow = Stage { name: "slow", workers: 500 }
  var tracker = measured(slow, Report { items_in: 30, items_out: 0, busy: 30m })
  tracker.resize(1000)
  minute = List.filled(1000, Report { items_in: 0, items_out: 0, busy: 1m })
  tracker.observe(minute)
  expect tracker.forecast() == Curve(500, 60.0)
  tracker.observe(minute)
  expect tracker.forecast() is some(curve) and curve.capacity(1000).is_near(1030.0 / 120.0, 1e-9)

  // A stall at one count says nothing of another.
  tracker.resize(500)
  expect tracker.forecast() == Curve(500, 60.0)
}

test "a stage is a bottleneck by its true rate, and not by how much it waits" {
  (light, heavy) = (Load { rate: 400.0 }, Load { rate: 401.0 })
  expect condition_after(report(), light) == :busy
  expect condition_after(report(starved: 9s, blocked: 9s), light) == :busy
  expect condition_after(report(starved: 50s, blocked: 20s), light) == :starved
  expect condition_after(report(starved: 20s, blocked: 50s), light) == :blocked
  expect condition_after(report(starved: each(0s, 50s)), heavy) == :bottleneck
}

test "a measured ratio replaces the assumed one" {
  stage = Stage { ..parse, assumed_ratio: 0.5 }
  feeds_another = each(false, true)
  expect Tracker(stage, Settings {}).ratio(feeds_another) == 0.5
    and measured(stage).ratio(feeds_another) == 2.0
}

test "bad reports and counts are refused, and change nothing" {
  var tracker = measured()
  bad = each(
    Report { ..report(), items_in: -1 },
    Report { ..report(), items_out: -1 },
    Report { ..report(), busy: -1us },
    report(starved: -1us),
    report(blocked: -1us),
  )

  expect tracker.observe([report(), bad]) fails :negative_report("parse")
  expect tracker.observe([report(); 5]) fails :too_many_reports("parse", 4)
  expect tracker.resize(0) fails :bad_workers("parse")
  expect tracker == measured()
}

test "a bad description is refused" {
  expect measured(Stage { ..parse, workers: 0 }) fails :bad_workers("parse")
  expect measured(Stage { ..parse, min_workers: each(0, 11) }) fails :bad_bounds("parse")
  ratio = each(-1.0, F64.nan(), F64.infinity())
  expect measured(Stage { ..parse, assumed_ratio: ratio }) fails :bad_assumed_ratio("parse")
}
