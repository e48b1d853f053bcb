// Checks a stage that has stalled: it's held, and stays busy but finishes next to nothing. It has
// to be told from one whose items are only reported late. Some generated runs leave the stage
// measured, so that it has hung instead (hangs.tests), and it has to be named then too.
import adviser { Advice, Adviser, Report, Settings, Stage }

type Count = Int where 1 <= it <= 50
type Batch = Int where 1 <= it <= 1000
type Minutes = Int where 1 <= it <= 10
type Trickle = Int where 0 <= it <= 2

type Few = Int where 0 <= it <= 3

// The calls that can change a count.
type Change = resize | apply | revise

// A single stage, each of whose workers reports a batch of items once in so many busy minutes.
data World { workers: Int, batch: Int, minutes: Int, pipeline: Adviser }

fn measured(workers: Int, batch: Int, minutes: Int, options: Settings) -> World {
  var world = World {
    workers,
    batch,
    minutes,
    pipeline: Adviser([Stage { name: "only", workers }], [], options),
  }

  while not world.is_measured() {
    for minute in 1..=minutes { world.work(minute) }
  }

  world
}

// Asks for this part of what the workers can do, without a budget for any more of them.
fn World.advice(self, part: F64 = 1.0) -> Advice {
  rate = part * F64(@workers * @batch) / F64(60 * @minutes)
  @pipeline.advise([("only", rate)], @workers)
}

fn World.is_measured(self) -> Bool { @advice().stages[0].condition != :unmeasured }

fn World.work(edit self, minute: Int) {
  items_in = if minute % @minutes == 0 { @batch } else { 0 }
  @pipeline.observe("only", List.filled(@workers, Report { items_in, items_out: 0, busy: 1m }))
}

fn World.change(edit self, how: Change, workers: Int) {
  match how {
    :resize => @pipeline.resize("only", workers)
    :revise => @pipeline.revise([Stage { name: "only", workers }], [])
    :apply => {
      var plan = @advice()
      plan.stages[0].workers = workers
      @pipeline.apply(plan)
    }
  }

  @workers = workers
}

test "a stage that stays busy and finishes next to nothing is named, after any changes" (
  workers: Count,
  batch: Batch,
  minutes: Minutes,
  changes: List<(Change, Count)>,
  trickle: Trickle,
) {
  var world = measured(workers, batch, minutes, Settings {})
  for (how, count) in changes { world.change(how, count) }
  world.finish_only(trickle, windows: 10)
  expect world.is_named()
}

test "a stage that stalls while it warms up, or before it has all its stretches, is named" (
  workers: Count,
  batch: Batch,
  minutes: Minutes,
  changes: List<(Change, Count)>,
  trickle: Trickle,
  warm_up: Few,
  more_stretches: Few,
  healthy: Few,
) {
  var world = measured(workers, batch, minutes, Settings { warm_up, smoothing: 1 + more_stretches })
  for (how, count) in changes { world.change(how, count) }
  for minute in 1..=healthy * minutes { world.work(minute) }
  was_held = not world.is_measured()
  world.finish_only(trickle, windows: warm_up + 10)

  // A trickle may end its last stretch. It's then measured as slow at this count, and an earlier
  // count may be expected to do better.
  if was_held and world.is_measured() {
    expect trickle > 0 and world.advice(part: 0.5).stages[0].condition == :bottleneck
  } else {
    expect world.is_named()
  }
}

test "a stage that's first measured by a trickle is sent back, and named if it stalls there too" {
  var world = measured(3, 3, 1, Settings { smoothing: 2 })
  world.change(:apply, 5)
  for minute in 1..=3 { world.work(minute) }
  world.finish_only(2, windows: 10)
  row = world.advice(part: 0.5).stages[0]
  expect row.condition == :bottleneck and row.workers == 3

  world.change(:apply, 3)
  world.finish_only(2, windows: 1)
  expect world.is_named()
}

fn World.is_named(self) -> Bool {
  @advice(part: 0.5).outlook is :short([one]) and one.stage == "only"
}

// The workers stay busy, and between them finish just this trickle of items in each window.
fn World.finish_only(edit self, trickle: Int, windows: Int) {
  // In each of these windows, one worker alone would have taken in enough to be measured.
  empty = Report { items_in: 0, items_out: 0, busy: 30m * @minutes }
  var reports = List.filled(@workers, empty)
  reports[0].items_in = trickle
  for _ in 0..windows { @pipeline.observe("only", reports) }
}

test "a resized stage that keeps its pace isn't named while it waits to be measured" (
  workers: Count,
  batch: Batch,
  minutes: Minutes,
  changes: List<(Change, Count)>,
  smoothing: Minutes,
) {
  for options in [Settings {}, Settings { smoothing }] {
    expect_no_stall(measured(workers, batch, minutes, options), changes)
  }
}

fn expect_no_stall(take world: World, changes: [(Change, Count)]) {
  var minute = 0
  for (how, count) in changes { world.change(how, count) }
  while not world.is_measured() {
    expect world.advice().outlook == :met
    minute += 1
    world.work(minute)
  }
}
