import ./tests/helpers { counts, is_short }

// read feeds parse, which sends every item to both index and archive.
fn described(max_parsers: Int = 100) -> List<Stage> {
  [
    Stage { name: "read", workers: 4 },
    Stage { name: "parse", workers: 1, max_workers: max_parsers },
    Stage { name: "index", workers: 1 },
    Stage { name: "archive", workers: 6 },
  ]
}

const links: List<Link> = [
  Link { from: "read", to: "parse" },
  Link { from: "parse", to: "index" },
  Link { from: "parse", to: "archive" },
]

// A minute in which parse holds everything to 100 items a second. The true rates of a worker are
// 1000 for read, 100 for parse, 500 for index and 2000 for archive, and parse doubles its items.
fn observed(max_parsers: Int = 100, except: Str = "", options: Settings = Settings {}) -> Adviser {
  var adviser = Adviser(described(max_parsers), links, options)
  reader = Report { items_in: 1500, items_out: 1500, busy: 1.5s, blocked: 58.5s }
  parser = Report { items_in: 6000, items_out: 12_000, busy: 60s }
  indexer = Report { items_in: 12_000, items_out: 0, busy: 24s, starved: 36s }
  archiver = Report { items_in: 2000, items_out: 0, busy: 1s, starved: 59s }
  if except != "read" { adviser.observe("read", [reader; 4]) }
  if except != "parse" { adviser.observe("parse", [parser]) }
  if except != "index" { adviser.observe("index", [indexer]) }
  if except != "archive" { adviser.observe("archive", [archiver; 6]) }
  adviser
}

const goal: List<(Str, F64)> = [("read", 1000.0)]

test "one pass sizes every stage, including a bottleneck that's hidden behind another" {
  plan = observed().advise(goal, 100)
  expect counts(plan) == [1, 10, 4, 1] and plan.total_workers() == 16 and plan.outlook == :met
  expect plan.stages.map(row => row.condition) == [:blocked, :bottleneck, :bottleneck, :starved]
  expect plan.stage("index") == StageAdvice {
    name: "index",
    workers: 4,
    current: 1,
    condition: :bottleneck,
    load: 2000.0,
    is_load_complete: true,
    true_rate: 500.0,
    output_ratio: 0.0,
    capacity: 2000.0,
  }
}

test "a stage at its maximum is named" {
  plan = observed(max_parsers: 4).advise(goal, 100)
  expect counts(plan) == [1, 4, 2, 1] and is_short(plan, "parse", :max_workers, 400.0)
  expect plan.outlook is :short([only]) and only.source == "read" and only.desired == 1000.0
}

test "a stage is given all of a maximum that's so large that rounding could spare a worker" {
  plan = observed(max_parsers: 4_000_000_000).advise([("read", 1e15)], Int.max_value())
  expect counts(plan)[1] == 4_000_000_000 and is_short(plan, "parse", :max_workers, 4e11)
}

test "a stage that the budget can't pay for is named" {
  plan = observed().advise(goal, 13)
  expect counts(plan) == [1, 8, 3, 1] and is_short(plan, "index", :budget, 750.0)
}

test "a stage that didn't gain from more workers is named, and gives them back" {
  var adviser = observed()
  adviser.resize("parse", 10)
  adviser.observe("parse", [Report { items_in: 600, items_out: 1200, busy: 60s }; 10])
  plan = adviser.advise(goal, 100)
  expect counts(plan) == [1, 1, 1, 1] and is_short(plan, "parse", :diminishing_returns, 100.0)
}

test "a stage that was just resized is held, and named if that's too few" {
  var adviser = observed()
  adviser.resize("parse", 5)
  plan = adviser.advise(goal, 100)
  expect counts(plan)[1] == 5 and is_short(plan, "parse", :unmeasured, 500.0)
}

test "beside a held limit, the other stages grow early, as far as its maximum and the budget allow" {
  (max_parsers, budget, indexers) = each((100, 100, 4), (7, 100, 3), (100, 13, 3), (100, 10, 2))
  var adviser = observed(max_parsers)
  adviser.resize("parse", 5)
  plan = adviser.advise(goal, budget)
  expect counts(plan) == [1, 5, indexers, 1] and plan.stages.all(row => row.spare == 0)
  expect is_short(plan, "parse", :unmeasured, 500.0)
}

test "a stage that stalls after a resize stays held, and is named" {
  var adviser = observed()
  adviser.resize("parse", 10)
  for _ in 0..5 {
    adviser.observe("parse", [Report { items_in: 0, items_out: 0, busy: 60s }; 10])
  }

  plan = adviser.advise(goal, 100)
  expect counts(plan)[1] == 10
    and plan.outlook is :short([only])
    and only.stage == "parse"
    and only.cause == :unmeasured
}

test "a held stage that's at its maximum is named for that, since measuring it wouldn't help" {
  var adviser = observed(max_parsers: 5)
  adviser.resize("parse", 5)
  expect is_short(adviser.advise(goal, 100), "parse", :max_workers, 500.0)
}

test "a stage that has never been measured keeps its count, and the rate isn't promised" {
  plan = observed(except: "archive").advise(goal, 100)
  expect counts(plan) == [1, 10, 4, 6] and plan.outlook == :unknown(["archive"])
}

test "the stages after an unknown ratio don't shrink on a guess" {
  plan = observed(except: "parse").advise(goal, 100)
  expect counts(plan) == [1, 1, 1, 6] and plan.outlook == :unknown(["parse"])
  expect plan.stages.map(row => row.is_load_complete) == [true, true, false, false]
}

test "a stage that has never been measured is listed, even if its load isn't known" {
  var adviser = observed(except: "parse")
  adviser.forget("index")
  expect adviser.advise(goal, 100).outlook == :unknown(["parse", "index"])
}

test "the stages after a ratio of 0 shrink, even if the load before it isn't known" {
  var adviser = observed(except: "read"), stages = described()
  stages[1].assumed_ratio = 0.0
  adviser.revise(stages, links)
  adviser.forget("parse")
  adviser.observe("parse", [Report { items_in: 6000, items_out: 0, busy: 60s }])
  plan = adviser.advise(goal, 100)
  expect counts(plan) == [4, 1, 1, 1] and plan.outlook == :unknown(["read"])
  expect plan.stages.map(row => row.is_load_complete) == [true, false, true, true]
}

test "the stages after one that sends in batches don't shrink between the batches" {
  // parse still doubles its items, but holds them back until every tenth minute.
  var adviser = observed()
  for minute in 1..30 {
    items_out = if minute % 10 == 0 { 120_000 } else { 0 }
    adviser.observe("parse", [Report { items_in: 6000, items_out, busy: 60s }])
    if minute >= 10 { expect counts(adviser.advise(goal, 100)) == [1, 10, 4, 1] }
  }
}

test "a rate of 0 is met, even by stages that have never been measured" {
  plan = observed(except: "parse").advise([("read", 0.0)], 100)
  expect counts(plan) == [1, 1, 1, 1] and plan.outlook == :met
}

test "an empty pipeline needs no workers" {
  expect Adviser([], []).advise([], 0) == Advice { stages: [], outlook: :met }
}

test "a budget that can't keep the other rules is refused" {
  expect counts(observed().advise(goal, 4)) == [1, 1, 1, 1]
  expect observed().advise(goal, each(3, 0, Int.min_value())) fails :budget_too_small(4)
  expect observed(except: "archive").advise(goal, 8) fails :budget_too_small(9)
}

test "each source needs one sensible rate" {
  adviser = observed()
  expect adviser.advise([], 100) fails :missing_rate("read")
  expect adviser.advise(goal + goal, 100) fails :duplicate_rate("read")
  expect adviser.advise([("parse", 1.0)], 100) fails :not_a_source("parse")
  expect adviser.advise([("raed", 1.0)], 100) fails :unknown_stage("raed")
  expect adviser.advise([("read", F64.max_value())], 100) fails :load_too_large("index")
  expect adviser.advise([("read", each(-1.0, F64.nan(), F64.infinity()))], 100) fails :bad_rate(
    "read"
  )
}

test "the default settings are those in the README" {
  expect Settings {} == Settings {
    min_items: 30,
    min_busy: 10ms,
    min_gain: 0.05,
    memory: 100,
    warm_up: 0,
    smoothing: 1,
    headroom: 0.0,
    tolerance: 0.0,
  }
}

test "bad settings are refused" {
  options = each(
    Settings { min_items: 0 },
    Settings { min_busy: 0s },
    Settings { min_gain: 0.0 },
    Settings { min_gain: 1.0 },
    Settings { min_gain: F64.nan() },
    Settings { memory: -1 },
    Settings { warm_up: -1 },
    Settings { smoothing: 0 },
    Settings { headroom: -0.1 },
    Settings { headroom: F64.infinity() },
    Settings { headroom: F64.nan() },
    Settings { headroom: 0.2, tolerance: -0.1 },
    Settings { headroom: 0.2, tolerance: F64.nan() },
    Settings { headroom: 0.2, tolerance: 0.3 },
  )

  expect Adviser(described(), links, options) fails :bad_setting(_)
}

test "the tolerance may be all of the headroom" {
  plan = observed(options: Settings { headroom: 0.2, tolerance: 0.2 }).advise(goal, 100)
  expect counts(plan) == [2, 12, 5, 2]
}

// Runs parse with 10 workers, who between them take in only twice what one did.
fn Adviser.crowd_parse(edit self) {
  @resize("parse", 10)
  @observe("parse", [Report { items_in: 1200, items_out: 2400, busy: 60s }; 10])
}

test "min_gain decides how far diminishing returns are followed" {
  // The cost is (5 + 4n) / 900 s, so the nth worker adds 5 / (5 + 4n) of an average one.
  (min_gain, parsers) = each((0.01, 100), (0.05, 23), (0.1, 11))
  var adviser = observed(options: Settings { min_gain })
  adviser.crowd_parse()
  expect counts(adviser.advise(goal, 1000))[1] == parsers
}

test "workers that add too little are given back, even if the advice first overshot" {
  // The cost is the same (5 + 4n) / 900 s, but it's first seen at 400 workers and not at 10.
  var adviser = observed(max_parsers: 1000)
  adviser.resize("parse", 400)
  adviser.observe("parse", [Report { items_in: 36, items_out: 72, busy: 64.2s }; 400])
  plan = adviser.advise([("read", 40_000.0)], 1000)
  expect counts(plan)[1] == 23 and is_short(plan, "parse", :diminishing_returns, 20_700.0 / 97.0)
}

test "memory decides how long an earlier count's result is kept" {
  memory = each(0, 3, 150)
  var adviser = observed(options: Settings { memory })
  for _ in 0..memory {
    adviser.crowd_parse()
    expect counts(adviser.advise(goal, 1000))[1] == 23
  }

  adviser.crowd_parse()
  expect counts(adviser.advise(goal, 1000))[1] == 50
}

test "windows of nothing but waiting don't age what was learned" {
  var adviser = observed(options: Settings { memory: 1 })
  adviser.crowd_parse()
  before = adviser.advise(goal, 1000)
  idle = Report { items_in: 0, items_out: 0, busy: 0s, starved: 40s, blocked: 20s }
  for _ in 0..3 { adviser.observe("parse", List.filled(each(0, 10), idle)) }
  after = adviser.advise(goal, 1000)
  expect counts(after) == counts(before) and after.outlook == before.outlook
}

test "the settings outlast a revision, and a stage that's forgotten" {
  options = Settings { min_items: 7000, min_busy: 2m, min_gain: 0.5, memory: 1 }
  var revised = Adviser([], [], options)
  revised.revise(described(), links)
  expect revised == Adviser(described(), links, options)

  var forgetful = observed(options: options)
  forgetful.forget("parse")
  expect forgetful == observed(except: "parse", options: options)
}

test "advice that's been applied stands until there are new measurements" {
  var adviser = observed(max_parsers: each(4, 100))
  budget = each(4..20)
  first = adviser.advise(goal, budget)
  adviser.apply(first)
  second = adviser.advise(goal, budget)
  expect counts(second) == counts(first) and second.stages.all(row => row.current == row.workers)
  expect (second.outlook == :met) == (first.outlook == :met)
}

test "a revised description keeps the measurements" {
  var adviser = observed(max_parsers: 4), stages = described()
  stages.reverse()
  stages.push(Stage { name: "audit", workers: 3 })
  adviser.revise(stages, links + [Link { from: "parse", to: "audit", share: 0.1 }])
  plan = adviser.advise(goal, 100)
  expect counts(plan) == [1, 4, 10, 1, 3] and plan.outlook == :unknown(["audit"])
}

test "what a stage waits for outlasts a revision, and a window with no time in it" {
  var adviser = observed(), stages = described()
  stages.reverse()
  adviser.revise(stages, links)
  adviser.observe("read", [])
  conditions = adviser.advise(goal, 100).stages.map(row => row.condition)
  expect conditions == [:starved, :bottleneck, :bottleneck, :blocked]
}

test "a revised count is a resize" {
  var adviser = observed(), stages = described()
  stages[1].workers = 5
  adviser.revise(stages, links)
  expect is_short(adviser.advise(goal, 100), "parse", :unmeasured, 500.0)
}

test "a forgotten stage is like one that was never measured" {
  var adviser = observed()
  adviser.forget("parse")
  expect adviser == observed(except: "parse")
}

test "a refused call changes nothing" {
  var adviser = observed(), plan = adviser.advise(goal, 100)
  plan.stages[3].workers = 0
  expect adviser.apply(plan) fails :bad_workers("archive")
  expect adviser.revise(described()[1..], links) fails :unknown_stage("read")
  expect adviser.observe("pasre", []) fails :unknown_stage("pasre")
  expect adviser.resize("pasre", 1) fails :unknown_stage("pasre")
  expect adviser.forget("pasre") fails :unknown_stage("pasre")
  expect adviser == observed()
}

test "advice prints as a table" {
  expect "{observed(max_parsers: 4, except: "archive").advise(goal, 100)}" == """
    stage    condition   true rate  ratio  load  now  advised
    read     blocked          1000      1  1000    4        1
    parse    bottleneck        100      2  1000    1        4
    index    bottleneck        500      0  2000    1        2
    archive  unmeasured          ?      ?  2000    6        6
    read will get 400 of 1000 items/s: parse is at its maximum.
    """

  text = "{observed(except: "parse").advise(goal, 100)}"
  expect text.contains(" 0+ ") and text.ends_with("without measurements of parse.")
}
