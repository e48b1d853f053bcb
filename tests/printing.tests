// Checks the two numbers in a shortfall's text.
import adviser { Adviser, Link, Report, Stage }

fn last_line(items_in: Int, desired: F64) -> Text {
  var pipeline = Adviser([Stage { name: "a", workers: 1 }], [])
  pipeline.observe("a", [Report { items_in, items_out: 0, busy: 60s }])
  text = "{pipeline.advise([("a", desired)], 1)}"
  text.lines().last() else panic("advice ends with its outlook")
}

test "a small shortfall gets the places that it needs, and a larger one no more than before" {
  why = "items/s: a needs more workers than the budget has left."
  expect last_line(59_998, 1000.0) == "a will get 999.97 of 1000 {why}"
  expect last_line(6000, 100.004) == "a will get 100 of 100.004 {why}"
  expect last_line(6000, 250.04) == "a will get 100 of 250 {why}"
}

test "a shortfall of the smallest rate that there is doesn't round away" {
  // These ratios make a load of 494 items a second, and c can take 400.
  var pipeline = Adviser(
    [
      Stage { name: "a", workers: 1, assumed_ratio: 1e300 },
      Stage { name: "b", workers: 1, assumed_ratio: 1e26 },
      Stage { name: "c", workers: 1, max_workers: 1 },
    ],
    [Link { from: "a", to: "b" }, Link { from: "b", to: "c" }],
  )

  pipeline.observe("c", [Report { items_in: 400, items_out: 0, busy: 1s }])
  expect "{pipeline.advise([("a", 5e-324)], 3).outlook}"
    == "a will get 0 of 5e-324 items/s: c is at its maximum."
}
