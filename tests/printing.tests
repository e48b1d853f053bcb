// Checks the text of refusals, and the two numbers in a shortfall's text.
import adviser { Adviser, Link, Report, Shortfall, Stage }

const a_to_b = Link { from: "a", to: "b" }

fn unreported(most_a: Int = Int.max_value(), links: [Link] = [a_to_b]) -> Adviser {
  Adviser(
    [Stage { name: "a", workers: 10, max_workers: most_a }, Stage { name: "b", workers: 3 }],
    links,
  )
}

fn refusal(pipeline: Adviser, rates: [(Str, F64)], budget: Int = 1000) -> Text {
  _ = pipeline.advise(rates, budget) catch problem { return "{problem}" }
  "no refusal"
}

test "refused advice says what's wrong with the rates, the budget or the bounds" {
  expect refusal(unreported(), []) == "the source a has no desired rate"
  expect refusal(unreported(), [("a", 100.0), ("b", 100.0)])
    == "b is fed by another stage, so it can't be given a rate"
  expect refusal(unreported(), [("a", 100.0)], budget: 12)
    == "the budget must be at least 13, for the minimums and the stages that can't shrink yet"
  expect refusal(unreported(most_a: 8), [("a", 100.0)])
    == "a has too few measurements to be resized, but its count is outside its bounds"
}

test "a refused window says how many workers the stage has" {
  var pipeline = unreported()
  pipeline.observe("b", [Report { items_in: 6000, items_out: 6000, busy: 60s }; 4]) catch problem {
    expect "{problem}" == "b has more reports than its 3 workers"
    return
  }

  panic("four reports are too many")
}

test "a refused description names the stages of its cycle" {
  _ = unreported(links: [a_to_b, Link { from: "b", to: "a" }]) catch problem {
    expect "{problem}" == "these stages feed each other in a cycle: a, b"
    return
  }

  panic("a cycle is refused")
}

fn last_line(items_in: Int, desired: F64) -> Text {
  var pipeline = Adviser([Stage { name: "a", workers: 1 }], [])
  pipeline.observe("a", [Report { items_in, items_out: 0, busy: 60s }])
  text = "{pipeline.advise([("a", desired)], 1)}"
  text.lines().last() else panic("advice ends with its outlook")
}

test "a small shortfall gets the places that it needs, and a larger one no more than before" {
  why = "items/s: a needs more workers than the budget has left."
  expect last_line(59_998, 1000.0) == "a will get 999.97 of 1000 {why}"
  expect last_line(6000, 100.004) == "a will get 100 of 100.004 {why}"
  expect last_line(6000, 250.04) == "a will get 100 of 250 {why}"
}

test "a shortfall of the smallest rate that there is doesn't round away" {
  // These ratios make a load of 494 items a second, and c can take 400.
  var pipeline = Adviser(
    [
      Stage { name: "a", workers: 1, assumed_ratio: 1e300 },
      Stage { name: "b", workers: 1, assumed_ratio: 1e26 },
      Stage { name: "c", workers: 1, max_workers: 1 },
    ],
    [Link { from: "a", to: "b" }, Link { from: "b", to: "c" }],
  )

  pipeline.observe("c", [Report { items_in: 400, items_out: 0, busy: 1s }])
  expect "{pipeline.advise([("a", 5e-324)], 3).outlook}"
    == "a will get 0 of 5e-324 items/s: c is at its maximum."
}

fn printed(achievable: F64, desired: F64) -> (Text, Text) {
  line = "{Shortfall { source: "a", desired, achievable, stage: "a", cause: :budget }}"
  [_, _, _, got, _, asked, ..] = line.words().list() else panic("a shortfall has two numbers")
  (got, asked)
}

fn number(text: Str) -> F64 { text.to_float() else panic("a rate prints as a number") }

type Digits = Int where 1 <= it <= 9999
type Scale = Int where -12 <= it <= 20
type Shift = Int where 0 <= it <= 52

test "what a source gets always reads as less than it asked for" (
  digits: Digits,
  scale: Scale,
  shift: Shift,
) {
  // The two are anything from neighboring floats to a factor of two apart.
  for middle in [F64.from_decimal(digits, scale), F64.from_decimal(digits, scale * 14)] {
    below = F64.from_bits(middle.bits() - (u64(1) << shift))
    above = F64.from_bits(middle.bits() + (u64(1) << shift))
    for (achievable, desired) in [(below, middle), (middle, above), (below, above)] {
      (got, asked) = printed(achievable, desired)
      expect number(got) < number(asked)
    }
  }
}

// A rate in billionths, with so many more places than it usually gets.
fn written(billionths: Int, extra: Int) -> Text {
  usual = if billionths < 1_000_000_000 { 4 } else if billionths < 100_000_000_000 { 2 } else { 1 }
  unit = Int(10).pow(max(9 - usual - extra, 0))
  nearest = (billionths + unit / 2) / unit * unit
  "{nearest / 1_000_000_000}.{(nearest % 1_000_000_000).zero_pad(9)}".without_trailing_zeros()
}

type Power = Int where 0 <= it <= 6

test "a shortfall's two numbers get the fewest extra places that tell them apart" (
  down: Digits,
  up: Digits,
  power: Power,
) {
  // These lie around 0.5, 1, 10, 100 and 1000, or just above. They end in 1, so neither is a tie.
  for halves in [1, 2, 20, 200, 2000] {
    middle = halves * 500_000_000 + 1
    step = Int(10).pow(power)
    high = middle + (up - 1) * step / 100 * 10
    for low in [middle - (down * step / 100 + 1) * 10, high - 10].filter(low => low > 1_000_000) {
      var extra = 0
      while written(low, extra) == written(high, extra) { extra += 1 }
      expect printed(F64(low) / 1e9, F64(high) / 1e9) == (written(low, extra), written(high, extra))
    }
  }
}
