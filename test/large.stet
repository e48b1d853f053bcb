// Times the advice for pipelines that are far larger than usual, and fails if any is wrong.
import adviser { Adviser, Link, Report, Settings, Stage }

data WrongAdvice { label: Text }

// `chains` separate chains of `length` stages, with a source each. Every stage's workers take in
// 100 items a second, and the sources want `rate(chain)`.
fn run(
  label: Str,
  chains: Int,
  length: Int,
  rate: fn(Int) -> F64,
  budget: Int,
  expected: Int,
  options: Settings = Settings {},
  max_step: Int = Int.max_value(),
  are_sources_held: Bool = false,
) {
  names = List.filled_by(chains * length, at => "stage {at}")
  var links = List<Link>(), rates = List<(Str, F64)>()
  for at, name in names {
    if at % length == 0 {
      rates.push((name, rate(at / length)))
    } else {
      links.push(Link { from: names[at - 1], to: name })
    }
  }

  start = Clock.monotonic()
  var pipeline = Adviser(names.map(name => Stage { name, workers: 1, max_step }), links, options)
  for name in names {
    pipeline.observe(name, [Report { items_in: 100, items_out: 100, busy: 1s }])
  }

  if are_sources_held {
    for (name, _) in rates { pipeline.resize(name, 2) }
  }

  total = pipeline.advise(rates, budget).total_workers()
  Console.print("{label}: {total} workers in {(Clock.monotonic() - start).ms()} ms")
  if total != expected { fail WrongAdvice { label } }
}

fn main() {
  run("100,000 stages", 1, 100_000, _ => 1000.0, 2_000_000, 1_000_000)
  run("100,000 stages, short of budget", 1, 100_000, _ => 1e12, 1_000_000_007, 1_000_000_000)
  run("1,000 sources, short of budget", 1000, 3, chain => 1000.0 + F64(chain), 20_000, 19_998)
  run("1,000 sources that all tie", 1000, 3, _ => 1000.0, 20_000, 19_998)
  run("100,000 stages, short of a step", 1, 100_000, _ => 1000.0, 2_000_000, 500_000, max_step: 4)
  run("1,000 sources, short of a step", 1000, 3, _ => 1000.0, 100_000, 15_000, max_step: 4)
  run(
    "100,000 stages, growing early",
    1,
    100_000,
    _ => 1000.0,
    2_000_000,
    999_992,
    are_sources_held: true,
  )
  run(
    "1,000 held sources, short of budget",
    1000,
    3,
    _ => 1000.0,
    15_000,
    12_000,
    are_sources_held: true,
  )

  roomy = Settings { headroom: 0.2, tolerance: 0.15 }
  run(
    "100,000 stages, short of headroom",
    1,
    100_000,
    _ => 1e6,
    1_100_000_007,
    1_100_000_000,
    roomy,
  )
}
