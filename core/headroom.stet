// Adds the spare workers that `headroom` and `tolerance` ask for, to a sizing that's done without
// them. It only ever raises a count to one that carries more, so the outlook stays true.

import ./allocation
import ./settings { Settings }
import ./sizing { Sizing }
import ./stage { Choices, Tracker }
import ./topology { Load, Topology }

// Two stages tie for a worker if the scales at which they need it are this few floats apart. That's
// about a part in 10^11, and far more than rounding can put between them.
const tie_steps = 1 << 16

// Whether a count is the plain one, or else a higher one that's allowed and that carries more.
pub spec fn is_no_worse(tracker: Tracker, plain: Int, count: Int) -> Bool {
  count == plain
    or (0 < plain < count
      and tracker.allows(count)
      and tracker.is_measured()
      and tracker.forecast() is some(curve)
      and curve.capacity(count) > curve.capacity(plain))
}

// What decides a stage's spare workers. `rate` is the items a second that will really reach it, and
// `plain` is its count with no headroom. `most` is as far as the shortfalls let spare workers take
// it.
data Basis { choices: Choices, rate: F64, current: Int, plain: Int, most: Int } where plain > 0

// Whether a count is the plain one, or else a higher choice that carries more.
spec fn Basis.may_have(self, count: Int) -> Bool {
  count == @plain
    or (@plain < count <= @choices.high
      and @choices.curve is some(curve)
      and curve.capacity(count) > curve.capacity(@plain))
}

// The stage's count for this many times its load, which is 1 plus a margin.
fn Basis.count_for(self, scale: F64) -> Int {
  claim @plain <= result <= max(@choices.high, @plain)

  max(@choices.most_useful(@rate * scale), @plain)
}

// This count, or the plain one if that would carry as much.
fn Basis.if_useful(self, count: Int) -> Int {
  proved require count <= max(@choices.high, @plain)
  claim @may_have(result)

  curve = @choices.curve else return @plain
  if count > @plain and curve.gains(@plain, count) { count } else { @plain }
}

// What the stage gets if the budget allows.
fn Basis.wanted(self, options: Settings) -> Int {
  claim @may_have(result) and result <= max(@most, @plain)

  // No margin adds to a load of nothing, even one that overflows.
  if @rate == 0.0 { return @plain }

  Settings { headroom, tolerance, .. } = options
  is_close =
    @count_for(1.0 + (headroom - tolerance)) <= @current <= @count_for(1.0 + (headroom + tolerance))
  count = if is_close { @current } else { @count_for(1.0 + headroom) }
  @if_useful(min(count, @most))
}

// The fewest workers up to `cap` that carry this many times the load, or else `cap`.
fn Basis.up_to(self, cap: Int, scale: F64) -> Int {
  if cap > @plain and @choices.curve is some(curve) {
    curve.fewest(@rate * scale, @plain, cap) else cap
  } else {
    cap
  }
}

// Each stage's count, with its spare workers.
pub fn with_spare(
  topology: Topology,
  trackers: [Tracker],
  plain: Sizing,
  options: Settings,
  budget: Int,
) -> List<Int> {
  proved require trackers.size == topology.size() and plain.has_size(trackers.size)
  proved require every at, count in plain.counts { trackers[at].allows(count) }
  proved require plain.counts.sum() <= budget
  claim result.size == trackers.size and result.sum() <= budget
  claim every at, count in result { is_no_worse(trackers[at], plain.counts[at], count) }
  claim if options.headroom == 0.0 { result == plain.counts }

  // A stage that's named in a shortfall has none.
  claim every limit in plain.limits {
    if limit is some(reached) { result[reached.stage] == plain.counts[reached.stage] }
  }

  if options.headroom == 0.0 { return plain.counts }

  bases = bases_of(topology, trackers, plain)
  wanted = bases.map(basis => basis.wanted(options))
  if wanted.sum(count => i128(count)) <= budget { return wanted }
  at_common_margin(bases, wanted, 1.0 + (options.headroom + options.tolerance), budget)
}

// A limiting stage has no spare workers. Any other that a short source feeds may keep them, but
// doesn't grow for them.
fn bases_of(topology: Topology, trackers: [Tracker], plain: Sizing) -> List<Basis> {
  proved require trackers.size == topology.size() and plain.has_size(trackers.size)
  proved require every at, count in plain.counts { trackers[at].allows(count) }
  claim result.size == trackers.size and every at, basis in result {
    basis.plain == plain.counts[at]
      and trackers[at].allows(basis.choices.high)
      and identical(basis.choices.curve, trackers[at].forecast())
  }

  claim every limit in plain.limits {
    if limit is some(reached) { result[reached.stage].most == plain.counts[reached.stage] }
  }

  is_limiting = allocation.limiting_stages(plain.limits)
  real = real_loads(topology, plain)
  short = loads_from_short_sources(topology, plain)
  List.filled_by(trackers.size, at => {
    current = trackers[at].stage.workers
    most = if is_limiting[at] {
      plain.counts[at]
    } else if not short[at].is_nothing() {
      current
    } else {
      Int.max_value()
    }

    choices = trackers[at].choices(real[at])
    Basis { choices, rate: real[at].rate, current, plain: plain.counts[at], most }
  })
}

// What will reach each stage, with each short source at its achievable rate. A source's own load is
// its desired rate.
fn real_loads(topology: Topology, plain: Sizing) -> List<Load> {
  proved require plain.has_size(topology.size())

  rates = List.filled_by(topology.size(), at => {
    if not topology.is_source[at] { return 0.0 }
    desired = plain.loads[at].rate
    if plain.limits[at] is some(limit) { limit.achievable(desired) } else { desired }
  })

  topology.carry(rates, plain.ratios)
}

// What the short sources alone would send to each stage, at their desired rates.
fn loads_from_short_sources(topology: Topology, plain: Sizing) -> List<Load> {
  proved require plain.has_size(topology.size())

  rates = List.filled_by(topology.size(), at => {
    is_short = plain.limits[at] is not none
    if is_short { plain.loads[at].rate } else { 0.0 }
  })

  topology.carry(rates, plain.ratios)
}

// Caps each stage at its count for one scale, which is the highest up to `top` at which they fit.
//
// A lower scale can take more workers, since a stage that's given up on a load that's out of reach
// may be able to cover a smaller one. So each pass only rules out the scales that wouldn't fit even
// without that, and the next one tries the highest that's left. There's seldom a third.
fn at_common_margin(bases: [Basis], wanted: [Int], top: F64, budget: Int) -> List<Int> {
  proved require wanted.size == bases.size and bases.sum(basis => basis.plain) <= budget
  claim result.size == bases.size and result.sum() <= budget
  claim every at, basis in bases {
    basis.may_have(result[at]) and result[at] <= max(wanted[at], basis.plain)
  }

  claim terminates

  var scale_bits = top.bits()
  while scale_bits > F64.bits(1.0) {
    decreases scale_bits

    scale = F64.from_bits(scale_bits)
    capped = List.filled_by(bases.size, at => {
      bases[at].if_useful(min(wanted[at], bases[at].count_for(scale)))
    })

    if capped.sum(count => i128(count)) <= budget { return capped }
    scale_bits = highest_to_try(bases, capped, scale_bits, budget) - tie_steps
  }

  bases.map(basis => basis.plain)
}

// Bisects the scales from 1 to one that's too high, by their bits, with no stage passing `caps`.
fn highest_to_try(bases: [Basis], caps: [Int], too_high: u64, budget: Int) -> u64 {
  proved require caps.size == bases.size and too_high > F64.bits(1.0)
  claim F64.bits(1.0) <= result < too_high

  var possible = F64.bits(1.0), impossible = too_high
  while impossible - possible > 1 {
    middle = possible + (impossible - possible) / 2
    counts = List.filled_by(bases.size, at => bases[at].up_to(caps[at], F64.from_bits(middle)))
    if counts.sum(count => i128(count)) <= budget { possible = middle } else { impossible = middle }
  }

  possible
}
