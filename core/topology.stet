// Which stages feed which, and how a rate at the sources spreads through them. Stages are numbered
// in the order that the user gave them, and every list here has an item for each.

import ./order { Outlet, is_downstream_first, stays_inside }
import ./problem { Problem }

// `share` is the part of `from`'s output that `to` receives. A stage that sends every item down
// each of its branches has a share of 1 on each link, and one that splits its items has shares that
// add up to 1.
pub data Link { from: Text, to: Text, share: F64 = 1.0 }

pub type Topology {
  numbers: Map<Text, Size>,
  outlets: List<List<Outlet>>,
  downstream_first: List<Size>,
  pub readonly is_source: List<Bool>,
}
  claim @outlets.size == @size()
  claim every _, number in @numbers { number < @size() }
  claim every stage in @downstream_first { stage < @size() }
  claim every stage in 0..@size() { @downstream_first.has(stage) }
  claim stays_inside(@outlets) and is_downstream_first(@downstream_first, @outlets)

// Whether each name finds its own position, and no other name finds anything.
pub spec fn Topology.numbers_just(self, names: [Text]) -> Bool {
  (every at, name in names { @numbers.get(name) == at })
    and every name, at in @numbers { at < names.size and names[at] == name }
}

// Whether each link is an outlet, and each outlet is a link.
pub spec fn Topology.links_just(self, links: [Link]) -> Bool {
  are_links(@numbers, @outlets, links)
}

spec fn are_links(numbers: Map<Text, Size>, outlets: [List<Outlet>], links: [Link]) -> Bool {
  (every link in links {
    numbers.get(link.from) is some(from)
      and from < outlets.size
      and any outlet in outlets[from] { is_link(numbers, from, outlet, link) }
  })
    and every from, own in outlets {
      every outlet in own {
        any link in links { is_link(numbers, from, outlet, link) }
      }
    }
}

spec fn is_link(numbers: Map<Text, Size>, from: Int, outlet: Outlet, link: Link) -> Bool {
  numbers.get(link.from) is some(number)
    and number == from
    and numbers.get(link.to) == outlet.to
    and identical(link.share, outlet.share)
}

pub fn Topology.size(self) -> Size { @is_source.size }

// The items per second that reach a stage. If it isn't complete, more may come through a stage
// whose output ratio isn't known.
pub data Load { rate: F64, is_complete: Bool = true }

pub fn Load.is_nothing(self) -> Bool { @is_complete and @rate == 0.0 }

pub fn Topology.new(names: [Text], links: [Link]) -> Topology {
  claim if succeeds { result.size() == names.size and result.numbers_just(names) }
  claim if succeeds { result.links_just(links) }

  var numbers = Map<Text, Size>()
  for number, name in names {
    if numbers.has(name) { fail Problem.duplicate_stage(name) }
    numbers[name] = number
  }

  var outlets = List.filled(names.size, List<Outlet>()), is_source = List.filled(names.size, true)
  var linked = Set<(Size, Size)>()
  for done, link in links {
    invariant are_links(numbers, outlets, links[..done])

    from = numbers.get(link.from) else fail Problem.unknown_stage(link.from)
    to = numbers.get(link.to) else fail Problem.unknown_stage(link.to)
    if not (0.0 <= link.share <= 1.0) { fail Problem.bad_share(link.from, link.to) }
    if linked.has((from, to)) { fail Problem.duplicate_link(link.from, link.to) }
    linked.add((from, to))
    outlets[from].push(Outlet { to, share: link.share })
    is_source[to] = false
  }

  downstream_first = order.downstream_first(names, outlets)
  Topology { numbers, outlets, downstream_first, is_source }
}

pub fn Topology.find(self, name: Str) -> Size? { @numbers.get(name) }

pub fn Topology.number_of(self, name: Str) -> Size {
  @find(name) else fail Problem.unknown_stage(name)
}

// Whether any of a stage's output would go to another.
pub fn Topology.feeds_another(self, stage: Size) -> Bool {
  proved require stage < @size()
  claim every links: List<Link> {
    if @links_just(links) {
      result == any link in links { @find(link.from) == stage and link.share > 0.0 }
    }
  }

  @outlets[stage].any(outlet => outlet.share > 0.0)
}

// Whether a stage is known to pass items straight to one that's flagged.
spec fn Topology.passes_to(self, stage: Size, flags: [Bool], ratios: [F64?]) -> Bool {
  ratios.get(stage) is some(some(ratio))
    and ratio > 0.0
    and @outlets.get(stage) is some(own)
    and any outlet in own { outlet.share > 0.0 and flags.get(outlet.to) == true }
}

// Whether every stage that passes items to a flagged one is flagged too.
spec fn Topology.is_closed(self, flags: [Bool], ratios: [F64?]) -> Bool {
  flags.size == @size() and every stage in 0..@size() {
    if @passes_to(stage, flags, ratios) { flags[stage] }
  }
}

spec fn is_zero_where(flags: [Bool], rates: [F64]) -> Bool {
  every stage, rate in rates {
    if flags.get(stage) == true { rate == 0.0 }
  }
}

// Returns each stage's load, given the rates that enter from outside and each stage's items out per
// item in.
pub fn Topology.carry(self, inflows: [F64], ratios: [F64?]) -> List<Load> {
  proved require inflows.size == @size() and ratios.size == @size()
  claim never panics
  claim terminates
  claim result.size == @size()

  // No load comes from nowhere.
  claim if every rate in inflows { rate == 0.0 } {
    every load in result { load.rate == 0.0 }
  }

  claim every flags: List<Bool> {
    if @is_closed(flags, ratios) and is_zero_where(flags, inflows) {
      every stage, load in result {
        if flags[stage] { load.rate == 0.0 }
      }
    }
  }

  var loads = inflows.map(rate => Load { rate })
  for stage in reverse @downstream_first {
    output = output_of(loads[stage], ratios[stage])
    for outlet in @outlets[stage] {
      if outlet.share == 0.0 { continue }
      edit load = loads[outlet.to]
      load.rate += output.rate * outlet.share
      load.is_complete = load.is_complete and output.is_complete
    }
  }

  loads
}

fn output_of(load: Load, ratio: F64?) -> Load {
  known = ratio else return Load { rate: 0.0, is_complete: load.is_nothing() }

  // Both kinds of nothing are handled apart, since 0 times an infinity isn't 0.
  if not (known > 0.0) { return Load { rate: 0.0 } }
  if load.rate == 0.0 { return load }
  Load { rate: load.rate * known, is_complete: load.is_complete }
}

// Flags `target`, and each stage whose items add to its known load.
pub fn Topology.feeders(self, target: Size, ratios: [F64?]) -> List<Bool> {
  proved require target < @size() and ratios.size == @size()
  claim never panics
  claim terminates
  claim result.size == @size()
  claim every stage in 0..@size() {
    result[stage] == (stage == target or @passes_to(stage, result, ratios))
  }

  var feeds = List.filled(ratios.size, false)
  feeds[target] = true
  for done, stage in @downstream_first {
    invariant every flagged in 0..@size() {
      if feeds[flagged] { flagged == target or @passes_to(flagged, feeds, ratios) }
    }

    invariant every at in 0..done {
      if @passes_to(@downstream_first[at], feeds, ratios) { feeds[@downstream_first[at]] }
    }

    has_output = ratios[stage] is some(ratio) and ratio > 0.0
    if has_output and @outlets[stage].any(outlet => outlet.share > 0.0 and feeds[outlet.to]) {
      feeds[stage] = true
    }
  }

  feeds
}
