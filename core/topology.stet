// Which stages feed which, and how a rate at the sources spreads through them. Stages are numbered
// in the order that the user gave them, and every list here has an item for each.

import ./order { Outlet, stays_inside }
import ./problem { Problem }

// `share` is the part of `from`'s output that `to` receives. A stage that sends every item down
// each of its branches has a share of 1 on each link, and one that splits its items has shares that
// add up to 1.
pub data Link { from: Text, to: Text, share: F64 = 1.0 }

pub type Topology {
  numbers: Map<Text, Size>,
  outlets: List<List<Outlet>>,
  upstream_first: List<Size>,
  pub readonly is_source: List<Bool>,
}
  claim @outlets.size == @size()
  claim every _, number in @numbers { number < @size() }
  claim every stage in @upstream_first { stage < @size() }
  claim stays_inside(@outlets)

// Whether each name finds its own position, and no other name finds anything.
pub spec fn Topology.numbers_just(self, names: [Text]) -> Bool {
  (every at, name in names { @numbers.get(name) == at })
    and every name, at in @numbers { at < names.size and names[at] == name }
}

pub fn Topology.size(self) -> Size { @is_source.size }

// The items per second that reach a stage. If it isn't complete, more may come through a stage
// whose output ratio isn't known.
pub data Load { rate: F64, is_complete: Bool = true }

pub fn Load.is_nothing(self) -> Bool { @is_complete and @rate == 0.0 }

pub fn Topology.new(names: [Text], links: [Link]) -> Topology {
  claim if succeeds { result.size() == names.size and result.numbers_just(names) }

  var numbers = Map<Text, Size>()
  for number, name in names {
    if numbers.has(name) { fail Problem.duplicate_stage(name) }
    numbers[name] = number
  }

  var outlets = List.filled(names.size, List<Outlet>()), is_source = List.filled(names.size, true)
  var linked = Set<(Size, Size)>()
  for link in links {
    from = numbers.get(link.from) else fail Problem.unknown_stage(link.from)
    to = numbers.get(link.to) else fail Problem.unknown_stage(link.to)
    if not (0.0 <= link.share <= 1.0) { fail Problem.bad_share(link.from, link.to) }
    if linked.has((from, to)) { fail Problem.duplicate_link(link.from, link.to) }
    linked.add((from, to))
    outlets[from].push(Outlet { to, share: link.share })
    is_source[to] = false
  }

  upstream_first = order.downstream_first(names, outlets).reversed()
  Topology { numbers, outlets, upstream_first, is_source }
}

pub fn Topology.find(self, name: Str) -> Size? { @numbers.get(name) }

pub fn Topology.number_of(self, name: Str) -> Size {
  @find(name) else fail Problem.unknown_stage(name)
}

// Returns each stage's load, given the rates that enter from outside and each stage's items out per
// item in.
pub fn Topology.carry(self, inflows: [F64], ratios: [F64?]) -> List<Load> {
  proved require inflows.size == @size() and ratios.size == @size()
  claim result.size == @size()

  var loads = inflows.map(rate => Load { rate })
  for stage in @upstream_first {
    output = output_of(loads[stage], ratios[stage])
    for outlet in @outlets[stage] {
      if outlet.share == 0.0 { continue }
      edit load = loads[outlet.to]
      load.rate += output.rate * outlet.share
      load.is_complete = load.is_complete and output.is_complete
    }
  }

  loads
}

fn output_of(load: Load, ratio: F64?) -> Load {
  known = ratio else return Load { rate: 0.0, is_complete: load.is_nothing() }
  Load { rate: load.rate * known, is_complete: load.is_complete or known == 0.0 }
}

// Flags `target`, and each stage whose items add to its known load.
pub fn Topology.feeders(self, target: Size, ratios: [F64?]) -> List<Bool> {
  proved require target < @size() and ratios.size == @size()
  claim result.size == @size()

  var feeds = List.filled(ratios.size, false)
  feeds[target] = true
  for stage in reverse @upstream_first {
    has_output = ratios[stage] is some(ratio) and ratio > 0.0
    if has_output and @outlets[stage].any(outlet => outlet.share > 0.0 and feeds[outlet.to]) {
      feeds[stage] = true
    }
  }

  feeds
}
