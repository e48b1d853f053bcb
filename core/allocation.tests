import ./topology { Link }

// A stage whose workers each take in `rate` items a second.
fn room(rate: F64, ceiling: Int = 100) -> Room {
  Room { floor: 1, ceiling, curve: Curve(1, 1.0 / rate) }
}

fn allocated(links: [(Int, Int)], desired: [F64], rooms: [Room], budget: Int) -> Allocation {
  names = List.filled_by(rooms.size, stage => "{stage}")
  topology = Topology(names, links.map(((from, to)) => Link { from: "{from}", to: "{to}" }))
  ratios = List<F64?>.filled(rooms.size, 1.0)
  loads = topology.carry(desired, ratios)
  allocate(Request { topology, desired, ratios, loads, rooms, budget })
}

fn chain(rate: F64, rooms: [Room], budget: Int) -> Allocation {
  allocated([(0, 1), (1, 2)], [rate, 0.0, 0.0], rooms, budget)
}

fn Allocation.limits_at(self, source: Size, stage: Size, fraction: F64) -> Bool {
  @limits[source] is some(limit)
    and limit.stage == stage
    and limit.fraction.is_near(fraction, 1e-12)
}

test "with enough of a budget, each stage gets just what it needs" {
  plan = chain(1000.0, [room(500.0), room(100.0), room(300.0)], each(16, 1000))
  expect plan.counts == [2, 10, 4] and plan.limits.all(limit => limit is none)
}

test "a short budget goes where it raises the rate most" {
  plan = chain(1000.0, [room(500.0), room(100.0), room(300.0)], 9)
  expect plan.counts == [1, 5, 2] and plan.limits_at(0, 0, 0.5)
}

test "the neighbors of a stage at its ceiling get no workers that would only wait" {
  plan = chain(1000.0, [room(500.0), room(100.0, ceiling: 3), room(300.0)], 1000)
  expect plan.counts == [1, 3, 1] and plan.limits_at(0, 1, 0.3)
}

test "a tie costs no worker, and names the stage that a larger budget wouldn't help" {
  rate = F64(each(1..60)) / 7.0
  plan = chain(1e6, [room(rate), room(rate * 3.0, ceiling: 1), room(rate * 1.5)], 1000)
  expect plan.counts == [3, 1, 2] and plan.limits_at(0, 1, rate * 3.0 / 1e6)
}

test "a ceiling that's within rounding of the limit ties with it" {
  plan = chain(1000.0, [room(100.0), room(100.00000001, ceiling: 1), room(500.0)], 3)
  expect plan.limits_at(0, 1, 0.1)
}

test "a source isn't held back by a stage that it doesn't feed" {
  rooms = [room(10.0, ceiling: 1), room(100.0), room(100.0)]
  plan = allocated([(0, 2), (1, 2)], [100.0, 490.0, 0.0], rooms, 1000)
  expect plan.counts == [1, 5, 5] and plan.limits_at(0, 0, 0.1) and plan.limits[1] is none
}

test "sources that share a limiting stage get the same fraction" {
  rooms = [room(100.0), room(100.0), room(100.0, ceiling: 2)]
  plan = allocated([(0, 2), (1, 2)], [100.0, 300.0, 0.0], rooms, 1000)
  expect plan.counts == [1, 2, 2] and plan.limits_at(0, 2, 0.5) and plan.limits_at(1, 2, 0.5)
}

test "a last worker that's no use to one source goes to another" {
  plan = allocated([(1, 2)], [4.0, 4.0, 0.0], [room(2.0), room(2.0), room(2.0)], 4)
  expect plan.counts == [2, 1, 1] and plan.limits[0] is none and plan.limits_at(1, 1, 0.5)
}

test "a stage without a curve stays at its floor" {
  plan = chain(200.0, [room(100.0), Room { floor: 7, ceiling: 7, curve: none }, room(100.0)], 11)
  expect plan.counts == [2, 7, 2] and plan.limits[0] is none
}

test "a huge rate and budget take no longer than small ones" {
  most = Int.max_value()
  plan = chain(1e300, [room(1.0, most), room(1.0, most), room(1.0, most)], 3_000_000)
  expect plan.counts == [1_000_000, 1_000_000, 1_000_000]
}

test "a stage that covers its load is no limit, even if the load's two parts add up to more" {
  demands = [Demand { stopped: 50.0, rising: 50.001 }]
  expect tightest([room(100.0)], [1], demands, [Load { rate: 100.0 }]) is none
  expect tightest([room(100.0)], [1], demands, [Load { rate: 100.001 }]) is not none
}
