fn link(from: Str, to: Str, share: F64 = 1.0) -> Link { Link { from, to, share } }

// The stages are deliberately out of order: a feeds b and c, which both feed d.
fn diamond(to_b: F64, to_c: F64) -> Topology {
  links = [link("b", "d"), link("c", "d"), link("a", "b", to_b), link("a", "c", to_c)]
  Topology(["d", "c", "b", "a"], links)
}

const from_a: List<F64> = [0.0, 0.0, 0.0, 100.0]

test "a rate is multiplied by ratios, copied down branches and added up where they join" {
  loads = diamond(1.0, 1.0).carry(from_a, [0.0, 3.0, 0.5, 2.0])
  expect loads.map(load => load.rate) == [700.0, 200.0, 200.0, 100.0]
  expect loads.all(load => load.is_complete)
}

test "shares split a stage's output" {
  loads = diamond(0.75, 0.25).carry(from_a, [0.0, 1.0, 1.0, 1.0])
  expect loads.map(load => load.rate) == [100.0, 25.0, 75.0, 100.0]
}

test "an unknown ratio leaves only the loads after it incomplete" {
  loads = diamond(1.0, 1.0).carry(from_a, [0.0, none, 0.5, 1.0])
  expect loads[0] == Load { rate: 50.0, is_complete: false }
  expect loads[1..].all(load => load.is_complete)
}

test "an unknown ratio doesn't matter on a branch that gets nothing" {
  expect diamond(1.0, 0.0).carry(from_a, [0.0, none, 0.5, 1.0])[0] == Load { rate: 50.0 }
}

test "a stage's feeders are those whose items reach it" {
  expect diamond(1.0, 1.0).is_source == [false, false, false, true]
  expect diamond(1.0, 1.0).feeders(2, [1.0, 1.0, 1.0, 1.0]) == [false, false, true, true]
  expect diamond(1.0, 0.0).feeders(0, [1.0, 1.0, 0.0, 1.0]) == [true, true, false, false]
}

test "a description that makes no sense is refused" {
  names: List<Text> = ["a", "b"]
  expect Topology(["a", "a"], []) fails :duplicate_stage("a")
  expect Topology(names, [link("a", "z")]) fails :unknown_stage("z")
  expect Topology(names, [link("z", "a")]) fails :unknown_stage("z")
  expect Topology(names, [link("a", "b"), link("a", "b")]) fails :duplicate_link("a", "b")
  expect Topology(names, [link("a", "b", each(-0.1, 1.1, F64.nan()))]) fails :bad_share("a", "b")
  expect Topology(names, [link("b", "b")]) fails :cycle(["b"])
  expect Topology(names, [link("a", "b"), link("b", "a")]) fails :cycle([_, _])
}
