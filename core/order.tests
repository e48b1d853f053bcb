import graph

type Number = Int where 0 <= it < 6

test "the order is right, and a cycle is reported just when there is one" (
  edges: List<(Number, Number)>,
) {
  names = List.filled_by(6, stage => "{stage}")
  var outlets = List.filled(6, List<Outlet>())
  for (from, to) in edges { outlets[from].push(Outlet { to, share: 1.0 }) }
  reference = graph.Graph.of(outlets, (built, own) => built.add_all(own.map(outlet => outlet.to)))

  stages = downstream_first(names, outlets) catch problem {
    :cycle(cycle) = problem else panic("only a cycle is refused")
    expect reference.reverse_toposort() fails _
    expect not cycle.is_empty() and Set.of(cycle).size == cycle.size
    for at, name in cycle {
      expect edges.any(
        ((from, to)) => names[from] == name and names[to] == cycle[(at + 1) % cycle.size]
      )
    }

    return
  }

  expect stages == reference.reverse_toposort().map(stage => Size(stage))
}
