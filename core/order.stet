// Puts the stages in the order that items flow through them. The graph package can do that too, but
// it isn't proved not to panic.

import ./problem { Problem }

// A link, as seen from the stage that it leaves.
pub data Outlet { to: Size, share: F64 }

// Whether every outlet leads to one of the stages.
pub spec fn stays_inside(outlets: [List<Outlet>]) -> Bool {
  every own in outlets {
    every outlet in own { outlet.to < outlets.size }
  }
}

type Mark = unseen | on_path(depth: Size) | placed

// Returns the stages, each after all those that it feeds. It searches depth first, and places a
// stage once all its outlets are cleared, which means that they lead to placed stages.
pub fn downstream_first(names: [Text], outlets: [List<Outlet>]) -> List<Size> {
  proved require names.size == outlets.size and stays_inside(outlets)
  claim if succeeds {
    every stage in result { stage < outlets.size }
  }

  var marks = List.filled(outlets.size, Mark.unseen), cleared = List<Size>.filled(outlets.size, 0)
  var placed = List<Size>()
  for start in 0..outlets.size {
    invariant marks.size == outlets.size and cleared.size == outlets.size
    invariant every mark in marks { mark is not :on_path(_) }

    if marks[start] != :unseen { continue }
    marks[start] = :on_path(0)
    var path: List<Size> = [start]
    while path.last() is some(stage) {
      invariant marks.size == outlets.size and cleared.size == outlets.size
      invariant every depth, on in path { on < marks.size and marks[on] == :on_path(depth) }
      invariant every on, mark in marks {
        if mark is :on_path(depth) { path.get(depth) == on }
      }

      outlet = outlets[stage].get(cleared[stage]) else {
        marks[stage] = :placed
        placed.push(stage)
        _ = path.pop()
        continue
      }

      match marks[outlet.to] {
        :placed => cleared[stage] += 1
        :on_path(depth) => fail Problem.cycle(path[depth..].map(on => names[on]))
        :unseen => {
          marks[outlet.to] = :on_path(path.size)
          path.push(outlet.to)
        }
      }
    }
  }

  placed
}
