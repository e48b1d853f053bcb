// Puts the stages in the order that items flow through them. The graph package can do that too, but
// it isn't proved not to panic.

import ./problem { Problem }

// A link, as seen from the stage that it leaves.
pub data Outlet { to: Size, share: F64 } where 0.0 <= share <= 1.0

// Whether every outlet leads to one of the stages.
pub spec fn stays_inside(outlets: [List<Outlet>]) -> Bool {
  every own in outlets {
    every outlet in own { outlet.to < outlets.size }
  }
}

// Whether no outlet of a stage leads to this other one.
spec fn avoids(own: [Outlet], other: Size) -> Bool {
  every outlet in own { outlet.to != other }
}

// Whether no stage feeds itself or a later one.
pub spec fn is_downstream_first(stages: [Size], outlets: [List<Outlet>]) -> Bool {
  every later, fed in stages {
    every at in 0..later + 1 {
      stages[at] < outlets.size and avoids(outlets[stages[at]], fed)
    }
  }
}

type Mark = unseen | on_path(depth: Size) | placed

// Returns the stages, each after all those that it feeds. It searches depth first, and places a
// stage once all its outlets are cleared, which means that they lead to placed stages.
pub fn downstream_first(names: [Text], outlets: [List<Outlet>]) -> List<Size> {
  proved require names.size == outlets.size and stays_inside(outlets)
  claim terminates
  claim if succeeds {
    every stage in result { stage < outlets.size }
  }

  claim if succeeds {
    every stage in 0..outlets.size { result.has(stage) }
  }

  claim if succeeds { is_downstream_first(result, outlets) }

  var marks = List.filled(outlets.size, Mark.unseen), cleared = List<Size>.filled(outlets.size, 0)
  var placed = List<Size>()
  for start in 0..outlets.size {
    // Each search starts from a sound order, with no stage on its path.
    invariant is_sound(outlets, marks, cleared, placed)
    invariant every mark in marks { mark is not :on_path(_) }

    if marks[start] != :unseen { continue }
    marks[start] = :on_path(0)
    var path: List<Size> = [start]
    while path.last() is some(stage) {
      // The search's state is sound partway down a path too.
      invariant is_sound(outlets, marks, cleared, placed)
      invariant every earlier in 0..start + 1 { marks[earlier] != :unseen }
      invariant every depth, on in path { on < marks.size and marks[on] == :on_path(depth) }
      invariant every on, mark in marks {
        if mark is :on_path(depth) { path.get(depth) == on }
      }

      decreases (
        marks.count(mark => mark == :unseen),
        path.size,
        left_at_end(path, outlets, cleared),
      )

      outlet = outlets[stage].get(cleared[stage]) else {
        marks[stage] = :placed
        placed.push(stage)
        _ = path.pop()
        continue
      }

      match marks[outlet.to] {
        :placed => cleared[stage] += 1
        :on_path(depth) => fail Problem.cycle(path[depth..].map(on => names[on]))
        :unseen => {
          marks[outlet.to] = :on_path(path.size)
          path.push(outlet.to)
        }
      }
    }
  }

  placed
}

// Whether cleared outlets lead to placed stages, and the placed stages are in order, with all their
// outlets cleared.
spec fn is_sound(outlets: [List<Outlet>], marks: [Mark], cleared: [Size], placed: [Size]) -> Bool {
  marks.size == outlets.size
    and cleared.size == outlets.size
    and (every stage, own in outlets {
      cleared[stage] <= own.size
        and every at in 0..cleared[stage] { marks.get(own[at].to) == :placed }
    })
    and (every stage in placed {
      marks.get(stage) == :placed and cleared[stage] == outlets[stage].size
    })
    and (every stage, mark in marks {
      if mark == :placed { placed.has(stage) }
    })
    and is_downstream_first(placed, outlets)
}

// How many outlets of the path's last stage aren't cleared.
spec fn left_at_end(path: [Size], outlets: [List<Outlet>], cleared: [Size]) -> Int {
  stage = path.last() else return 0
  (outlets.get(stage)?.size else 0) - (cleared.get(stage) else 0)
}
