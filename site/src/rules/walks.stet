// What it means for the puppy to be able to get somewhere. Nothing here runs: the claims in other
// files are written in these terms.
import ./age { Age }
import ./layout { Layout, Spot, fits, spot_count }

// This is a spec type so that a walk can be of any length.
pub spec data Walk { path: List<Spot> }

pub spec fn is_walk(layout: Layout, age: Age, path: [Spot], from: Spot, to: Spot) -> Bool {
  path.size > 0
    and path[0] == from
    and path[path.size - 1] == to
    and every i in 1..path.size { layout.can_step(age, path[i - 1], path[i]) }
}

pub spec fn can_walk(layout: Layout, age: Age, from: Spot, to: Spot) -> Bool {
  opaque

  any walk: Walk { is_walk(layout, age, walk.path, from, to) }
}

// Each step is one foot.
pub spec fn can_walk_in(layout: Layout, age: Age, from: Spot, to: Spot, most_feet: Int) -> Bool {
  opaque

  any walk: Walk {
    is_walk(layout, age, walk.path, from, to) and walk.path.size - 1 <= most_feet
  }
}

pub proof fn can_stay(layout: Layout, age: Age, spot: Spot) {
  claim can_walk(layout, age, spot, spot)

  walk_shows(layout, age, [spot], spot, spot)
}

pub proof fn can_go_on(layout: Layout, age: Age, from: Spot, via: Spot, to: Spot) {
  require can_walk(layout, age, from, via) and layout.can_step(age, via, to)
  claim can_walk(layout, age, from, to)

  prove every walk: Walk {
    if is_walk(layout, age, walk.path, from, via) { can_walk(layout, age, from, to) }
  } by {
    walk_shows(layout, age, walk.path + [to], from, to)
  }
}

proof fn walk_shows(layout: Layout, age: Age, path: [Spot], from: Spot, to: Spot) {
  require is_walk(layout, age, path, from, to)
  claim can_walk(layout, age, from, to)
}

pub proof fn walk_shows_feet(
  layout: Layout,
  age: Age,
  path: [Spot],
  from: Spot,
  to: Spot,
  most_feet: Int,
) {
  require is_walk(layout, age, path, from, to) and path.size - 1 <= most_feet
  claim can_walk_in(layout, age, from, to, most_feet)
}

// Wherever the puppy has walked to, it can walk back.
pub proof fn can_go_back(layout: Layout, age: Age, from: Spot, to: Spot) {
  require can_walk(layout, age, from, to)
  claim can_walk(layout, age, to, from)

  prove every walk: Walk {
    if is_walk(layout, age, walk.path, from, to) { can_walk(layout, age, to, from) }
  } by {
    walk_shows(layout, age, walk.path.reversed(), to, from)
  }
}

// The way back is no longer.
pub proof fn can_go_back_in(layout: Layout, age: Age, from: Spot, to: Spot, most_feet: Int) {
  claim if can_walk_in(layout, age, from, to, most_feet) {
    can_walk_in(layout, age, to, from, most_feet)
  }

  prove every walk: Walk {
    if is_walk(layout, age, walk.path, from, to) and walk.path.size - 1 <= most_feet {
      can_walk_in(layout, age, to, from, most_feet)
    }
  } by {
    walk_shows_feet(layout, age, walk.path.reversed(), to, from, most_feet)
  }
}

// Two walks from one spot make a walk between their ends.
pub proof fn can_cross(layout: Layout, age: Age, home: Spot, from: Spot, to: Spot) {
  require can_walk(layout, age, home, from) and can_walk(layout, age, home, to)
  claim can_walk(layout, age, from, to)

  can_go_back(layout, age, home, from)
  prove every walk: Walk {
    if is_walk(layout, age, walk.path, home, to) { can_walk(layout, age, from, to) }
  } by {
    can_follow(layout, age, from, walk.path, home, to)
  }
}

proof fn can_follow(layout: Layout, age: Age, start: Spot, path: [Spot], from: Spot, to: Spot) {
  require can_walk(layout, age, start, from) and is_walk(layout, age, path, from, to)
  claim can_walk(layout, age, start, to)

  if path.size > 1 {
    can_follow(layout, age, start, path[..path.size - 1], from, path[path.size - 2])
    can_go_on(layout, age, start, path[path.size - 2], to)
  }
}

// A layout that has every step of another has its walks too.
pub proof fn can_walk_too(layout: Layout, other: Layout, age: Age, from: Spot, to: Spot) {
  require every a: Spot {
    every b: Spot {
      if layout.can_step(age, a, b) { other.can_step(age, a, b) }
    }
  }

  claim if can_walk(layout, age, from, to) { can_walk(other, age, from, to) }
}

// Whether no step leads from a spot that has a mark to one that hasn't.
pub spec fn is_closed(layout: Layout, age: Age, marks: [Int?]) -> Bool {
  marks.size == spot_count and every from: Spot {
    every to: Spot {
      if marks[from] is not none and layout.can_step(age, from, to) { marks[to] is not none }
    }
  }
}

// A walk that starts on such marks stays on them, one step after another.
pub proof fn cannot_leave(layout: Layout, age: Age, marks: [Int?], from: Spot, to: Spot) {
  require is_closed(layout, age, marks) and marks[from] is not none
  claim if can_walk(layout, age, from, to) { marks[to] is not none }

  prove every walk: Walk {
    if is_walk(layout, age, walk.path, from, to) { marks[to] is not none }
  } by {
    // This is by induction on the walk's steps.
    stays_on_marks(layout, age, marks, walk.path, from, to)
  }
}

proof fn stays_on_marks(
  layout: Layout,
  age: Age,
  marks: [Int?],
  path: [Spot],
  from: Spot,
  to: Spot,
) {
  require is_closed(layout, age, marks) and marks[from] is not none
  require is_walk(layout, age, path, from, to)
  claim marks[to] is not none

  if path.size > 1 { stays_on_marks(layout, age, marks, path[1..], path[1], to) }
}

// A walk that starts where the puppy fits also ends where it fits.
pub proof fn ends_with_room(layout: Layout, age: Age, from: Spot, to: Spot) {
  require fits(age, layout.spaces[from])
  claim if can_walk(layout, age, from, to) { fits(age, layout.spaces[to]) }

  prove every walk: Walk {
    if is_walk(layout, age, walk.path, from, to) { fits(age, layout.spaces[to]) }
  } by {
    if walk.path.size > 1 {
      // Its last step needs room at both ends.
      prove layout.can_step(age, walk.path[walk.path.size - 2], to)
    }
  }
}
