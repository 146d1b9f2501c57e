// What makes a table of distances right. Nothing here runs. `are_distances` only compares each spot
// with its neighbors, and the lemmas show that each number is then the fewest steps of any walk.
import ./age { Age }
import ./layout { Layout, Spot, spot_count }
import ./walks { Walk, can_walk_in, is_walk, walk_shows_feet }

pub spec fn are_distances(layout: Layout, age: Age, start: Spot, feet: [Int?]) -> Bool {
  feet.size == spot_count and feet[start] == 0 and every spot: Spot {
    if feet[spot] is not none {
      leads_back(layout, age, start, feet, spot) and is_surrounded(layout, age, feet, spot)
    }
  }
}

// The spot is the start, or a step from it leads a foot nearer.
pub spec fn leads_back(layout: Layout, age: Age, start: Spot, feet: [Int?], spot: Spot) -> Bool {
  feet.size == spot_count
    and feet[spot] is some(far)
    and if far == 0 {
      spot == start
    } else {
      far > 0 and any to: Spot { layout.can_step(age, spot, to) and feet[to] == far - 1 }
    }
}

// No step from the spot leads more than a foot further.
pub spec fn is_surrounded(layout: Layout, age: Age, feet: [Int?], spot: Spot) -> Bool {
  feet.size == spot_count and feet[spot] is some(far) and every to: Spot {
    if layout.can_step(age, spot, to) { feet[to] is some(further) and further <= far + 1 }
  }
}

pub proof fn are_the_fewest(
  layout: Layout,
  age: Age,
  start: Spot,
  feet: [Int?],
  spot: Spot,
  most: Int,
) {
  require are_distances(layout, age, start, feet)
  claim can_walk_in(layout, age, start, spot, most) == (feet[spot] is some(far) and far <= most)

  prove every walk: Walk {
    if is_walk(layout, age, walk.path, start, spot) {
      feet[spot] is some(far) and far < walk.path.size
    }
  } by {
    no_walk_is_shorter(layout, age, start, feet, walk.path, spot)
  }

  if feet[spot] is some(far) { some_walk_is_as_short(layout, age, start, feet, spot, far) }
}

// Each step adds at most a foot.
proof fn no_walk_is_shorter(
  layout: Layout,
  age: Age,
  start: Spot,
  feet: [Int?],
  path: [Spot],
  spot: Spot,
) {
  require are_distances(layout, age, start, feet) and is_walk(layout, age, path, start, spot)
  claim feet[spot] is some(far) and far < path.size

  if path.size > 1 {
    no_walk_is_shorter(layout, age, start, feet, path[..path.size - 1], path[path.size - 2])
  }
}

// Walk to the neighbor that's a foot nearer, and take one more step.
proof fn some_walk_is_as_short(
  layout: Layout,
  age: Age,
  start: Spot,
  feet: [Int?],
  spot: Spot,
  far: Int,
) {
  require are_distances(layout, age, start, feet) and feet[spot] == far
  claim can_walk_in(layout, age, start, spot, far)
  decreases far

  if far == 0 {
    walk_shows_feet(layout, age, [start], start, start, 0)
  } else {
    prove every via: Spot {
      if layout.can_step(age, spot, via) and feet[via] == far - 1 {
        can_walk_in(layout, age, start, spot, far)
      }
    } by {
      some_walk_is_as_short(layout, age, start, feet, via, far - 1)
      prove every walk: Walk {
        if is_walk(layout, age, walk.path, start, via) and walk.path.size <= far {
          can_walk_in(layout, age, start, spot, far)
        }
      } by {
        walk_shows_feet(layout, age, walk.path + [spot], start, spot, far)
      }
    }
  }
}
