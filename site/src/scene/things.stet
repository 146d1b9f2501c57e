// The solid things in a room, and the order in which to paint them.
import ../rules/treasure { Treasure }
import ./shapes { Face, Point }

// A thing is convex, or near enough, so its own faces can be painted in the order given. A treasure
// has none, since it's a flat drawing that always faces the puppy.
pub data Thing {
  low: Point,
  high: Point,
  faces: List<Face>,
  is_solid: Bool = true,
  treasure: Treasure? = none,
}

pub fn Thing.new(take faces: List<Face>) -> Thing {
  (low, high) = bounds(faces.flat_map(face => face.corners))
  Thing { low, high, faces }
}

pub fn bounds(points: [Point]) -> (Point, Point) {
  var low = points[0], high = points[0]
  for point in points {
    low = Point { x: min(low.x, point.x), y: min(low.y, point.y), z: min(low.z, point.z) }
    high = Point { x: max(high.x, point.x), y: max(high.y, point.y), z: max(high.z, point.z) }
  }

  (low, high)
}

type Axis = x | y | z

fn along(point: Point, axis: Axis) -> F64 {
  match axis {
    :x => point.x
    :y => point.y
    :z => point.z
  }
}

data Cut { axis: Axis, at: F64 }

// Planes that pass between the things. Whatever is on the eye's side of one can't be hidden by
// what's on the other. A leaf has the indexes of things that no plane parts, which should be one.
pub type Order = leaf(List<Int>) | parted(Cut, Order, Order)

// Things that touch may seem to overlap by this much, after rounding.
const slack = 0.001

pub fn sort_out(things: [Thing]) -> Order { part(things, List.filled_by(things.size, i => i)) }

fn part(things: [Thing], take group: List<Int>) -> Order {
  cut = best_cut(things, group) else return :leaf(group)
  below = group.filter(i => along(things[i].low, cut.axis) < cut.at - slack)
  above = group.filter(i => along(things[i].low, cut.axis) >= cut.at - slack)
  :parted(cut, part(things, below), part(things, above))
}

// The clear plane that shares the group out most evenly.
fn best_cut(things: [Thing], group: [Int]) -> Cut? {
  var best: Cut? = none, best_share = 0
  for axis in Axis.all {
    sorted = group.sorted_by(i => along(things[i].low, axis))
    var reach = F64.min_value()
    for count, i in sorted {
      at = along(things[i].low, axis)
      share = min(count, group.size - count)
      if share > best_share
          and reach <= at + slack
          and along(things[sorted[0]].low, axis) < at - slack {
        best = Cut { axis, at }
        best_share = share
      }

      reach = max(reach, along(things[i].high, axis))
    }
  }

  best
}

pub fn Order.far_to_near(self, eye: Point) -> List<Int> {
  var found = List<Int>()
  @gather(eye, edit found)
  found
}

fn Order.gather(self, eye: Point, edit found: List<Int>) {
  match self {
    :leaf(group) => found.extend(group)
    :parted(cut, below, above) if along(eye, cut.axis) < cut.at => {
      above.gather(eye, edit found)
      below.gather(eye, edit found)
    }
    :parted(_, below, above) => {
      below.gather(eye, edit found)
      above.gather(eye, edit found)
    }
  }
}

// The groups that may be painted in the wrong order.
pub fn Order.tangles(self) -> List<List<Int>> {
  match self {
    :leaf(group) => if group.size > 1 { [group] } else { [] }
    :parted(_, below, above) => below.tangles() + above.tangles()
  }
}
