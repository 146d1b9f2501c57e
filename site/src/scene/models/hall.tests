import ../../home/home { HouseNumber, build, first_of }
import ../shapes { Face, Point }
import ../things { bounds }

// Whether a point is on a face whose edges run along the walls, as seen from above.
fn is_on(point: Point, face: Face) -> Bool {
  (low, high) = bounds(face.corners)
  (a, b) = (face.corners[1] - face.corners[0], face.corners[2] - face.corners[0])
  normal = Point { x: a.y * b.z - a.z * b.y, y: a.z * b.x - a.x * b.z, z: a.x * b.y - a.y * b.x }
  normal.dot(point - face.corners[0]).is_near(0.0, 0.001)
    and low.x <= point.x <= high.x
    and low.y <= point.y <= high.y
    and low.z <= point.z <= high.z
}

test "every post of the banister ends on the handrail" (number: HouseNumber) {
  var kit = Kit(first_of(build(number).pieces, :stairs), 0)
  banister(edit kit, 24.0, 42.0)

  // The posts stand on the tread, and the rail is whatever is longer than a post is thick.
  faces = kit.things.flat_map(thing => thing.faces)
  posts = faces.filter(face => face.corners.any(corner => corner.z == 42.0))
  rail =
    faces.filter(face => face.corners.any(corner => (corner.y - face.corners[0].y).abs() > 2.0))
  tops = Set.of(
    posts
      .flat_map(face => face.corners)
      .filter(corner => corner.z > 42.0)
      .map(it => "{it.x} {it.y}")
  )
  expect tops.size == 2 * 4
  for post in posts {
    for corner in post.corners {
      expect corner.z == 42.0 or rail.any(face => is_on(corner, face))
    }
  }
}
