// A scent, drawn as puffs that drift toward the puppy's nose. Walls don't hide a smell.
import browser
import ../scene/camera { Camera }
import ../scene/shapes { Point }
import ./brush { Pen, dot }

const puffs_a_foot = 4
const longest_feet = 9

// The points are a foot apart, and start at the puppy's own tile.
pub fn draw_trail(pen: Pen, camera: Camera, points: [Point], color: Str, seconds: F64) {
  feet = min(points.size - 1, longest_feet)
  drift = (seconds * 1.5).floor()
  for puff in reverse 0..feet * puffs_a_foot {
    along = (F64(puff) + 1.0 - (seconds * 1.5 - drift)) / F64(puffs_a_foot)
    foot = puff / puffs_a_foot
    swirl = (F64(puff) + drift) * 1.1
    on_way = points[foot] + (points[foot + 1] - points[foot]) * (along - F64(foot))
    point = camera.relative(
      on_way + Point { x: swirl.cos(), y: swirl.sin(), z: 2.2 + (swirl * 0.7).sin() * 0.6 }
    )
    if point.y < 3.0 { continue }
    pixel = camera.pixel(point)
    radius = 0.42 * camera.focal / point.y
    pen.global_alpha = min(along, 0.9) * (1.0 - along / F64(longest_feet + 1))
    dot(pen, pixel.x, pixel.y, radius, "#fff8ea")
    dot(pen, pixel.x, pixel.y, radius * 0.7, color)
  }

  pen.global_alpha = 1
}
