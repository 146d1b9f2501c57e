// Draws a scene from back to front: a cell's walls, then whatever shows through its openings, and
// then its furniture.
import browser
import ../art/brush { Pen, placed }
import ../art/figures { draw_outgrown, draw_unfound }
import ../rules/keepsake { Keepsake }
import ../rules/treasure { Treasure }
import ./camera { Camera, Pixel, Slot }
import ./scene { Scene }
import ./shapes { Face }
import ./things { Thing }

// One frame's view of a scene. Of its keepsakes and toys, only the `unfound` are still there.
pub data Shot { camera: Camera, unfound: List<Treasure>, outgrown: List<Keepsake>, seconds: F64 }

pub fn draw_scene(pen: Pen, scene: Scene, shot: Shot) {
  cell = scene.cell_at(shot.camera.eye) else return
  pen.line_width = 0.8
  pen.line_join = :bevel
  draw_cell(pen, scene, shot, cell, cell, Slot { left: 0.0, right: shot.camera.width })
}

// The cells form a tree, so it's enough not to look back into the one that we came from.
fn draw_cell(pen: Pen, scene: Scene, shot: Shot, at: Int, came_from: Int, slot: Slot) {
  cell = scene.cells[at]
  draw_faces(pen, shot.camera, cell.shell, slot)
  for opening in cell.openings {
    if opening.into == came_from { continue }
    outline = shot.camera.outline(opening.corners)
    narrower = slot.covered_by(outline) else continue
    pen.save()
    trace_outline(pen, outline)
    pen.clip()
    draw_cell(pen, scene, shot, opening.into, at, narrower)
    pen.restore()
  }

  for i in cell.order.far_to_near(shot.camera.eye) { draw_thing(pen, shot, cell.things[i], slot) }
}

fn draw_thing(pen: Pen, shot: Shot, thing: Thing, slot: Slot) {
  camera = shot.camera
  if not camera.may_see(thing.low, thing.high, slot) { return }
  draw_faces(pen, camera, thing.faces, slot)
  if thing.treasure is some(treasure) and shot.unfound.has(treasure) {
    middle = camera.relative((thing.low + thing.high) * 0.5)
    if middle.y < 1.0 { return }
    pixel = camera.pixel(middle)
    size = (thing.high.z - thing.low.z) / 2.0 * camera.focal / middle.y
    placed(pen, pixel.x, pixel.y, size, () => {
      if treasure is :keepsake(keepsake) and shot.outgrown.has(keepsake) {
        draw_outgrown(pen, keepsake)
      } else {
        draw_unfound(pen, treasure, shot.seconds)
      }
    })
  }
}

pub fn draw_faces(pen: Pen, camera: Camera, faces: [Face], slot: Slot) {
  for face in faces {
    if not face.is_seen_from(camera.eye) { continue }
    outline = camera.outline(face.corners)
    if slot.covered_by(outline) is none { continue }
    trace_outline(pen, outline)
    pen.fill_style = face.paint
    pen.fill()

    // Without a thin edge, what's behind shows through the seam between two faces.
    if face.is_opaque {
      pen.stroke_style = face.paint
      pen.stroke()
    }
  }
}

fn trace_outline(pen: Pen, outline: [Pixel]) {
  pen.begin_path()
  for pixel in outline { pen.line_to(pixel.x, pixel.y) }
  pen.close_path()
}
