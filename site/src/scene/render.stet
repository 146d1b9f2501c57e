// Draws a scene from back to front: a cell's walls, then whatever shows through its openings, and
// then its furniture.
import browser
import ../art/brush { Pen }
import ./camera { Camera, Pixel, Slot }
import ./scene { Scene }
import ./shapes { Face }

pub fn draw_scene(pen: Pen, scene: Scene, camera: Camera) {
  cell = scene.cell_at(camera.eye) else return
  pen.line_width = 0.8
  pen.line_join = :bevel
  draw_cell(pen, scene, camera, cell, cell, Slot { left: 0.0, right: camera.width })
}

// The cells form a tree, so it's enough not to look back into the one that we came from.
fn draw_cell(pen: Pen, scene: Scene, camera: Camera, at: Int, came_from: Int, slot: Slot) {
  cell = scene.cells[at]
  draw_faces(pen, camera, cell.shell, slot)
  for opening in cell.openings {
    if opening.into == came_from { continue }
    outline = camera.outline(opening.corners)
    narrower = slot.covered_by(outline) else continue
    pen.save()
    trace_outline(pen, outline)
    pen.clip()
    draw_cell(pen, scene, camera, opening.into, at, narrower)
    pen.restore()
  }

  for i in cell.order.far_to_near(camera.eye) {
    thing = cell.things[i]
    if camera.may_see(thing.low, thing.high, slot) { draw_faces(pen, camera, thing.faces, slot) }
  }
}

fn draw_faces(pen: Pen, camera: Camera, faces: [Face], slot: Slot) {
  for face in faces {
    if not face.is_seen_from(camera.eye) { continue }
    outline = camera.outline(face.corners)
    if slot.covered_by(outline) is none { continue }
    trace_outline(pen, outline)
    pen.fill_style = face.paint
    pen.fill()

    // Without a thin edge, what's behind shows through the seam between two faces.
    if face.is_opaque {
      pen.stroke_style = face.paint
      pen.stroke()
    }
  }
}

fn trace_outline(pen: Pen, outline: [Pixel]) {
  pen.begin_path()
  for pixel in outline { pen.line_to(pixel.x, pixel.y) }
  pen.close_path()
}
