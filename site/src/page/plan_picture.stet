// A sheet of the plan on a canvas, with an arrow where the puppy is.
import browser
import ../art/brush { Pen }
import ../home/rooms { Room }
import ../plan/drawing { draw_sheet, draw_thumbnail, named_wall, sheet_height, sheet_width }
import ../plan/sheet { Sheet }
import ../rules/layout { columns, rows }
import ../scene/shapes { tile }
import ./session

pub view PlanPicture(sheet: Sheet, ...div) {
  live cushion = session.game.cushion_spot()

  <div class="plan-picture" ...>
    <SheetCanvas
      scale={2.0}
      key={(session.home.number, sheet, session.found, @cushion)}
      on.paint={draw_sheet(value, session.home, sheet, session.found, @cushion)}
    />
    for room in session.home.plan.rooms key room.kind { <RoomName room={room}/> }
    <Marker/>
  </div>
}

// This week's colors, with no names or finds.
pub view PlanThumbnail() {
  live sheet = Sheet { week: session.age }

  // A carried cushion is left out, or the canvas would be painted again at every step.
  live cushion = if session.cushion is :lying(spot) { some(spot) } else { none }

  <div class="plan-picture">
    <SheetCanvas
      scale={0.5}
      key={(session.home.number, @sheet, @cushion)}
      on.paint={draw_thumbnail(value, session.home, @sheet, @cushion)}
    />
    <Marker/>
  </div>
}

// It's painted once, so it needs a key that has all that it shows.
view SheetCanvas(scale: F64, on.paint: Pen) {
  fn paint(canvas: HTMLCanvasElement) {
    pen = canvas.get_context("2d") else return
    pen.scale(scale, scale)
    on.paint(pen)
  }

  <canvas
    width={sheet_width * scale}
    height={sheet_height * scale}
    role="img"
    aria-label="A plan of the house"
    on.mount={paint(element)}
  ></canvas>
}

// On a small plan, this covers the name that's painted on the wall with one that can be read. It's
// placed by the wall's inner edge, and stands out from the house.
view RoomName(room: Room) {
  wall = named_wall(room)
  edge = wall.part(0, 1, wall.wide, 0).area()

  <span
    class="room-name facing-{wall.facing.name}"
    style.left="{F64(edge.left + edge.right) / 2.0 / F64(columns) * 100.0}%"
    style.top="{F64(edge.top + edge.bottom) / 2.0 / F64(rows) * 100.0}%"
  >
    {room.kind.title}
  </span>
}

view Marker() {
  <span
    class="marker"
    style.left="{session.body.position.x / tile / F64(columns) * 100.0}%"
    style.top="{session.body.position.y / tile / F64(rows) * 100.0}%"
    style.rotate="{session.body.heading}rad"
  ></span>
}
