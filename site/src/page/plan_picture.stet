// A sheet of the plan on a canvas, with an arrow where the puppy is.
import browser
import ../home/rooms { Room }
import ../plan/drawing { draw_sheet, draw_thumbnail, named_wall, sheet_height, sheet_width }
import ../plan/sheet { Sheet }
import ../rules/layout { columns, rows }
import ../scene/shapes { tile }
import ./session

// A thumbnail has only the colors, and the cushion while it's lying still.
pub view PlanPicture(sheet: Sheet, is_thumbnail: Bool = false, ...div) {
  live scale = if is_thumbnail { 0.5 } else { 2.0 }
  live marked = if is_thumbnail { [] } else { session.found }
  live cushion = if is_thumbnail and session.cushion == :carried {
    none
  } else {
    session.game.cushion_spot()
  }

  fn paint(canvas: HTMLCanvasElement) {
    pen = canvas.get_context("2d") else return
    pen.scale(@scale, @scale)
    if is_thumbnail {
      draw_thumbnail(pen, session.home, sheet, @cushion)
    } else {
      draw_sheet(pen, session.home, sheet, @marked, @cushion)
    }
  }

  <div class="plan-picture" ...>
    <canvas
      width={sheet_width * @scale}
      height={sheet_height * @scale}
      role="img"
      aria-label="A plan of the house"
      key={(session.home.number, sheet, @marked, @cushion)}
      on.mount={paint(element)}
    ></canvas>
    if not is_thumbnail {
      for room in session.home.plan.rooms key room.kind { <RoomName room={room}/> }
    }
    <Marker/>
  </div>
}

// On a small plan, this covers the name that's painted on the wall with one that can be read. It's
// placed by the wall's inner edge, and stands out from the house.
view RoomName(room: Room) {
  wall = named_wall(room)
  edge = wall.part(0, 1, wall.wide, 0).area()

  <span
    class="room-name facing-{wall.facing.name}"
    style.left="{F64(edge.left + edge.right) / 2.0 / F64(columns) * 100.0}%"
    style.top="{F64(edge.top + edge.bottom) / 2.0 / F64(rows) * 100.0}%"
  >
    {room.kind.title}
  </span>
}

view Marker() {
  <span
    class="marker"
    style.left="{session.body.position.x / tile / F64(columns) * 100.0}%"
    style.top="{session.body.position.y / tile / F64(rows) * 100.0}%"
    style.rotate="{session.body.heading}rad"
  ></span>
}
