// The canvas that fills the window, and shows what the puppy sees.
import browser
import ../art/brush { Pen }
import ../art/muzzle { draw_muzzle }
import ../art/trail { draw_trail }
import ../scene/camera { Camera }
import ../scene/render { Shot, draw_scene }
import ../scene/shapes { middle_of }
import ./nose
import ./session
import ./steering { stick_reach }

// A large, sharp screen is drawn a little softer, to keep the frames coming.
const most_pixels = 3_000_000.0

pub view Stage() {
  // A pinch on a dialog or a panel enlarges the whole page, and that outlasts even a reload.
  var is_zoomed = false

  task watch_zoom {
    // It only matters to fingers, and a page test that looks at the zoom has to run in Chromium.
    if window.navigator.max_touch_points == 0 { return }
    viewport = window.visual_viewport else return
    loop {
      @is_zoomed = viewport.scale > 1.0
      _ = await viewport.next_resize()
    }
  }

  <canvas
    id="view"
    class.zoomed={@is_zoomed}
    role="img"
    aria-label="The puppy's view"
    on.mount={await paint_each_frame(element)}
    on.pointerdown={steering.grab(event)}
    on.pointermove={steering.drag(event)}
    on.pointerup={steering.release(event)}
    on.pointercancel={steering.release(event)}
  ></canvas>
  <div class="vignette" class.under={session.place.fit is :headroom(_)}></div>
  if steering.stick is some(stick) {
    <div class="stick" style.left="{stick.x}px" style.top="{stick.y}px">
      <div style.translate="{stick.right * stick_reach}px {stick.down * stick_reach}px"></div>
    </div>
  }
}

fn paint_each_frame(canvas: HTMLCanvasElement) {
  pen = canvas.get_context("2d") else return
  var horizon = wanted_horizon()
  var last_frame = 0.0
  loop {
    seconds = (await Window.next_frame()) / 1000.0
    horizon += (wanted_horizon() - horizon) * min((seconds - last_frame) * 6.0, 1.0)
    last_frame = seconds
    (width, height) = fit_to_window(canvas, pen)
    paint(pen, Camera(session.body.eye(), session.body.heading, horizon, width, height), seconds)

    // There's little to see behind a dialog, so a few frames will do.
    if session.screen is not :exploring | :welcome { await sleep(250ms) }
  }
}

fn fit_to_window(canvas: HTMLCanvasElement, pen: Pen) -> (F64, F64) {
  size = Window.size()
  (width, height) = (F64(max(size.0, 1)), F64(max(size.1, 1)))
  ratio = min(window.device_pixel_ratio, (most_pixels / (width * height)).sqrt())
  (across, down) =
    ((width * ratio).to_int_clamped(1, 9999), (height * ratio).to_int_clamped(1, 9999))
  if canvas.width != across or canvas.height != down {
    canvas.width = across
    canvas.height = down
  }

  pen.set_transform(F64(across) / width, 0, 0, F64(down) / height, 0, 0)
  (width, height)
}

fn paint(pen: Pen, camera: Camera, seconds: F64) {
  shot = Shot { camera, unfound: session.unfound, outgrown: session.outgrown, seconds }
  draw_scene(pen, session.scene, shot)
  if nose.scent is some(scent) {
    points = ([session.game.spot] + nose.way).map(spot => middle_of(session.game.layout, spot))
    draw_trail(pen, camera, points, scent.treasure.color(), seconds)
  }

  draw_muzzle(pen, camera, session.body, session.game, seconds, nose.scent is not none)
}

// A small puppy looks up at everything. A tall one looks down, and more so from the furniture. On
// the stairs it looks down only while it's facing down them, which is south.
fn wanted_horizon() -> F64 {
  room = session.home.plan.room(session.place.room)
  perch = (session.body.position.z - F64(room.level)).clamp(0.0, 18.0)
  stoop = if room.kind == :hall { 2.0 * max(session.body.ahead().y, 0.0) } else { 1.0 }
  0.62 - 0.012 * session.body.height - 0.007 * perch * stoop
}
