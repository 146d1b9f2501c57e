// The canvas that fills the window, and shows what the puppy sees.
import browser
import ../art/brush { Pen }
import ../art/muzzle { draw_muzzle }
import ../art/trail { draw_trail }
import ../scene/camera { Camera }
import ../scene/render { Shot, draw_scene }
import ../scene/shapes { middle_of }
import ./session
import ./steering { stick_reach }

// A large, sharp screen is drawn a little softer, to keep the frames coming.
const most_pixels = 3_000_000.0

pub view Stage() {
  <canvas
    id="view"
    role="img"
    aria-label="The puppy's view"
    on.mount={await paint_each_frame(element)}
    on.pointerdown={steering.grab(event)}
    on.pointermove={steering.drag(event)}
    on.pointerup={steering.release(event)}
    on.pointercancel={steering.release(event)}
  ></canvas>
  <div class="vignette" class.under={session.place.fit is :headroom(_)}></div>
  if steering.stick is some(stick) {
    <div class="stick" style.left="{stick.x}px" style.top="{stick.y}px">
      <div style.translate="{stick.right * stick_reach}px {stick.down * stick_reach}px"></div>
    </div>
  }
}

fn paint_each_frame(canvas: HTMLCanvasElement) {
  pen = canvas.get_context("2d") else return
  loop {
    seconds = (await Window.next_frame()) / 1000.0
    (width, height) = fit_to_window(canvas, pen)
    paint(pen, width, height, seconds)
  }
}

fn fit_to_window(canvas: HTMLCanvasElement, pen: Pen) -> (F64, F64) {
  size = Window.size()
  (width, height) = (F64(max(size.0, 1)), F64(max(size.1, 1)))
  ratio = min(window.device_pixel_ratio, (most_pixels / (width * height)).sqrt())
  (across, down) =
    ((width * ratio).to_int_clamped(1, 9999), (height * ratio).to_int_clamped(1, 9999))
  if canvas.width != across or canvas.height != down {
    canvas.width = across
    canvas.height = down
  }

  pen.set_transform(F64(across) / width, 0, 0, F64(down) / height, 0, 0)
  (width, height)
}

fn paint(pen: Pen, width: F64, height: F64, seconds: F64) {
  eye = session.body.eye()

  // A small puppy looks up at everything, and a tall one looks down at the floor.
  horizon = 0.62 - 0.012 * session.body.height
  camera = Camera(eye, session.body.heading, horizon, width, height)
  draw_scene(pen, session.scene, Shot { camera, found: session.found, seconds })
  if session.scent is some(scent) {
    points =
      ([session.game.spot] + session.way).map(spot => middle_of(session.home.house.layout, spot))
    draw_trail(pen, camera, points, scent.keepsake.color, seconds)
  }

  draw_muzzle(pen, width, height, session.body, session.age, seconds, session.scent is not none)
}
