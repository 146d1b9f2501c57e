import browser
import ./home/home { build }
import ./rules/layout { column_of, row_of }
import ./scene/camera { Camera }
import ./scene/render { draw_scene }
import ./scene/scene { Scene }
import ./scene/shapes { Point, tile }

fn draw(canvas: HTMLCanvasElement) {
  pen = canvas.get_context("2d") else return
  home = build(27)
  basket = home.house.basket
  eye = Point {
    x: (F64(column_of(basket)) + 0.5) * tile,
    y: (F64(row_of(basket)) + 0.5) * tile,
    z: 8.0,
  }

  draw_scene(pen, Scene(home), Camera(eye, -1.57, 0.55, 1280.0, 720.0))
}

view Page() {
  <canvas
    width="1280"
    height="720"
    role="img"
    aria-label="The puppy's view"
    on.mount={draw(element)}
  ></canvas>
}
