// Small canvases that are painted once, to go beside words.
import browser
import ../art/brush { placed }
import ../art/figures { draw_keepsake }
import ../rules/keepsake { Keepsake }

pub view KeepsakePicture(keepsake: Keepsake) {
  <canvas
    class="figure"
    width="160"
    height="160"
    aria-hidden="true"
    key={keepsake}
    on.mount={paint_keepsake(element, keepsake)}
  ></canvas>
}

fn paint_keepsake(canvas: HTMLCanvasElement, keepsake: Keepsake) {
  pen = canvas.get_context("2d") else return
  placed(pen, 80.0, 80.0, 76.0, () => draw_keepsake(pen, keepsake))
}
