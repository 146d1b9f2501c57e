// Small canvases that are painted once, to go beside words.
import browser
import ../art/brush { placed }
import ../art/figures { draw_treasure }
import ../art/portrait { chart_height, chart_width, draw_asleep, draw_growth_chart, draw_portrait }
import ../rules/age { Age }
import ../rules/treasure { Treasure }

pub view TreasurePicture(treasure: Treasure) {
  <canvas
    class="figure"
    width="160"
    height="160"
    aria-hidden="true"
    key={treasure}
    on.mount={paint_treasure(element, treasure)}
  ></canvas>
}

fn paint_treasure(canvas: HTMLCanvasElement, treasure: Treasure) {
  pen = canvas.get_context("2d") else return
  placed(pen, 80.0, 80.0, 76.0, () => draw_treasure(pen, treasure))
}

pub view GrowthChart(age: Age) {
  <canvas
    class="growth"
    width={chart_width}
    height={chart_height}
    role="img"
    aria-label="The puppy by a door frame, {age.height} inches tall"
    key={age}
    on.mount={paint_chart(element, age)}
  ></canvas>
}

fn paint_chart(canvas: HTMLCanvasElement, age: Age) {
  draw_growth_chart(canvas.get_context("2d") else return, age)
}

pub view Portrait(age: Age) {
  <canvas
    class="growth"
    width={chart_width}
    height={chart_height}
    aria-hidden="true"
    key={age}
    on.mount={paint_portrait(element, age)}
  ></canvas>
}

fn paint_portrait(canvas: HTMLCanvasElement, age: Age) {
  draw_portrait(canvas.get_context("2d") else return, age)
}

pub view SleepingPuppy() {
  <canvas
    class="asleep"
    width="480"
    height="320"
    aria-hidden="true"
    on.mount={paint_asleep(element)}
  ></canvas>
}

fn paint_asleep(canvas: HTMLCanvasElement) {
  pen = canvas.get_context("2d") else return
  placed(pen, 240.0, 140.0, 230.0, () => draw_asleep(pen))
}
