// The album's page with the keepsake plan and its key.
import browser
import icons { Icon }
import extra/zoomable { Zoomable }
import ../plan/poster { draw_poster, poster_height, poster_width }
import ../plan/sheet { Sheet, always_color, describe, describe_dots, dots_key, week_color }
import ../rules/age { Age }
import ../rules/layout { Layer, columns, rows }
import ./plan_picture { PlanPicture }
import ./session

pub view PlanPage() {
  var layer = Layer.low
  var week: Age? = none

  // The column and the row that were last pointed at.
  var pointed: (Int, Int)? = none

  live sheet = Sheet { layer: @layer, week: @week }

  fn point_at(event: PointerEvent) {
    @pointed = (
      (event.x / event.width * F64(columns)).floor().to_int_clamped(),
      (event.y / event.height * F64(rows)).floor().to_int_clamped(),
    )
  }

  <div class="plan-page">
    <Zoomable label="The plan" most={4.0}>
      <div class="above-zoom-buttons">
        <PlanPicture
          sheet={@sheet}
          on.pointermove={point_at(event)}
          on.pointerdown={point_at(event)}
        />
      </div>
    </Zoomable>
    <div class="plan-key stack">
      <div class="segmented" role="group" aria-label="Which side of the furniture">
        <button aria-pressed={@layer == :low} on.click={@layer = :low}>"Underneath"</button>
        <button aria-pressed={@layer == :high} on.click={@layer = :high}>"On top"</button>
      </div>
      <p>
        "Each place has a stripe for every week in which you can reach it. Plain places are always open."
      </p>
      <p class="dots-key"><i></i>{dots_key}</p>
      <div class="weeks" role="group" aria-label="Which weeks">
        <button aria-pressed={@week is none} on.click={@week = none}>
          <i style.background-color={always_color}></i>"All weeks"
        </button>
        for age in Age.all {
          <button aria-pressed={@week == age} on.click={@week = age}>
            <i style.background-color={week_color(age)}></i>"{age.weeks} weeks"
          </button>
        }
      </div>
      <div class="pointed" role="status">
        if @pointed is some((column, row))
            and @sheet.spot_on(session.home, column, row) is some(spot)
            and session.home.place_at(spot) is some(place) {
          <strong>{place.name}</strong>
          <span>{place.fit.describe()}</span>
          <span>{describe(session.home.house.ages_open_alone(spot))}</span>
          if describe_dots(session.home.playground.ages_needing_cushion(spot)) is some(weeks) {
            <span>{weeks}</span>
          }
        } else {
          <span>"Point at a place to see its inches."</span>
        }
      </div>
      <button on.click={await save_poster()}>
        <Icon name={icons.download}/>"Save as a picture"
      </button>
      <canvas id="poster" hidden></canvas>
    </div>
  </div>
}

fn save_poster() {
  canvas = document.element("canvas#poster")
  canvas.width = poster_width
  canvas.height = poster_height
  draw_poster(canvas.get_context("2d") else return, session.home, session.game)
  picture = await canvas.blob("image/png") else return
  Files.download(File([picture], "house-{session.home.number}.png"))
}
