// The end of the last week, and starting again in another house.
import widgets/dialog
import ../home/home { HouseNumber }
import ../rules/keepsake { Keepsake }
import ../rules/toy { Toy }
import ../rules/treasure { Treasure }
import ./pictures { GrowthChart, TreasurePicture }
import ./session
import ./welcome { start_exploring }

pub view Ending() {
  live missing = Keepsake.all.size - session.found_keepsakes.size
  live outgrown = @missing - session.in_reach_alone.size

  <dialog.Dialog
    class="illustrated"
    aria-label="Look how you've grown"
    on.close={session.show(:exploring)}
  >
    <GrowthChart age={session.age}/>
    <div class="stack">
      <h2>"Look how you've grown"</h2>
      <p class="summary">
        "You found {session.found_keepsakes.size} of {Keepsake.all.size} keepsakes. "
        if @missing == 0 { "There isn't a corner of this house that you don't know." }
        if @outgrown > 0 { "You left {@outgrown} for the next puppy. " }
        if not session.in_reach_alone.is_empty() {
          "You can still reach {session.in_reach_alone.size}."
        }
      </p>
      <Hoard found={session.found_keepsakes}/>
      <p class="toys-found">"You found {session.found_toys.size} of {Toy.all.size} toys."</p>
      <Hoard found={session.found_toys}/>
      <footer>
        <button on.click={session.show(:exploring)}>"Keep exploring"</button>
        <button on.click={session.show(:moving)}>"Another house"</button>
        <button class="primary" autofocus on.click={session.show(:album)}>"See the plan"</button>
      </footer>
    </div>
  </dialog.Dialog>
}

view Hoard(found: List<Treasure>) {
  <ul class="hoard">
    for treasure in found key treasure {
      <li title={treasure.title()}>
        <TreasurePicture treasure={treasure}/><span class="sr-only">{treasure.title()}</span>
      </li>
    }
  </ul>
}

pub view Moving() {
  // It starts blank, so that a stray click or Enter can't throw a game away.
  var number: HouseNumber? = none

  live left_behind = [(session.found_keepsakes.size, "keepsake"), (session.found_toys.size, "toy")]
    .filter(((count, _)) => count > 0)
    .map(((count, noun)) => count.with_noun(noun, "{noun}s"))

  <dialog.Dialog class="warning" aria-label="Another house" on.close={start_exploring()}>
    <h2>"Another house"</h2>
    <form on.submit={if @number is some(chosen) { session.move_to(chosen) }}>
      <p>
        "You'll start again at eight weeks old"
        if not @left_behind.is_empty() { ", and leave behind {@left_behind.join(" and ")}" }
        ". This is house No. {session.home.number}."
      </p>
      <div class="row number-row">
        <label>
          "House number" <input inputmode="numeric" placeholder="1 to 999" value={edit @number}/>
        </label>
        <button type="button" on.click={@number = session.any_house()}>"Surprise me"</button>
      </div>
      <small class="muted">"A friend who picks the same number gets the same house."</small>
      <footer>
        <button type="button" on.click={start_exploring()}>"Stay here"</button>
        <button class="primary" disabled={@number is none}>"Move in"</button>
      </footer>
    </form>
  </dialog.Dialog>
}
