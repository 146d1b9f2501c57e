// The end of the last week, and starting again in another house.
import widgets/dialog
import ../home/home { HouseNumber }
import ../rules/keepsake { Keepsake }
import ./pictures { GrowthChart, TreasurePicture }
import ./session

pub view Ending() {
  live missing = Keepsake.all.size - session.found.size
  live outgrown = @missing - session.within_reach.size

  <dialog.Dialog
    class="illustrated"
    aria-label="Look how you've grown"
    on.close={session.show(:exploring)}
  >
    <GrowthChart age={session.age}/>
    <div class="stack">
      <h2>"Look how you've grown"</h2>
      <p class="summary">
        "You found {session.found.size} of {Keepsake.all.size} keepsakes. "
        if @missing == 0 { "There isn't a corner of this house that you don't know." }
        if @outgrown > 0 { "You left {@outgrown} for the next puppy. " }
        if not session.within_reach.is_empty() {
          "You can still reach {session.within_reach.size}."
        }
      </p>
      <ul class="hoard">
        for keepsake in session.found key keepsake {
          <li title={keepsake.title}>
            <TreasurePicture treasure={:keepsake(keepsake)}/>
            <span class="sr-only">{keepsake.title}</span>
          </li>
        }
      </ul>
      <footer>
        <button on.click={session.show(:exploring)}>"Keep exploring"</button>
        <button on.click={session.show(:moving)}>"Another house"</button>
        <button class="primary" autofocus on.click={session.show(:album)}>"See the plan"</button>
      </footer>
    </div>
  </dialog.Dialog>
}

pub view Moving() {
  // It starts blank, so that a stray click or Enter can't throw a game away.
  var number: HouseNumber? = none

  <dialog.Dialog class="warning" aria-label="Another house" on.close={session.show(:exploring)}>
    <h2>"Another house"</h2>
    <form on.submit={if @number is some(chosen) { session.move_to(chosen) }}>
      <p>
        "You'll start again at eight weeks old"
        if not session.found.is_empty() {
          ", and leave behind {session.found.size.with_noun("keepsake", "keepsakes")}"
        }
        ". This is house No. {session.home.number}."
      </p>
      <div class="row number-row">
        <label>
          "House number" <input inputmode="numeric" placeholder="1 to 999" value={edit @number}/>
        </label>
        <button type="button" on.click={@number = session.any_house()}>"Surprise me"</button>
      </div>
      <small class="muted">"A friend who picks the same number gets the same house."</small>
      <footer>
        <button type="button" on.click={session.show(:exploring)}>"Stay here"</button>
        <button class="primary" disabled={@number is none}>"Move in"</button>
      </footer>
    </form>
  </dialog.Dialog>
}
