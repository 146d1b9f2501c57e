// What the page is and how to play. It's shown on the first visit, and then when it's asked for.
import widgets/dialog
import widgets/shortcuts
import ./commands
import ./hud { CushionHelp }
import ./pictures { Portrait }
import ./saves
import ./session

// The welcome leads to the game either at once, or by way of the choice of another house.
pub fn start_exploring() {
  saves.save_if_new()
  session.show(:exploring)
}

pub view Welcome() {
  <dialog.Dialog class="welcome" aria-label="How to play" on.close={start_exploring()}>
    <Portrait age={session.age}/>
    <div class="stack">
      <h2>"The House at Puppy Height"</h2>
      if saves.has_lost_game {
        <p class="lost" role="alert">"Your saved game couldn't be read, so this is a new puppy."</p>
      }
      <p>
        "At eight weeks old, you can crawl under the dresser but can't manage one stair. "
        "Nose out the socks, crumbs and warm spots, and sleep when you're ready to grow. "
        "Every week opens some places, and closes others for good."
      </p>
      <footer>
        <button on.click={session.show(:moving)}>"Another house"</button>
        <button class="primary" autofocus on.click={start_exploring()}>"Start exploring"</button>
      </footer>
    </div>
    <div class="how stack">
      <p>
        <strong>"Drag the view"</strong>
        " to walk"
        <span class="keys">", or use the "<strong>"arrow keys"</strong>" or WASD"</span>
        ". You jump by walking into things."
      </p>
      <p><strong>"At nine weeks"</strong>" you get a cushion. "<CushionHelp/></p>
      <div class="keys"><shortcuts.Sheet commands={commands.commands}/></div>
    </div>
  </dialog.Dialog>
}
