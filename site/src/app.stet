// The House at Puppy Height.
import widgets/tooltips
import ./page/album { Album }
import ./page/bedtime { Bedtime, Morning, Night }
import ./page/commands { Buttons }
import ./page/ending { Ending, Moving }
import ./page/frames  // Nothing calls it, but its task makes time pass.
import ./page/hud { Hud }
import ./page/nights
import ./page/saves
import ./page/session
import ./page/stage { Stage }
import ./page/steering
import ./page/welcome { Welcome }
import ./play/saved { Outing }
import ./rules/game { Game }

// The puppy only grows while the bedtime screen is up, and the rules get the very list that's on
// it.
claim before session.grow(warned_of) { session.screen is :bedtime(shown) and shown == warned_of }
claim never uses Game.sleep except [session.grow]

// Only that screen's own buttons answer it, so no handler can put it up and sleep straight past it.
claim never uses nights.go_to_sleep except [Bedtime, nights.cut_short]

// The one other way to an older puppy is to read a save.
claim never uses Game.resume except [Outing.game_in]

// A game is only thrown away from the screen that says what will be left behind, or for the one
// that another tab has saved.
claim never uses session.move_to except [Moving]
claim never uses session.take_up except [saves.follow_other_tab]

fn press_key(event: KeyEvent) {
  if session.screen != :exploring { return }
  steering.press_key(event)
  if commands.command_for(event) is some(command) { commands.run(command) }
}

view Page() {
  <main class="light" on.keydown={press_key(event)} on.keyup={steering.release_key(event)}>
    <h1 class="sr-only">"The House at Puppy Height"</h1>
    <Stage/>
    <div inert={session.screen == :night} class.waiting={session.screen == :welcome}>
      <Hud/><Buttons/><tooltips.Tooltips/>
    </div>
    match session.screen {
      :exploring => {}
      :bedtime(last_chances) => <Bedtime last_chances={last_chances}/>
      :welcome => <Welcome/>
      :ending => <Ending/>
      :moving => <Moving/>
      :album => <Album/>
      :night => <Night/>
      :morning(before, was_carried) => <Morning before={before} was_carried={was_carried}/>
    }
  </main>
}
