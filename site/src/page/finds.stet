// Announcing what has been found, with a chime and a card.
import tab
import ../rules/treasure { Treasure }
import ./session
import ./sound

// A card is in sight for this long, and then for as long again unless another is waiting.
const card_time = 2500ms

// The finds whose cards are still to have their time, oldest first. The last card then lingers.
var unannounced: List<Treasure> = []
var lingering: Treasure? = none

live is_exploring = session.screen == :exploring
pub live card = if @is_exploring { @unannounced.first() else @lingering } else { none }

// It all waits until the puppy is exploring, so a toy that's woken on is announced on getting up.
pub fn announce(found: [Treasure]) {
  if found.is_empty() { return }
  @unannounced.extend(found)
  chime()
}

action chime() {
  overlap if running

  await until @is_exploring
  sound.chime()
}

// A card that goes out of sight before it has had its time starts again when it's back.
task show_next_card {
  run while @is_exploring and tab.visible and not @unannounced.is_empty()
  restart on @unannounced.first()

  await sleep(card_time)
  linger(@unannounced.remove(0))
}

action linger(treasure: Treasure) {
  restart if running

  @lingering = treasure
  await sleep(card_time)
  @lingering = none
}

// Another game has taken this one's place. Only the cards for what it has found too are kept.
pub fn drop_stale() {
  chime.stop()
  @unannounced.retain(treasure => session.game.has_found(treasure))
  if @lingering is some(treasure) and not session.game.has_found(treasure) { @lingering = none }
}
