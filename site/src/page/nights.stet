// The steps from bedtime to morning. bedtime.stet draws their screens.
import ../rules/toy { toy_at }
import ./finds
import ./session
import ./sound

pub fn get_sleepy() {
  if session.age == :fourteen { return session.show(:ending) }
  session.show(:bedtime(session.game.last_chances()))
}

pub action go_to_sleep() {
  skip if running

  :bedtime(last_chances) = session.screen else return
  before = session.age
  night = session.grow(last_chances)
  if night is :needs_warning | :fully_grown { return get_sleepy() }

  // The new week's toy may have been left just where the puppy is lying.
  if toy_at(session.age) is some(toy) and session.is_underfoot(:toy(toy)) {
    finds.announce([:toy(toy)])
  }

  session.show(:night)
  sound.lullaby()
  await sleep(2s)
  session.show(:morning(before, night == :woke_in_basket))
}

// Stopping the action counts as a use of it, so app.stet's claim lets off just this.
pub fn cut_short() { go_to_sleep.stop() }
