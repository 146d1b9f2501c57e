// What the puppy has to go on: the scent that it has picked up, or else a hint.
import ../play/hint { Hint, hint_for, lead_for }
import ../play/scent { Scent, nearest }
import ../rules/treasure { Treasure }
import ./session { hiding_spots }

pub var scent: Scent? = none
pub var is_following = false

// What "Keep looking" gave in place of a scent.
var reminder: Hint? = none

pub live smelled = session.game.smelled()
pub live way = @scent?.way(session.game) else []
pub live hint = @reminder else if @smelled.is_empty() { hint_for(session.game) } else { none }

// Whatever handler has just run, these vars agree with each other and with the game.
tested claim if @is_following { @scent is not none }

tested claim if @reminder is some(hint) {
  @scent is none and lead_for(session.game) is some(:hint(fresh)) and fresh == hint
}

tested claim if @scent is some(scent) {
  scent.age == session.age
    and scent.cushion == session.cushion
    and hiding_spots(scent.playground.house()) == hiding_spots(session.game.house)
    and @smelled.has(scent.treasure)
}

pub fn sniff() {
  lose_lead()
  @scent = nearest(session.game, @smelled)
}

pub fn keep_looking() {
  lose_lead()
  match lead_for(session.game) {
    some(:scent(scent)) => @scent = scent
    some(:hint(hint)) => @reminder = hint
    none => {}
  }

  session.show(:exploring)
}

pub fn toggle_following() { @is_following = not @is_following }
pub fn stop_following() { @is_following = false }

// Any find ends the hint from "Keep looking", but a scent only goes with its own thing.
pub fn notice(found: [Treasure]) {
  if found.is_empty() { return }
  @reminder = none
  if @scent is some(scent) and found.has(scent.treasure) { lose_lead() }
}

pub fn lose_lead() {
  @scent = none
  @is_following = false
  @reminder = none
}
