// The passing of time while the puppy explores, a frame at a time.
import ../play/body { Controls, longest_tick }
import ../rules/treasure { Treasure }
import ./finds
import ./nose
import ./refusals
import ./saves
import ./session { is_underfoot }
import ./sound
import ./steering

task pass_time {
  run while session.screen == :exploring

  var last_frame = await Window.next_frame()
  loop {
    now = await Window.next_frame()

    // A hidden tab gets no frames, so a long gap counts as a short one.
    seconds = min(now - last_frame, 250.0) / 1000.0
    last_frame = now
    ticks = (seconds / longest_tick).ceil().to_int_clamped(1, 100)
    for _ in 0..ticks { tick(seconds / F64(ticks)) }
  }
}

fn tick(seconds: F64) {
  (spot, before) = (session.game.spot, copy session.unfound)
  if steering.controls != (Controls {}) { nose.stop_following() }
  sides = session.walk(seconds)
  if session.game.spot != spot { arrive(before.filter(it => session.game.has_found(it))) }

  // This comes last, so that the inches stay up while the puppy slides from tile to tile.
  if not sides.is_empty() { refusals.explain_stop(sides) }
}

// The puppy has reached another tile. It may have found something there, and on a tile whose corner
// it cut on the way.
fn arrive(found: [Treasure]) {
  if session.body.hop is not none { sound.hop() }
  refusals.clear()
  saves.save()
  nose.notice(found)

  // What was passed on the way was found first, so it gets the first card.
  finds.announce(found.filter(it => not is_underfoot(it)) + found.filter(is_underfoot))
}
