// Why the puppy couldn't do what it has just tried. It's only true of the tile that it's on.
import ../home/geometry { Side }
import ../play/barriers { Barrier, first_barriers, why_cushion_stays }
import ./session

// Why the puppy was last stopped.
pub var stopped_by: List<Barrier> = []

// Why the cushion couldn't be moved a moment ago.
pub var of_cushion: Text? = none

pub fn explain_stop(sides: [Side]) {
  @stopped_by = first_barriers(session.home, session.game, sides)
}

pub action explain_cushion() {
  restart if running

  @of_cushion = why_cushion_stays(session.game)
  await sleep(4s)
  @of_cushion = none
}

pub fn clear() {
  @stopped_by = []
  @of_cushion = none
}
