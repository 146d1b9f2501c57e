// The game that's being played, and the passing of its time.
import math { pi }
import ../home/home { Home, build }
import ../play/barriers { Barrier, barriers }
import ../play/body { Body, longest_tick }
import ../play/ground { legs_of }
import ../rules/game { Game }
import ../scene/scene { Scene }
import ./steering

pub var home = Frozen.of(build(27))
pub var game = Game(@home.house)
pub var body = in_basket(@home, @game)

// Why the puppy was last stopped, until it gets somewhere else.
pub var stopped_by: List<Barrier> = []

pub live scene = Frozen.of(Scene(@home))
pub live age = @game.age
pub live place = @home.place_at(@game.spot) else panic("the puppy is never inside anything solid")
live legs = legs_of(@home.pieces)

// It faces up the hall, turned a little from the stairs toward the dresser.
fn in_basket(home: Home, game: Game) -> Body {
  Body(game, -pi / 2.0 - 0.08 * F64(home.plan.stair_side.dx))
}

task pass_time {
  var last_frame = await Window.next_frame()
  loop {
    now = await Window.next_frame()

    // A hidden tab gets no frames, so a long gap counts as a short one.
    seconds = min(now - last_frame, 250.0) / 1000.0
    last_frame = now
    ticks = (seconds / longest_tick).ceil().to_int_clamped(1, 100)
    for _ in 0..ticks { tick(seconds / F64(ticks)) }
  }
}

fn tick(seconds: F64) {
  before = @game.spot
  side = @body.steer(edit @game, @legs, steering.controls, seconds)
  if @game.spot != before { @stopped_by = [] }
  if side is some(ahead) { @stopped_by = barriers(@home, @game, ahead) }
}
