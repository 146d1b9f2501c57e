// The puppy's smooth movement. It only ever changes tiles by `Game.step`, so it goes nowhere that
// the rules don't allow.
import math { pi }
import ../home/geometry { Side }
import ../rules/game { Game }
import ../rules/layout { Spot, layer_of }
import ../scene/shapes { Point, middle_of, tile, up }
import ./ground { clear_of_legs, clear_of_walls, level_step_to, step_to, toward, wall_margin }

// In this long, the puppy moves a good deal less than its margin from a wall.
pub const longest_tick = 0.025

const turn_rate = 2.3
const hop_seconds = 0.36

// The puppy walks into a side that it meets within 55 degrees of head-on, and slides along any
// other. This is that angle's cosine.
const least_head_on = 0.574

// Each runs from -1 to 1. A positive turn is to the right.
pub data Controls { forward: F64 = 0.0, turn: F64 = 0.0 }

data Hop { from: Point, to: Point, progress: F64 = 0.0 }

// The position is of the paws, and the heading is in radians, clockwise from east. `pace` follows
// the controls a moment late, and `stride` counts the inches walked. `height` catches up with
// the puppy's age, so that the view is seen to rise.
pub data Body {
  position: Point,
  heading: F64,
  height: F64,
  pace: Controls = Controls {},
  stride: F64 = 0.0,
  hop: Hop? = none,
}

// A damaged save may have a heading so large that no turn would change it, so it's brought into
// range.
pub fn Body.new(game: Game, heading: F64) -> Body {
  Body {
    position: middle_of(game.layout, game.spot),
    heading: heading.floor_mod(2.0 * pi),
    height: F64(game.age.height),
  }
}

pub fn Body.ahead(self) -> Point { Point { x: @heading.cos(), y: @heading.sin() } }

pub fn Body.eye(self) -> Point {
  bob = (@stride * 0.5).sin() * 0.25 * @pace.forward.abs()
  @position + up * (@height - 1.5 + bob)
}

pub fn Body.grow(edit self, game: Game, seconds: F64) {
  @height = min(@height + 1.5 * seconds, F64(game.age.height))
}

// Inches a second.
fn speed(game: Game) -> F64 { 20.0 + 2.0 * F64(game.age.height) }

// Moves by one tick, and returns the sides of its tile that stopped the puppy. A corner has two.
pub fn Body.steer(
  edit self,
  edit game: Game,
  legs: [Point],
  controls: Controls,
  seconds: F64,
) -> List<Side> {
  @pace.forward += (controls.forward - @pace.forward) * seconds * 12.0
  @pace.turn += (controls.turn - @pace.turn) * seconds * 14.0
  @heading += @pace.turn * turn_rate * seconds
  if @hop is not none {
    @fly(seconds)
    return []
  }

  if @pace.forward.abs() < 0.02 { return [] }
  direction = @ahead() * @pace.forward.sign()
  @walk(edit game, legs, direction, speed(game) * @pace.forward.abs() * seconds)
}

// How far to the right the puppy would have to turn to face along a way, from -pi to pi.
pub fn Body.bearing_of(self, game: Game, way: [Spot]) -> F64 {
  spot = way.get(2) else way.last() else return 0.0
  sight = middle_of(game.layout, spot) - @position
  (sight.y.atan2(sight.x) - @heading + pi).floor_mod(2.0 * pi) - pi
}

// Moves by one tick along a way that the rules have found. The feet keep to the middles of the
// tiles, while the nose swings toward a spot a little further on.
pub fn Body.follow(edit self, edit game: Game, way: [Spot], seconds: F64) {
  next = way.first() else return
  swing = @bearing_of(game, way)
  @pace = Controls { forward: max(0.15, swing.cos()), turn: (swing * 1.6).clamp(-1.3, 1.3) }
  @heading += @pace.turn * turn_rate * seconds
  if @hop is not none {
    @fly(seconds)
    return
  }

  middle = middle_of(game.layout, game.spot)
  onward = Point { ..middle_of(game.layout, next) - middle, z: 0.0 } / tile
  offset = @position - middle
  course = onward * 1.5 - (offset - onward * offset.dot(onward))
  _ = @walk(
    edit game,
    [],
    course / course.dot(course).sqrt(),
    speed(game) * @pace.forward * seconds,
  )
}

fn Body.walk(
  edit self,
  edit game: Game,
  legs: [Point],
  direction: Point,
  inches: F64,
) -> List<Side> {
  wanted = @position + direction * inches
  @position = clear_of_walls(
    if layer_of(game.spot) == :low { clear_of_legs(wanted, legs) } else { wanted },
    game,
  )
  @stride += inches

  for side in Side.all {
    if @to_edge(game, side) < 0.0 and level_step_to(game, game.spot, side) is some(to) {
      take_step(edit game, to)
    }
  }

  // In a corner, the side that's nearer to head-on comes first.
  pressed = Side.all
    .filter(side => direction.dot(toward(side)) > least_head_on)
    .filter(side => @to_edge(game, side) < wall_margin + 0.01)
    .sorted_by(side => -direction.dot(toward(side)))
  var stopped_by = List<Side>()
  for side in pressed {
    match step_to(game, game.spot, side) {
      none => stopped_by.push(side)
      some(to) if level_step_to(game, game.spot, side) is none => {
        @take_off(edit game, to)
        return []
      }
      some(_) => {}
    }
  }

  stopped_by
}

fn Body.to_edge(self, game: Game, side: Side) -> F64 {
  tile / 2.0 - (@position - middle_of(game.layout, game.spot)).dot(toward(side))
}

fn take_step(edit game: Game, to: Spot) {
  if not game.step(to) { panic("`step_to` only offers a step that the rules allow") }
}

fn Body.take_off(edit self, edit game: Game, to: Spot) {
  take_step(edit game, to)
  @hop_to_spot(game)
}

// That's a hop on the spot if the cushion has just been picked up or put down.
pub fn Body.hop_to_spot(edit self, game: Game) {
  middle = middle_of(game.layout, game.spot)
  room = tile / 2.0 - wall_margin
  landing = Point {
    x: @position.x.clamp(middle.x - room, middle.x + room),
    y: @position.y.clamp(middle.y - room, middle.y + room),
    z: middle.z,
  }

  @hop = Hop { from: @position, to: landing }
}

// The puppy rises before it goes forward, or goes forward before it drops, to clear the edge.
fn Body.fly(edit self, seconds: F64) {
  hop = @hop else return
  progress = hop.progress + seconds / hop_seconds
  if progress >= 1.0 {
    @position = hop.to
    @hop = none
    return
  }

  (early, late) = (1.0 - (1.0 - progress).powi(3), progress * progress)
  (across, rise) = if hop.to.z > hop.from.z { (late, early) } else { (early, late) }
  height = hop.from.z + (hop.to.z - hop.from.z) * rise + 2.0 * (pi * progress).sin()
  @position = Point { ..hop.from + (hop.to - hop.from) * across, z: height }
  @hop = Hop { ..hop, progress }
}
