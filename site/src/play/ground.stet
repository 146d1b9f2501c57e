// What's around the puppy's feet, in inches rather than tiles.
import ../home/furniture { Piece, leg_inset }
import ../home/geometry { Side }
import ../rules/game { Game }
import ../rules/layout { Layer, Spot, column_of, row_of, spot_at }
import ../scene/shapes { Axes, Point, middle_of, tile }

// How near the eye may come to a tile that's shut to it, and to the middle of a furniture leg.
pub const wall_margin = 4.0
const leg_margin = 3.0

pub fn toward(side: Side) -> Point { Point { x: F64(side.dx), y: F64(side.dy) } }

pub fn spots_beside(spot: Spot, side: Side) -> List<Spot> {
  Layer.all.filter_map(layer => spot_at(column_of(spot) + side.dx, row_of(spot) + side.dy, layer))
}

// Where a step to one side leads, if the rules allow one.
pub fn step_to(game: Game, from: Spot, side: Side) -> Spot? {
  spots_beside(from, side).first_where(to => game.layout.can_step(game.age, from, to))
}

// The same, but only if it needs no jump.
pub fn level_step_to(game: Game, from: Spot, side: Side) -> Spot? {
  to = try step_to(game, from, side)
  spaces = game.layout.spaces
  if spaces[to].level == spaces[from].level { to } else { none }
}

pub fn legs_of(pieces: [Piece]) -> List<Point> {
  inset = F64(leg_inset)
  pieces.filter(piece => piece.under > 0 and piece.kind != :stairs).flat_map(piece => {
    axes = Axes(piece.frame, 0)
    axes.level_corners((inset, axes.wide - inset), (inset, axes.deep - inset), 0.0)
  })
}

// Slides a position out of the legs that it has run into.
pub fn clear_of_legs(position: Point, legs: [Point]) -> Point {
  var clear = position
  for leg in legs { clear = pushed_from(clear, leg, leg_margin) }
  clear
}

// Slides a position away from the tiles around the puppy that it can't simply walk onto.
pub fn clear_of_walls(position: Point, game: Game) -> Point {
  middle = middle_of(game.layout, game.spot)
  var clear = position
  for side in Side.all {
    if level_step_to(game, game.spot, side) is none {
      over = (clear - middle).dot(toward(side)) - (tile / 2.0 - wall_margin)
      clear -= toward(side) * max(over, 0.0)
    }
  }

  for side in Side.all {
    if not is_corner_open(game, side, side.clockwise()) {
      corner = middle + (toward(side) + toward(side.clockwise())) * (tile / 2.0)
      clear = pushed_from(clear, corner, wall_margin)
    }
  }

  clear
}

fn is_corner_open(game: Game, first: Side, second: Side) -> Bool {
  beside = level_step_to(game, game.spot, first) else return false
  level_step_to(game, game.spot, second) is not none
    and level_step_to(game, beside, second) is not none
}

fn pushed_from(position: Point, post: Point, margin: F64) -> Point {
  away = Point { x: position.x - post.x, y: position.y - post.y }
  distance = away.dot(away).sqrt()
  if 0.0 < distance < margin { position + away * (margin / distance - 1.0) } else { position }
}
