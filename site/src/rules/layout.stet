// The room that a house leaves for a puppy, and the one rule of where it may step.
//
// The house stands on a grid of tiles that are a foot square. Each tile has two spots, a low one
// and a high one, so that there can be a place under the sofa and another on top of it.
import ./age { Age }

pub const tile_inches = 12
pub const columns = 42
pub const rows = 32
pub const spot_count = columns * rows * 2

pub type Spot = Int where 0 <= it < spot_count
pub type Layer = low | high
pub type Inches = Int where 0 <= it <= 1000

// Narrow gaps are measured one by one, since any whole tile is wide enough for any puppy.
claim every age: Age { age.width <= tile_inches }

pub fn column_of(spot: Spot) -> Int { spot / 2 % columns }
pub fn row_of(spot: Spot) -> Int { spot / 2 / columns }

pub fn layer_of(spot: Spot) -> Layer {
  if spot % 2 == 0 { :low } else { :high }
}

pub fn spot_at(column: Int, row: Int, layer: Layer) -> Spot? {
  claim (result is not none) == (0 <= column < columns and 0 <= row < rows)
  claim if result is some(spot) {
    column_of(spot) == column and row_of(spot) == row and layer_of(spot) == layer
  }

  if not (0 <= column < columns and 0 <= row < rows) { return none }
  (row * columns + column) * 2 + Int(layer)
}

pub fn are_side_by_side(a: Spot, b: Spot) -> Bool {
  (column_of(a) - column_of(b)).abs() + (row_of(a) - row_of(b)).abs() == 1
}

// The level and the ceiling are measured from the ground floor. The default is solid.
pub data Space { level: Inches = 0, ceiling: Inches = 0, width: Inches = 0 }

// What stops a step, with the measurement that the puppy can't manage.
pub type Obstacle = too_low(Int) | too_narrow(Int) | too_high(Int) | too_far_down(Int)

pub fn fits(age: Age, space: Space) -> Bool {
  age.height <= space.ceiling - space.level and age.width <= space.width
}

pub fn obstacle(age: Age, from: Space, to: Space) -> Obstacle? {
  claim (result is none)
    == (fits(age, from)
      and fits(age, to)
      and to.level - from.level <= age.jump
      and from.level - to.level <= age.jump
      and to.level + age.height <= from.ceiling
      and from.level + age.height <= to.ceiling)

  rise = to.level - from.level
  headroom = min(from.ceiling, to.ceiling) - max(from.level, to.level)
  width = min(from.width, to.width)
  if rise > age.jump { return :too_high(rise) }

  // The puppy won't jump down further than it can jump back up, so every step can be undone.
  if -rise > age.jump { return :too_far_down(-rise) }
  if headroom < age.height { return :too_low(headroom) }
  if width < age.width { return :too_narrow(width) }
  none
}

pub type Spaces = List<Space> where it.size == spot_count
pub data Layout { spaces: Spaces }

pub fn Layout.solid() -> Layout { Layout { spaces: List.filled(spot_count, Space {}) } }

pub fn Layout.can_step(self, age: Age, from: Spot, to: Spot) -> Bool {
  are_side_by_side(from, to) and obstacle(age, @spaces[from], @spaces[to]) is none
}

pub proof fn steps_can_be_undone(layout: Layout, age: Age, from: Spot, to: Spot) {
  claim layout.can_step(age, from, to) == layout.can_step(age, to, from)
}

// The spots of the four tiles around this one.
pub fn neighbors(spot: Spot) -> List<Spot> {
  claim every other: Spot {
    if are_side_by_side(spot, other) { result.has(other) }
  }

  low = spot - spot % 2
  var found = List<Spot>()
  if column_of(spot) > 0 { found.extend([low - 2, low - 1]) }
  if column_of(spot) < columns - 1 { found.extend([low + 2, low + 3]) }
  if row_of(spot) > 0 { found.extend([low - 2 * columns, low - 2 * columns + 1]) }
  if row_of(spot) < rows - 1 { found.extend([low + 2 * columns, low + 2 * columns + 1]) }
  found
}
