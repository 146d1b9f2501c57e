// The room that a house leaves for a puppy, and the one rule of where it may step.
//
// The house stands on a grid of tiles that are a foot square. Each tile has two spots, a low one
// and a high one, so that there can be a place under the sofa and another on top of it.
import ./age { Age }

pub const tile_inches = 12
pub const columns = 42
pub const rows = 32
pub const spot_count = columns * rows * 2

pub type Spot = Int where 0 <= it < spot_count
pub type Layer = low | high
pub type Inches = Int where 0 <= it <= 1000

// Narrow gaps are measured one by one, since any whole tile is wide enough for any puppy.
claim every age: Age { age.width <= tile_inches }

pub fn column_of(spot: Spot) -> Int { spot / 2 % columns }
pub fn row_of(spot: Spot) -> Int { spot / 2 / columns }

pub fn layer_of(spot: Spot) -> Layer {
  if spot % 2 == 0 { :low } else { :high }
}

pub fn spot_at(column: Int, row: Int, layer: Layer) -> Spot? {
  claim (result is not none) == (0 <= column < columns and 0 <= row < rows)
  claim if result is some(spot) {
    column_of(spot) == column and row_of(spot) == row and layer_of(spot) == layer
  }

  if not (0 <= column < columns and 0 <= row < rows) { return none }
  (row * columns + column) * 2 + Int(layer)
}

pub fn are_side_by_side(a: Spot, b: Spot) -> Bool {
  (column_of(a) - column_of(b)).abs() + (row_of(a) - row_of(b)).abs() == 1
}

// The level and the ceiling are measured from the ground floor. The default is solid.
pub data Space { level: Inches = 0, ceiling: Inches = 0, width: Inches = 0 }

// What stops a step, with the measurement that the puppy can't manage.
pub type Obstacle = too_low(Int) | too_narrow(Int) | too_high(Int) | too_far_down(Int)

pub fn fits(age: Age, space: Space) -> Bool {
  age.height <= space.ceiling - space.level and age.width <= space.width
}

pub fn obstacle(age: Age, from: Space, to: Space) -> Obstacle? {
  claim (result is none)
    == (fits(age, from)
      and fits(age, to)
      and to.level - from.level <= age.jump
      and from.level - to.level <= age.jump
      and to.level + age.height <= from.ceiling
      and from.level + age.height <= to.ceiling)

  // The player is given a real measurement, and one that the puppy really can't manage.
  claim match result {
    none => true
    some(:too_high(inches)) => from.level + inches == to.level and inches > age.jump
    some(:too_far_down(inches)) => from.level - inches == to.level and inches > age.jump
    some(:too_low(inches)) => inches < age.height and is_headroom(inches, from, to)
    some(:too_narrow(inches)) => inches < age.width and inches == min(from.width, to.width)
  }

  // What's out of the puppy's jump is called that, whatever room there is beyond.
  claim (result is some(:too_high(_) | :too_far_down(_)))
    == ((to.level - from.level).abs() > age.jump)

  rise = to.level - from.level
  headroom = min(from.ceiling, to.ceiling) - max(from.level, to.level)
  width = min(from.width, to.width)
  if rise > age.jump { return :too_high(rise) }

  // The puppy won't jump down further than it can jump back up, so every step can be undone.
  if -rise > age.jump { return :too_far_down(-rise) }
  if headroom < age.height { return :too_low(headroom) }
  if width < age.width { return :too_narrow(width) }
  none
}

// Whether this is the least room that either ceiling leaves over either level.
spec fn is_headroom(inches: Int, a: Space, b: Space) -> Bool {
  gaps = [a.ceiling - a.level, a.ceiling - b.level, b.ceiling - a.level, b.ceiling - b.level]
  gaps.has(inches) and every gap in gaps { inches <= gap }
}

pub type Spaces = List<Space> where it.size == spot_count
pub data Layout { spaces: Spaces }

pub fn Layout.solid() -> Layout { Layout { spaces: List.filled(spot_count, Space {}) } }

pub fn Layout.can_step(self, age: Age, from: Spot, to: Spot) -> Bool {
  // Every claim about reach rests on this function, so the rule is spelled out apart from it.
  spec across = column_of(to) - column_of(from)
  spec down = row_of(to) - row_of(from)
  spec here = @spaces[from]
  spec there = @spaces[to]
  claim result
    == ((across, down) is (0, -1 | 1) | (-1 | 1, 0)
      and (there.level - here.level).abs() <= age.jump
      and age.width <= min(here.width, there.width)
      and max(here.level, there.level) + age.height <= min(here.ceiling, there.ceiling))

  are_side_by_side(from, to) and obstacle(age, @spaces[from], @spaces[to]) is none
}

pub proof fn steps_can_be_undone(layout: Layout, age: Age, from: Spot, to: Spot) {
  claim layout.can_step(age, from, to) == layout.can_step(age, to, from)
}

// The spots of the four tiles around this one.
pub fn neighbors(spot: Spot) -> List<Spot> {
  claim every other: Spot {
    if are_side_by_side(spot, other) { result.has(other) }
  }

  low = spot - spot % 2
  var found = List<Spot>()
  if column_of(spot) > 0 { found.extend([low - 2, low - 1]) }
  if column_of(spot) < columns - 1 { found.extend([low + 2, low + 3]) }
  if row_of(spot) > 0 { found.extend([low - 2 * columns, low - 2 * columns + 1]) }
  if row_of(spot) < rows - 1 { found.extend([low + 2 * columns, low + 2 * columns + 1]) }
  found
}
