// The cushion, and how it changes the room that a house leaves for the puppy.
import ./age { Age }
import ./layout { Layout, Space, Spot, are_side_by_side }
import ./walks { can_walk, can_walk_too }

pub const cushion_height = 5
pub const cushion_width = 9

pub type Cushion = not_yet | carried | lying(Spot)

// The space that's left over a cushion.
pub fn raised(space: Space) -> Space {
  Space { ..space, level: min(space.level + cushion_height, space.ceiling) }
}

// The house as things stand, in which the one rule of where to step still decides everything.
pub fn with_cushion(layout: Layout, cushion: Cushion) -> Layout {
  claim if cushion == :not_yet { identical(result, layout) }
  claim every spot: Spot {
    space = layout.spaces[spot]
    result.spaces[spot]
      == if cushion == :lying(spot) {
        raised(space)
      } else if cushion == :carried and space.width < cushion_width {
        Space { ..space, width: 0 }
      } else {
        space
      }
  }

  var changed = layout
  match cushion {
    :not_yet => {}
    :lying(spot) => changed.spaces[spot] = raised(layout.spaces[spot])
    :carried => for edit space in changed.spaces {
      if space.width < cushion_width { space.width = 0 }
    }
  }

  changed
}

// Every claim about the cushion rests on `with_cushion`, so the rule is spelled out apart from it.
pub proof fn changes_just_this(layout: Layout, cushion: Cushion, age: Age, from: Spot, to: Spot) {
  spec here = layout.spaces[from]
  spec there = layout.spaces[to]
  spec start = here.level + if cushion == :lying(from) { 5 } else { 0 }
  spec end = there.level + if cushion == :lying(to) { 5 } else { 0 }
  spec width = if cushion == :carried { max(age.width, 9) } else { age.width }
  claim with_cushion(layout, cushion).can_step(age, from, to)
    == (are_side_by_side(from, to)
      and (end - start).abs() <= age.jump
      and width <= min(here.width, there.width)
      and max(start, end) + age.height <= min(here.ceiling, there.ceiling))
}

// Carrying the cushion gets the puppy nowhere new.
pub proof fn carrying_opens_nothing(layout: Layout, age: Age, from: Spot, to: Spot) {
  claim if can_walk(with_cushion(layout, :carried), age, from, to) {
    can_walk(layout, age, from, to)
  }
}
