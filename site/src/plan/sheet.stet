// What the keepsake plan shows on each tile, and in which colors.
import ../home/home { Home }
import ../rules/age { Age }
import ../rules/layout { Layer, Spot, spot_at }

// Warm colors are for when the puppy is small, and cool ones for when it's big.
pub table week_color(age: Age) -> Literal {
  :eight    => "#e2574c"
  :nine     => "#f0923b"
  :ten      => "#f2cf4a"
  :eleven   => "#7fbf5f"
  :twelve   => "#3fb0a8"
  :thirteen => "#4d84d0"
  :fourteen => "#9468c4"
}

pub const always_color = "#fffaf0"
pub const shut_color = "#c9bcae"

pub const dots_key = "A dot is a week in which only the cushion gets you there."

// A sofa has a place under it and another on top, and `layer` says which to show. With none, it's
// whichever is open in the `week`, or else can be with the cushion. With no week, the sheet is
// about them all.
pub data Sheet { layer: Layer? = none, week: Age? = none }

pub fn Sheet.spot_on(self, home: Home, column: Int, row: Int) -> Spot? {
  layers: [Layer] = if @layer == :high { [:high, :low] } else { [:low, :high] }
  spots = layers
    .filter_map(layer => spot_at(column, row, layer))
    .filter(spot => home.place_of[spot] is not none)
  if @layer is none and @week is some(week) {
    return spots.first_where(spot => home.house.is_open(week, spot))
      else spots.first_where(spot => home.playground.needs_cushion(week, spot))
      else spots.first()
  }

  spots.first()
}

// The stripes for a spot. One that's always open is left plain, so that the others stand out.
pub fn Sheet.colors(self, home: Home, spot: Spot) -> List<Text> {
  spec house = home.house
  spec is_plain = @week is none and every age: Age { house.is_open(age, spot) }
  claim result.has(always_color) == is_plain
  claim every age: Age {
    result.has(week_color(age))
      == (house.is_open(age, spot) and (@week is none or @week == age) and not is_plain)
  }

  claim result.has(shut_color) == every age: Age {
    not house.is_open(age, spot) or (@week is not none and @week != age)
  }

  claim every color in result {
    color == always_color or color == shut_color or any age: Age { color == week_color(age) }
  }

  ages = home.house.ages_open_alone(spot).filter(age => @week is none or @week == age)
  prove (ages.size == Age.all.size) == is_plain
  if ages.is_empty() { return [shut_color] }
  if ages.size == Age.all.size { return [always_color] }
  ages.map(age => week_color(age))
}

// The dots for a spot, which are for the weeks in which only the cushion opens it.
pub fn Sheet.dots(self, home: Home, spot: Spot) -> List<Text> {
  claim every age: Age {
    result.has(week_color(age))
      == (home.playground.needs_cushion(age, spot) and (@week is none or @week == age))
  }

  claim every color in result {
    any age: Age { color == week_color(age) }
  }

  home.playground.ages_needing_cushion(spot)
    .filter(age => @week is none or @week == age)
    .map(age => week_color(age))
}

// The ages have no gaps between them.
pub fn describe(ages: [Age]) -> Text {
  match ages {
    [] => "Never"
    [only] => "Only at {only.weeks} weeks"
    _ if ages.size == Age.all.size => "Every week"
    else => "{ages[0].weeks} to {ages[ages.size - 1].weeks} weeks"
  }
}

// These have no gaps between them either.
pub fn describe_dots(ages: [Age]) -> Text? {
  match ages {
    [] => none
    [only] => "With the cushion: {only.weeks} weeks"
    else => "With the cushion: {describe(ages)}"
  }
}
