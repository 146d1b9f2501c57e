import ../home/home { HouseNumber, build }
import ../rules/layout { columns, rows }
import ../rules/samples { at }

test "the small plan has a week's color just where some spot of the tile is open that week" (
  number: HouseNumber,
  week: Age,
) {
  home = build(number)
  sheet = Sheet { week }
  for row in 0..rows {
    for column in 0..columns {
      is_open = Layer.all.any(layer => home.house.is_open(week, at(column, row, layer: layer)))
      colors = sheet.spot_on(home, column, row).map(spot => sheet.colors(home, spot)) else []
      expect colors.has(week_color(week)) == is_open
    }
  }
}
