// The album's page that says in words all that the plan says in stripes.
import fields { Fields }
import extra/data_table
import ../home/home { Home }
import ../plan/sheet { describe, week_color }
import ../rules/age { Age }
import ./session

data Line { place: Text, room: Text, inches: Text, weeks: Text }
Line is Fields

fn lines_for(home: Home) -> List<Line> {
  home.places.sorted_by(place => Int(place.room)).map(place => Line {
    place: place.name,
    room: place.room.title,
    inches: place.fit.describe(),
    weeks: describe(home.ages_in(place)),
  })
}

fn ages_for(line: Line) -> List<Age> {
  session.home.ages_in(
    session.home.places.first_where(place => place.name == line.place)
      else panic("each line is a place")
  )
}

pub view PlaceTable() {
  live columns = [
    data_table.column("place", "Place", cell_class: "wrap"),
    data_table.column("room", "Room"),
    data_table.column("inches", "Measures", sortable: false),
    data_table.column("weeks", "In reach", sortable: false, width: 270, cell_class: "wrap"),
  ]
  live table =
    data_table.table(lines_for(session.home), line => line.place, @columns, is_paged: false)

  <data_table.Table table={@table} label="Every place" class="places">
    view cell(line, field) {
      if field == "weeks" { <WeekStrip ages={ages_for(line)}/> }
      "{@table.cell_text(line, field)}"
    }
  </data_table.Table>
}

view WeekStrip(ages: List<Age>) {
  <span class="week-strip" aria-hidden="true">
    for age in Age.all {
      <i style.background-color={if ages.has(age) { week_color(age) } else { "transparent" }}></i>
    }
  </span>
}
