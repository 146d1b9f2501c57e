// Turns rooms and furniture into the spaces that the rules work on, and gives each one a name.
import ../rules/climbs { Marks }
import ../rules/layout { Layer, Layout, Space, Spot, spot_at, spot_count, tile_inches }
import ./furniture { Piece }
import ./geometry { Area }
import ./rooms { Doorway, FloorPlan, Room, RoomKind }

// The measurement that decides who gets in.
pub type Fit = roomy | headroom(Int) | height(Int) | width(Int)

pub fn Fit.describe(self) -> Text {
  match self {
    :roomy => "Open floor"
    :headroom(inches) => "{inches} in high"
    :height(inches) => "{inches} in up"
    :width(inches) => "{inches} in wide"
  }
}

pub data Place { name: Text, room: RoomKind, fit: Fit }

// `place_of` has an index into `places` for each spot that isn't solid.
pub data Site { layout: Layout, places: List<Place>, place_of: List<Int?> }

pub fn lay_out(plan: FloorPlan, pieces: [Piece]) -> Site {
  var site = Site { layout: Layout.solid(), places: [], place_of: List.filled(spot_count, none) }
  for room in plan.rooms {
    floor = Space { level: room.level, ceiling: room.ceiling, width: tile_inches }
    site.fill(room.area, floor, floor_of(room.kind))
  }

  for door in plan.doorways {
    space = Space {
      level: door.level,
      ceiling: door.level + door.height,
      width: min(door.width, tile_inches),
    }

    site.fill(door.area, space, doorway_place(door))
  }

  for piece in pieces {
    if piece.kind.shape != :flat { site.add_piece(plan.room(piece.room), piece) }
  }

  site
}

// That takes in rugs and ordinary doorways.
pub fn Site.open_floor(self) -> Marks {
  @place_of.map(place => place is some(index) and @places[index].fit == :roomy)
}

pub fn spot_in(area: Area, layer: Layer) -> Spot {
  spot_at(area.left, area.top, layer) else panic("the house is on the grid")
}

fn Site.fill(edit self, area: Area, space: Space, place: Place) {
  for (column, row) in area.tiles() {
    @put(spot_in(Area { ..area, left: column, top: row }, :low), space, place)
  }
}

fn Site.add_piece(edit self, room: Room, piece: Piece) {
  for layer in Layer.all {
    place = piece_place(piece, layer)
    for v in 0..piece.frame.deep {
      for u in 0..piece.frame.wide {
        @put(
          spot_in(piece.frame.part(u, v, 1, 1).area(), layer),
          piece.space(room, u, v, layer),
          place,
        )
      }
    }
  }
}

fn Site.put(edit self, spot: Spot, space: Space?, place: Place) {
  @layout.spaces[spot] = space else Space {}
  if space is not none and not @places.has(place) { @places.push(place) }
  @place_of[spot] = if space is none { none } else { @places.find(place) }
}

fn floor_of(room: RoomKind) -> Place {
  Place { name: "The {room.title.lower_ascii()}", room, fit: :roomy }
}

fn doorway_place(door: Doorway) -> Place {
  if not door.is_cat_flap() { return floor_of(door.to) }
  Place { name: "The cat flap", room: door.from, fit: :width(door.width) }
}

fn piece_place(piece: Piece, layer: Layer) -> Place {
  (word, fit) = match (piece.kind, layer) {
    (:sofa_gap, _) => ("Behind", Fit.width(piece.gap))
    (:fridge_gap | :wardrobe_gap, _) => ("Beside", Fit.width(piece.gap))
    (_, :low) => ("Under", Fit.headroom(piece.under))
    (:basket, :high) => ("In", Fit.height(piece.top))
    (_, :high) => ("On", Fit.height(piece.top))
  }

  Place { name: "{word} {piece.kind.noun}", room: piece.room, fit }
}
