// Builds the whole house that has a given number. The same number always gives the same house.
import ../rules/age { Age }
import ../rules/climbs { Climbs }
import ../rules/house { House }
import ../rules/keepsake { Keepsake }
import ../rules/layout { Layer, Spot }
import ../rules/playground { Playground }
import ../rules/toy { Toy }
import ../rules/treasure { Treasure }
import ./dice { Dice }
import ./furnish { furnish }
import ./furniture { Kind, Piece }
import ./places { Place, lay_out, spot_in }
import ./rooms { FloorPlan, draft }
import ./toys { leave_toys }

pub const last_number = 999
pub type HouseNumber = Int where 1 <= it <= last_number, "Choose a number from 1 to 999."

const most_drafts = 20

pub data Home {
  number: HouseNumber,
  plan: FloorPlan,
  pieces: List<Piece>,
  places: List<Place>,
  place_of: List<Int?>,
  // The playground's own house, shared and not copied. It's kept at hand for the places, the plan
  // and the scene, which mostly leave the cushion out.
  house: Frozen<House>,
  playground: Frozen<Playground>,
}

pub fn Home.place_at(self, spot: Spot) -> read Place? { @places[try @place_of[spot]] }

// All of a place opens and closes together, so any one of its spots will do.
pub fn Home.ages_in(self, place: Place) -> List<Age> {
  index = @places.find(place) else panic("the place is in this house")
  @house.ages_open_alone(@place_of.find(index) else panic("every place has a spot"))
}

// The places that can be reached at the age `to`, but not at the age `from`.
pub fn Home.places_gained(self, from: Age, to: Age) -> List<Place> {
  @places.filter(place => {
    ages = @ages_in(place)
    ages.has(to) and not ages.has(from)
  })
}

fn Home.place_hiding(self, treasure: Treasure) -> read Place {
  @place_at(@playground.hiding_spot(treasure)) else panic("nothing is hidden inside anything solid")
}

pub fn Home.whereabouts(self, treasure: Treasure) -> Text {
  place = @place_hiding(treasure)
  room = place.room.title.lower_ascii()
  if place.fit == :roomy { "In the {room}" } else { "{place.name} ({room})" }
}

pub fn Home.clue(self, toy: Toy) -> Text {
  place = @place_hiding(:toy(toy))
  room = "{if place.room == :landing { "on" } else { "in" }} the {place.room.title.lower_ascii()}"
  "Somebody left {toy.title.lower_ascii()} {room}, {place.fit.describe()}."
}

pub fn build(number: HouseNumber) -> Home {
  var dice = Dice(number)
  for _ in 0..most_drafts {
    if propose(edit dice, number) is some(home) { return home }
  }

  panic("every draft of house {number} was refused")
}

fn propose(edit dice: Dice, number: HouseNumber) -> Home? {
  plan = draft(edit dice)
  pieces = try furnish(edit dice, plan)
  site = lay_out(plan, pieces)
  basket = spot_on(pieces, (:basket, :high, 0, 1))
  hiding_spots = Keepsake.all.map(keepsake => spot_on(pieces, hiding_place(keepsake)))
  house = Frozen.of(try House(site.layout, basket, hiding_spots))
  climbs = try Climbs(house, site.open_floor(), spot_on(pieces, (:basket, :low, -1, 1)))

  // The toys are drawn last, so that the rest of a house is as it was before there were any.
  toy_spots = try leave_toys(edit dice, pieces, climbs)
  playground = Frozen.of(try Playground(climbs, toy_spots))
  Home { number, plan, pieces, places: site.places, place_of: site.place_of, house, playground }
}

// A piece of furniture, a layer, and the `u` and `v` of one of its tiles.
type Nook = (Kind, Layer, Int, Int)

table hiding_place(keepsake: Keepsake) -> Nook {
  :red_sock     => (:dresser, :low, 2, 0)
  :garden_sock  => (:potting_bench, :low, 1, 0)
  :striped_sock => (:stairs, :low, 0, 3)
  :woolly_sock  => (:bed, :low, 2, 3)
  :gym_sock     => (:laundry, :high, 0, 0)
  :best_sock    => (:wardrobe_gap, :low, 0, 0)
  :baby_sock    => (:crib, :low, 1, 0)
  :toast        => (:kitchen_table, :low, 1, 1)
  :popcorn      => (:sofa, :low, 5, 1)
  :cheese       => (:fridge_gap, :low, 0, 0)
  :cereal       => (:high_chair, :low, 0, 0)
  :cookie       => (:coffee_table, :high, 1, 0)
  :cracker      => (:toy_box, :high, 1, 0)
  :cake         => (:kitchen_table, :high, 2, 1)
  :sunbeam      => (:window, :low, 2, 2)
  :hearth       => (:hearth, :high, 2, 0)
  :seed_bed     => (:seed_tray, :high, 1, 1)
  :radiator     => (:sofa_gap, :low, 2, 0)
  :window_seat  => (:window_seat, :high, 2, 0)
  :sofa_dent    => (:sofa, :high, 1, 1)
  :quilt        => (:bed, :high, 2, 3)
}

fn spot_on(pieces: [Piece], nook: Nook) -> Spot {
  (kind, layer, u, v) = nook
  spot_in(first_of(pieces, kind).frame.part(u, v, 1, 1).area(), layer)
}

pub fn first_of(pieces: [Piece], kind: Kind) -> Piece {
  pieces.first_where(piece => piece.kind == kind) else panic("every house has {kind.noun}")
}
