// A house that's fit to play in. Whatever proposes one, it has to get through `House.new`.
import ./age { Age }
import ./keepsake { Keepsake }
import ./layout { Layout, Spot, fits }
import ./survey { Survey, survey }
import ./walks { can_walk }

// Where each keepsake is, in the order of `Keepsake.all`.
pub type HidingSpots = List<Spot> where it.size == Keepsake.all.size

pub type House {
  pub readonly layout: Layout,
  pub readonly basket: Spot,
  hiding_spots: HidingSpots,
  surveys: List<Survey>,
}
  // The surveys, from which the plan is colored, are right about every spot at every age.
  claim @surveys.size == Age.all.size
  claim every age: Age {
    every spot: Spot {
      @surveys[Int(age)].reaches(spot) == can_walk(@layout, age, @basket, spot)
    }
  }
  // The puppy never outgrows its basket.
  claim every age: Age { fits(age, @layout.spaces[@basket]) }
  // Every keepsake is reachable at some age.
  claim every spot in @hiding_spots {
    any age: Age { can_walk(@layout, age, @basket, spot) }
  }
  // Nothing is hidden in the basket, where the puppy is put without taking a step.
  claim every spot in @hiding_spots { spot != @basket }
  // The basket is never walled in.
  claim has_way_out(@layout, @basket, @hiding_spots)

// In every week, there's a walk from the basket to some hiding spot.
spec fn has_way_out(layout: Layout, basket: Spot, hiding_spots: [Spot]) -> Bool {
  every age: Age {
    any spot in hiding_spots { can_walk(layout, age, basket, spot) }
  }
}

pub fn House.new(take layout: Layout, basket: Spot, take hiding_spots: HidingSpots) -> House? {
  claim (result is not none)
    == (has_way_out(layout, basket, hiding_spots)
      and fits(:fourteen, layout.spaces[basket])
      and every spot in hiding_spots {
        spot != basket and any age: Age { can_walk(layout, age, basket, spot) }
      })

  // It's the house that was proposed, with each keepsake in its own spot.
  claim if result is some(house) {
    identical(house.layout, layout)
      and house.basket == basket
      and every keepsake: Keepsake { house.spot_of(keepsake) == hiding_spots[Int(keepsake)] }
  }

  surveys = Age.all.map(age => survey(layout, age, basket))
  if not fits(:fourteen, layout.spaces[basket]) or hiding_spots.has(basket) { return none }
  if not hiding_spots.all(spot => Age.all.any(age => surveys[Int(age)].reaches(spot))) {
    return none
  }

  if not Age.all.all(age => hiding_spots.any(spot => surveys[Int(age)].reaches(spot))) {
    return none
  }

  prove every age: Age {
    every spot: Spot {
      surveys[Int(age)].reaches(spot) == can_walk(layout, age, basket, spot)
    }
  }

  House { layout, basket, hiding_spots, surveys }
}

pub fn House.spot_of(self, keepsake: Keepsake) -> Spot {
  claim any age: Age { can_walk(@layout, age, @basket, result) }
  claim result != @basket

  @hiding_spots[Int(keepsake)]
}

pub fn House.is_open(self, age: Age, spot: Spot) -> Bool {
  claim result == can_walk(@layout, age, @basket, spot)

  @surveys[Int(age)].reaches(spot)
}

// The ages at which the puppy alone can reach a spot, from the youngest. They're its stripes.
pub fn House.ages_open_alone(self, spot: Spot) -> List<Age> {
  claim every age: Age { result.has(age) == can_walk(@layout, age, @basket, spot) }
  claim every i in 1..result.size { result[i - 1].weeks < result[i].weeks }

  Age.all.filter(age => @is_open(age, spot))
}

pub fn House.is_open_after(self, age: Age, spot: Spot) -> Bool {
  claim result == any later: Age {
    later.weeks > age.weeks and can_walk(@layout, later, @basket, spot)
  }

  Age.all.any(later => later.weeks > age.weeks and @is_open(later, spot))
}

// The first age from this one on at which a spot can be reached.
pub fn House.next_opening(self, from: Age, spot: Spot) -> Age? {
  claim if result is some(opening) {
    opening.weeks >= from.weeks and can_walk(@layout, opening, @basket, spot)
  }

  claim every age: Age {
    if age.weeks >= from.weeks and can_walk(@layout, age, @basket, spot) {
      result is some(opening) and opening.weeks <= age.weeks
    }
  }

  Age.all.first_where(age => age.weeks >= from.weeks and @is_open(age, spot))
}
