// Explains, in inches, why the puppy was stopped.
import ../home/geometry { Side }
import ../home/home { Home }
import ../rules/age { Age }
import ../rules/game { Game }
import ../rules/layout { Obstacle, Spot, obstacle }
import ./ground { spots_beside }

pub data Barrier { place: Text, reason: Text, outlook: Text }

// A sofa gives two, one for under it and one for on top. A wall gives none.
pub fn barriers(home: Home, game: Game, side: Side) -> List<Barrier> {
  here = game.layout.spaces[game.spot]
  spots_beside(game.spot, side).filter_map(spot => {
    place = try home.place_at(spot)
    there = game.layout.spaces[spot]

    // From on top of the sofa, the space under it is out of sight.
    if there.ceiling <= here.level or here.ceiling <= there.level { return none }
    reason = reason_for(try obstacle(game.age, here, there), game.age)
    Barrier { place: place.name, reason, outlook: outlook(game, spot) }
  })
}

// In a corner, a phone has room to explain only one side, so it's the first that has any inches.
pub fn first_barriers(home: Home, game: Game, sides: [Side]) -> List<Barrier> {
  sides.map(side => barriers(home, game, side)).first_where(it => not it.is_empty()) else []
}

fn reason_for(problem: Obstacle, age: Age) -> Text {
  match problem {
    :too_low(inches) => "{inches} in high, and you're {age.height} in tall."
    :too_narrow(inches) => "{inches} in wide, and you're {age.width} in wide."
    :too_high(inches) => "{inches} in up, and you can jump {age.jump} in."
    :too_far_down(inches) => "{inches} in down, and you can jump {age.jump} in."
  }
}

fn outlook(game: Game, spot: Spot) -> Text {
  match game.house.next_opening(game.age, spot) {
    some(age) if age == game.age => "Try another way"
    some(age) => "Opens at {age.weeks} weeks"
    none => "Outgrown"
  }
}
