// Explains, in inches, why the puppy was stopped, and why its cushion can't be moved.
import ../home/geometry { Side }
import ../home/home { Home }
import ../rules/age { Age }
import ../rules/cushion { cushion_width }
import ../rules/game { Game }
import ../rules/layout { Obstacle, Space, Spot, obstacle }
import ./ground { spots_beside }

pub data Barrier { place: Text, reason: Text, outlook: Text }

// A sofa gives two, one for under it and one for on top. A wall gives none.
pub fn barriers(home: Home, game: Game, side: Side) -> List<Barrier> {
  here = space_at(game, game.spot)
  spots_beside(game.spot, side).filter_map(spot => {
    place = try home.place_at(spot)
    there = space_at(game, spot)

    // From on top of the sofa, the space under it is out of sight.
    if there.ceiling <= here.level or here.ceiling <= there.level { return none }
    if game.layout.can_step(game.age, game.spot, spot) { return none }
    reason = obstacle(game.age, here, there).map(problem => reason_for(problem, game.age))
      else "{there.width} in wide, and the cushion is {cushion_width} in wide."
    name = if game.cushion == :lying(spot) { "On the cushion" } else { place.name }
    Barrier { place: name, reason, outlook: outlook(game, spot) }
  })
}

// A cushion in the mouth is left out, so it's only blamed where nothing else stops the puppy.
fn space_at(game: Game, spot: Spot) -> Space {
  if game.cushion == :carried { game.house.layout.spaces[spot] } else { game.layout.spaces[spot] }
}

// In a corner, a phone has room to explain only one side, so it's the first that has any inches.
pub fn first_barriers(home: Home, game: Game, sides: [Side]) -> List<Barrier> {
  sides.map(side => barriers(home, game, side)).first_where(it => not it.is_empty()) else []
}

// What to say once the rules have refused to put the cushion down, or to fetch it.
pub fn why_cushion_stays(game: Game) -> Text? {
  match game.cushion {
    :not_yet => none
    :carried => "The cushion needs open floor."
    :lying(_) if game.house.is_open(game.age, game.spot) => "The cushion is too wide to bring here."
    :lying(_) => "You need the cushion to get back down."
  }
}

fn reason_for(problem: Obstacle, age: Age) -> Text {
  match problem {
    :too_low(inches) => "{inches} in high, and you're {age.height} in tall."
    :too_narrow(inches) => "{inches} in wide, and you're {age.width} in wide."
    :too_high(inches) => "{inches} in up, and you can jump {age.jump} in."
    :too_far_down(inches) => "{inches} in down, and you can jump {age.jump} in."
  }
}

fn outlook(game: Game, spot: Spot) -> Text {
  if game.playground.needs_cushion(game.age, spot) {
    return if game.is_on_cushion() { "Try another way" } else { "Try the cushion" }
  }

  match game.house.next_opening(game.age, spot) {
    some(age) if age == game.age => "Try another way"
    some(age) => "Opens at {age.weeks} weeks"
    none => "Outgrown"
  }
}
