// What's kept in the browser between visits. The house itself is built again from its number.
import json { Json }
import ../home/home { Home, HouseNumber }
import ../rules/age { Age }
import ../rules/cushion { Cushion }
import ../rules/game { Game }
import ../rules/keepsake { Keepsake }
import ../rules/layout { Spot }
import ../rules/toy { Toy }
import ./body { Body }

pub data Find { keepsake: Keepsake, age: Age }

pub data Outing {
  house: HouseNumber,
  age: Age,
  spot: Spot,
  heading: F64,
  finds: List<Find>,
  cushion: Cushion = :not_yet,
  toys: List<Toy> = [],
}

// There's no outing before the first visit. A stand-in is a new game that was saved only because
// none could be read, so it gives way to any tab that still has a find or a night to lose.
pub data Saved { outing: Outing? = none, is_stand_in: Bool = false }

pub Find is Json
pub Outing is Json
pub Saved is Json

spec fn lists_just(list: [Find], finds: Map<Keepsake, Age>) -> Bool {
  every find in list { finds.get(find.keepsake) == find.age } and every keepsake: Keepsake {
    if finds.has(keepsake) {
      any find in list { find.keepsake == keepsake }
    }
  }
}

pub fn Outing.new(home: Home, game: Game, body: Body) -> Outing {
  claim lists_just(result.finds, game.finds)

  finds = game.finds.map((keepsake, age) => Find { keepsake, age })
  Outing {
    house: home.number,
    age: game.age,
    spot: game.spot,
    heading: body.heading,
    finds,
    cushion: game.cushion,
    toys: game.found_toys(),
  }
}

pub fn Outing.game_in(self, home: Home) -> Game {
  finds = by_keepsake(@finds)
  Game.resume(home.playground, @age, @spot, finds, cushion: @cushion, toys: Set.of(@toys))
}

fn by_keepsake(list: [Find]) -> Map<Keepsake, Age> {
  claim every find in list { result.has(find.keepsake) }
  claim every keepsake: Keepsake {
    if result.get(keepsake) is some(age) {
      any find in list { find.keepsake == keepsake and find.age == age }
    }
  }

  Map.of(list, find => (find.keepsake, find.age))
}

// Saving a game and opening it again changes nothing.
pub proof fn loses_nothing(home: Home, game: Game, body: Body) {
  require identical(game.playground, home.playground)

  spec again = Outing(home, game, body).game_in(home)
  claim Outing(home, game, body).house == home.number
  claim again.age == game.age and again.spot == game.spot and again.cushion == game.cushion
  claim every keepsake: Keepsake { again.finds.get(keepsake) == game.finds.get(keepsake) }
  claim every toy: Toy { again.toys.has(toy) == game.toys.has(toy) }
}
