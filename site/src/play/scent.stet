// The smell of one keepsake or toy, which leads to it from anywhere in the house.
import ../rules/age { Age }
import ../rules/cushion { Cushion, with_cushion }
import ../rules/distances { are_distances, are_the_fewest }
import ../rules/game { Game, is_about }
import ../rules/layout { Layout, Spot }
import ../rules/playground { Playground }
import ../rules/survey { Survey, survey }
import ../rules/treasure { Treasure }
import ../rules/walks { can_cross, can_go_back_in, can_walk, can_walk_in, is_walk }

// It holds only for the house and the week in which it was picked up, and until the cushion moves.
pub type Scent {
  pub readonly treasure: Treasure,
  pub readonly playground: Frozen<Playground>,
  pub readonly age: Age,
  pub readonly cushion: Cushion,
  layout: Frozen<Layout>,
  survey: Frozen<Survey>,
}
  claim identical(@layout, with_cushion(@playground.house().layout, @cushion))
  claim can_walk(@layout, @age, @playground.house().basket, @survey.start)
  claim @survey.start == @playground.hiding_spot(@treasure)
  claim are_distances(@layout, @age, @survey.start, @survey.distances)
  claim every spot: Spot {
    @survey.reaches(spot) == can_walk(@layout, @age, @survey.start, spot)
  }

spec fn is_fresh(scent: Scent, game: Game) -> Bool {
  identical(scent.playground, game.playground)
    and scent.age == game.age
    and scent.cushion == game.cushion
}

spec fn is_within(game: Game, treasure: Treasure, feet: Int) -> Bool {
  can_walk_in(game.layout, game.age, game.spot, game.playground.hiding_spot(treasure), feet)
}

// The scent of whichever of these is the fewest steps away.
pub fn nearest(game: Game, among: [Treasure]) -> Scent? {
  claim (result is not none)
    == any treasure in among { game.can_walk_to(game.playground.hiding_spot(treasure)) }
  claim if result is some(scent) { among.has(scent.treasure) and is_fresh(scent, game) }

  claim if result is some(scent) {
    every other in among {
      every feet: Int {
        if is_within(game, other, feet) { is_within(game, scent.treasure, feet) }
      }
    }
  }

  around = survey(game.layout, game.age, game.spot)
  prove every treasure: Treasure {
    every feet: Int {
      is_within(game, treasure, feet)
        == (around.distances[game.playground.hiding_spot(treasure)] is some(far) and far <= feet)
    }
  } by {
    are_the_fewest(
      game.layout,
      game.age,
      game.spot,
      around.distances,
      game.playground.hiding_spot(treasure),
      feet,
    )
  }

  in_reach = among.filter_map(
    treasure => (treasure, try around.distances[game.playground.hiding_spot(treasure)])
  )
  (treasure, _) = try in_reach.min_by(it => it.1)
  prove game.can_walk_to(game.playground.hiding_spot(treasure))
  Scent {
    treasure,
    playground: game.playground,
    age: game.age,
    cushion: game.cushion,
    layout: game.layout,
    survey: Frozen.of(survey(game.layout, game.age, game.playground.hiding_spot(treasure))),
  }
}

// Each step of the way is one foot.
pub fn Scent.way(self, game: Game) -> List<Spot> {
  claim never panics
  claim terminates

  // It's a walk to the treasure, and there's none that's a foot shorter.
  claim if is_fresh(self, game) {
    is_walk(@layout, @age, [game.spot] + result, game.spot, @playground.hiding_spot(@treasure))
      and not is_within(game, @treasure, result.size - 1)
  }

  // The harm: there's always a step to take toward an unfound treasure.
  claim if is_fresh(self, game) and is_about(game, @treasure) { result.size > 0 }

  // The survey starts at the treasure, and every walk is as long one way as the other.
  spec feet = @survey.distances[game.spot] else 0
  proof are_the_fewest(@layout, @age, @survey.start, @survey.distances, game.spot, feet - 1)
  proof can_go_back_in(@layout, @age, game.spot, @survey.start, feet - 1)
  prove if is_fresh(self, game) { @survey.reaches(game.spot) } by {
    can_cross(@layout, @age, @playground.house().basket, @survey.start, game.spot)
  }

  @survey.way_from(@layout, @age, game.spot)
}
