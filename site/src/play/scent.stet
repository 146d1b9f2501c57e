// The smell of one keepsake, which leads to it from anywhere in the house.
import ../rules/game { Game }
import ../rules/keepsake { Keepsake }
import ../rules/layout { Spot }
import ../rules/survey { Survey, survey }

// It holds only for the week in which it was picked up.
pub data Scent { keepsake: Keepsake, survey: Frozen<Survey> }

// The scent of whichever of these is the fewest steps away.
pub fn nearest(game: Game, among: [Keepsake]) -> Scent? {
  around = survey(game.house.layout, game.age, game.spot)
  in_reach =
    among.filter_map(keepsake => (keepsake, try around.distances[game.house.spot_of(keepsake)]))
  (keepsake, _) = try in_reach.min_by(it => it.1)
  Scent {
    keepsake,
    survey: Frozen.of(survey(game.house.layout, game.age, game.house.spot_of(keepsake))),
  }
}

// Each step of the way is one foot.
pub fn Scent.way(self, game: Game) -> List<Spot> {
  @survey.way_from(game.house.layout, game.age, game.spot)
}
