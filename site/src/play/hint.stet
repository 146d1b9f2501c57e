// What to suggest when there's nothing to smell, or nothing that bedtime warned of.
import ../rules/game { Game }
import ../rules/keepsake { Keepsake }
import ../rules/toy { Toy }
import ./scent { Scent, nearest }

// The cushion is `in_the_way` of a keepsake that the puppy could reach alone, and `elsewhere` when
// the only ones left have to be climbed to from it.
pub type Hint = clue(Toy) | in_the_way | elsewhere | nap

pub fn hint_for(game: Game) -> Hint {
  claim every toy: Toy { (result == :clue(toy)) == (game.toy_out() == toy) }
  claim (result == :in_the_way) == (game.toy_out() is none and game.in_reach_alone().size > 0)

  // The harm: a nap is never suggested while there's something that can be had this week.
  claim (result == :nap)
    == (game.toy_out() is none and every keepsake: Keepsake {
      spot = game.house.spot_of(keepsake)
      game.finds.has(keepsake)
        or not (game.house.is_open(game.age, spot) or game.playground.needs_cushion(game.age, spot))
    })

  if game.toy_out() is some(toy) { return :clue(toy) }
  if not game.in_reach_alone().is_empty() { return :in_the_way }
  can_be_climbed_to = Keepsake.all.any(keepsake => {
    not game.finds.has(keepsake)
      and game.playground.needs_cushion(game.age, game.house.spot_of(keepsake))
  })

  if can_be_climbed_to { :elsewhere } else { :nap }
}

pub type Lead = scent(Scent) | hint(Hint)

// What to go on after heeding the bedtime warning.
pub fn lead_for(game: Game) -> Lead? {
  spec listed = game.last_chances()
  spec can_smell = any it in listed { game.can_walk_to(game.playground.hiding_spot(it)) }
  claim (result is some(:scent(_))) == can_smell
  claim (result is some(:hint(:in_the_way)))
    == (not can_smell and any keepsake: Keepsake { listed.has(:keepsake(keepsake)) })

  // The harm: a warning never leads nowhere, or to something that it didn't name. Nor is the
  // cushion blamed unless it shuts off a keepsake that the puppy could walk to without it.
  claim match result {
    none => listed.size == 0
    some(:scent(scent)) => listed.has(scent.treasure)
    some(:hint(:clue(toy))) => listed.has(:toy(toy))
    some(:hint(:in_the_way)) => any keepsake: Keepsake {
      spot = game.house.spot_of(keepsake)
      listed.has(:keepsake(keepsake))
        and game.house.is_open(game.age, spot)
        and not game.can_walk_to(spot)
    }
    some(:hint(_)) => false
  }

  if nearest(game, game.last_chances()) is some(scent) { return :scent(scent) }
  if game.last_chances().any(it => it is :keepsake(_)) { return :hint(:in_the_way) }
  :hint(:clue(try game.toy_out()))
}
