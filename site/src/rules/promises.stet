// What holds of every game, whatever has been done with the cushion. Nothing here runs.
import ./climbs { can_walk_by, is_perch, starts_out_of_the_way }
import ./cushion { carrying_opens_nothing, with_cushion }
import ./game { Game, can_get_to }
import ./layout { Spot }
import ./toy { Toy }
import ./walks { can_cross, can_walk }

// The puppy can walk to its cushion, carry it to `perch`, put it down, and walk on to the goal.
spec fn can_go_by(game: Game, perch: Spot, goal: Spot) -> Bool {
  layout = game.house.layout
  game.cushion_spot() is some(picked_up_at)
    and can_walk(game.layout, game.age, game.spot, picked_up_at)
    and can_walk(with_cushion(layout, :carried), game.age, picked_up_at, perch)
    and game.playground.climbs.floor[perch]
    and can_walk(with_cushion(layout, :lying(perch)), game.age, perch, goal)
}

// The puppy can get to everywhere that the plan has a stripe or a dot for this week.
pub proof fn can_get_to_all_that_is_shown(game: Game, goal: Spot) {
  require can_get_to(game.playground, game.age, goal)
  claim if game.age == :eight {
    game.can_walk_to(goal)
  } else {
    any perch: Spot { can_go_by(game, perch, goal) }
  }

  climbs = game.playground.climbs
  if game.age == :eight {
    can_cross(game.layout, game.age, game.house.basket, game.spot, goal)
  } else if game.house.is_open(game.age, goal) {
    starts_out_of_the_way(climbs, game.age, goal)
    goes_by(game, climbs.start, goal)
  } else {
    // A dot has some perch that opens it.
    prove every perch: Spot {
      if is_perch(game.house, climbs.floor, game.age, perch)
          and can_walk_by(game.house, game.age, perch, goal) {
        can_go_by(game, perch, goal)
      }
    } by {
      goes_by(game, perch, goal)
    }
  }
}

// Each of the three walks goes by way of the basket.
proof fn goes_by(game: Game, perch: Spot, goal: Spot) {
  require game.playground.climbs.is_perch(game.age, perch)
  require can_walk_by(game.house, game.age, perch, goal)
  claim can_go_by(game, perch, goal)

  (layout, basket) = (game.house.layout, game.house.basket)
  if game.cushion_spot() is some(picked_up_at) {
    can_cross(game.layout, game.age, basket, game.spot, picked_up_at)
    can_cross(with_cushion(layout, :carried), game.age, basket, picked_up_at, perch)
    can_cross(with_cushion(layout, :lying(perch)), game.age, basket, perch, goal)
  }
}

// It can get to nowhere else, and it only gets to a dot while the cushion is down.
pub proof fn gets_to_nothing_else(game: Game, goal: Spot) {
  require game.can_walk_to(goal)
  claim can_get_to(game.playground, game.age, goal)
  claim game.house.is_open(game.age, goal) or game.cushion is :lying(_)

  carrying_opens_nothing(game.house.layout, game.age, game.house.basket, goal)
}

// Each toy can be had in its week, wherever the cushion was left, and never without it.
pub proof fn toys_need_the_cushion(game: Game, toy: Toy) {
  require toy.age == game.age

  spec spot = game.playground.spot_of(toy)
  claim any perch: Spot { can_go_by(game, perch, spot) }
  claim not can_walk(game.house.layout, game.age, game.house.basket, spot)
  claim if game.can_walk_to(spot) { game.cushion is :lying(_) }

  can_get_to_all_that_is_shown(game, spot)
}
