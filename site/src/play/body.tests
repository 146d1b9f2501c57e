import ../home/home { HouseNumber, build }
import ../rules/age { Age }
import ../rules/keepsake { Keepsake }
import ../rules/layout { neighbors, spot_count }
import ../rules/playground { Playground }
import ../rules/samples { at, playground_in }
import ../rules/survey { survey }
import ../rules/toy { Toy }
import ./ground { legs_of, spots_beside }

fn grown(take playground: Frozen<Playground>, age: Age) -> Game {
  var game = Game(playground)
  while game.age != age { _ = game.sleep(game.last_chances()) }
  game
}

// Runs east along a row for three seconds, and gives where that ends and what stopped the puppy.
fn run_east(row: Str, age: Age) -> (Spot, Point, List<Side>) {
  playground = playground_in(["n", row], List.filled(Keepsake.all.size, at(0, 4)))
  var game = grown(playground, age)
  expect game.step(at(0, 4))
  var body = Body(game, 0.0), stopped_by = List<Side>()
  for _ in 0..120 {
    stopped_by = body.steer(edit game, [], Controls { forward: 1.0 }, longest_tick)
  }

  (game.spot, body.position, stopped_by)
}

test "walking at a sofa goes under it, then stops short of it, and at last jumps onto it" {
  expect run_east(".S", :nine) == (at(1, 4), Point { x: 20.0, y: 54.0 }, [Side.east])
  expect run_east(".S", :ten) == (at(0, 4), Point { x: 8.0, y: 54.0 }, [Side.east])
  expect run_east(".S", :thirteen)
    == (at(1, 4, layer: :high), Point { x: 20.0, y: 54.0, z: 16.0 }, [Side.east])
}

test "a puppy that has jumped up jumps down the other side" {
  expect run_east(".s.", :ten).0 == at(2, 4)
}

// A puppy in mid-hop is let off, since the rules already have it where it will land.
fn is_on_its_tile(body: Body, game: Game) -> Bool {
  offset = body.position - middle_of(game.layout, game.spot)
  body.hop is not none or (offset.x.abs() <= 6.0 and offset.y.abs() <= 6.0 and offset.z == 0.0)
}

type Push = Int where -1 <= it <= 1

test "however it's steered, the puppy is seen to be where the rules have it" (
  number: HouseNumber,
  age: Age,
  moves: List<(Push, Push, u8)>,
) {
  home = build(number)
  legs = legs_of(home.pieces)
  var game = grown(home.playground, age), body = Body(game, -1.5)
  for (forward, turn, ticks) in moves {
    for _ in 0..ticks {
      _ = body.steer(
        edit game,
        legs,
        Controls { forward: F64(forward), turn: F64(turn) },
        longest_tick,
      )
      expect is_on_its_tile(body, game)
    }
  }
}

test "every step that the rules allow is taken by walking straight at it" {
  set_time_limit(2m)
  (home, age) = (build(each(3, 500, 999)), each(Age.all))
  legs = legs_of(home.pieces)
  for from in 0..spot_count {
    if not home.house.is_open(age, from) { continue }
    start = Game.resume(home.playground, age, from, Map())
    for side in Side.all {
      allowed = spots_beside(from, side).filter(to => start.layout.can_step(age, from, to))
      var game = copy start
      var body = Body(game, F64(side.dy).atan2(F64(side.dx)))
      for _ in 0..20 {
        if game.spot != from { break }
        _ = body.steer(edit game, legs, Controls { forward: 1.0 }, longest_tick)
      }

      expect if game.spot == from { allowed.is_empty() } else { allowed == [game.spot] }
    }
  }
}

// Walks from the middle of a tile until it's left, and gives each side that stopped the puppy
// there.
fn walk_out(edit game: Game, legs: [Point], heading: F64) -> Set<Side> {
  from = game.spot
  var body = Body(game, heading), stopped_by = Set<Side>()
  for _ in 0..20 {
    sides = body.steer(edit game, legs, Controls { forward: 1.0 }, longest_tick)
    if game.spot != from { break }
    for side in sides { stopped_by.add(side) }
  }

  stopped_by
}

test "up to 50 degrees from head-on a side is jumped or stops the puppy, and from 60 it's passed" {
  set_time_limit(2m)
  (home, age) = (build(each(27, 500)), each(Age.all))
  (layout, all_legs) = (grown(home.playground, age).layout, legs_of(home.pieces))
  for from in 0..spot_count {
    if not home.house.is_open(age, from) { continue }

    // A leg in the corner of the puppy's own tile would be met before either side.
    middle = middle_of(layout, from)
    legs = all_legs.filter(leg => max((leg.x - middle.x).abs(), (leg.y - middle.y).abs()) > 6.0)
    start = Game.resume(home.playground, age, from, Map())
    steps = Side.all.map(side => {
      spots_beside(from, side).first_where(to => layout.can_step(age, from, to))
    })

    is_jump =
      steps.map(it => it is some(to) and layout.spaces[to].level != layout.spaces[from].level)
    for side in Side.all {
      sides = [side, side.clockwise()]
      if sides.all(it => steps[Int(it)] is not none and not is_jump[Int(it)]) { continue }
      for degrees in [15, 30, 40, 45, 50, 60, 75] {
        // At 50 degrees to one side, the puppy is at 40 to the next.
        met = sides.filter(it => (if it == side { degrees } else { 90 - degrees }) <= 50)
        var game = copy start
        heading = F64(side.dy).atan2(F64(side.dx)) + F64(degrees) * pi / 180.0
        stopped_by = walk_out(edit game, legs, heading)
        jumps = met.filter(it => is_jump[Int(it)])
        if jumps.is_empty() {
          expect (from, degrees, stopped_by)
            == (from, degrees, Set.of(met.filter(it => steps[Int(it)] is none)))
          expect not sides.any(it => is_jump[Int(it)] and steps[Int(it)] == game.spot)
        } else {
          expect jumps.any(it => steps[Int(it)] == game.spot)
        }
      }
    }
  }
}

test "at any angle, the puppy takes only steps that its inches allow" (
  number: HouseNumber,
  age: Age,
  keepsake: Keepsake,
  headings: List<u8>,
) {
  // Keepsakes lie on and under the furniture, so the walk starts there if it can.
  home = build(number)
  var game = Game.resume(home.playground, age, home.house.spot_of(keepsake), Map())
  (layout, legs) = (copy game.layout, legs_of(home.pieces))
  var body = Body(game, 0.0)
  for heading in headings {
    body.heading = F64(heading) * pi / 36.0
    for _ in 0..60 {
      from = game.spot
      _ = body.steer(edit game, legs, Controls { forward: 1.0 }, longest_tick)

      // One tick can cross a corner, which is two steps.
      expect game.spot == from or neighbors(from).any(via => {
        layout.can_step(age, from, via)
          and (via == game.spot or layout.can_step(age, via, game.spot))
      })

      expect is_on_its_tile(body, game)
    }
  }
}

test "following a way always gets there" (number: HouseNumber, age: Age) {
  var game = grown(build(number).playground, age), body = Body(game, 0.0)
  for keepsake in game.in_reach_alone() {
    scent = survey(game.layout, age, game.house.spot_of(keepsake))
    for _ in 0..2400 {
      if game.finds.has(keepsake) { break }
      body.follow(edit game, scent.way_from(game.layout, age, game.spot), longest_tick)
    }

    expect game.finds.has(keepsake)
  }
}

test "however the cushion is moved about, even in mid-hop, the puppy lands where the rules have it" (
  number: HouseNumber,
  moves: List<(Push, Push, u8, Bool)>,
) {
  home = build(number)
  legs = legs_of(home.pieces)
  var game = Game.resume(home.playground, :nine, home.playground.climbs.start, Map())
  var body = Body(game, -1.5)
  for (forward, turn, ticks, moves_cushion) in moves {
    if moves_cushion {
      if game.move_cushion() { body.hop_to_spot(game) } else { _ = game.fetch_cushion() }
    }

    for _ in 0..ticks % 40 {
      controls = Controls { forward: F64(forward), turn: F64(turn) }
      _ = body.steer(edit game, legs, controls, longest_tick)
      expect is_on_its_tile(body, game)
    }
  }
}

test "following a way gets to a toy from every side that the cushion can open it from" {
  set_time_limit(2m)
  (home, toy) = (build(each(27, 3, 500, 999)), each(Toy.all))
  (goal, basket) = (home.playground.spot_of(toy), home.house.basket)
  var ways = 0
  for perch in 0..spot_count {
    if not home.playground.climbs.is_perch(toy.age, perch) { continue }
    var game = Game.resume(home.playground, toy.age, basket, Map(), cushion: :lying(perch))
    if not game.can_walk_to(goal) { continue }
    ways += 1
    scent = survey(game.layout, toy.age, goal)
    var body = Body(game, 0.0)
    for _ in 0..2400 {
      if game.toys.has(toy) { break }
      body.follow(edit game, scent.way_from(game.layout, toy.age, game.spot), longest_tick)
    }

    expect game.toys.has(toy) and game.cushion == :lying(perch)
  }

  expect ways > 0
}
