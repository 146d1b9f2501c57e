// The game that's being played, and the screen that's in front of it.
//
// The game changes in four ways: `replace_game`, `grow`, `move_or_fetch_cushion` and `walk`. The
// first three say here what else they reset, and frames.stet does that for a walk.
import math { pi }
import ../home/geometry { Side }
import ../home/home { Home, HouseNumber, build, last_number }
import ../play/body { Body }
import ../play/ground { legs_of }
import ../play/saved { Outing }
import ../rules/age { Age }
import ../rules/game { Game, Night }
import ../rules/house { House }
import ../rules/keepsake { Keepsake }
import ../rules/layout { Spot }
import ../rules/treasure { Treasure, by_kind }
import ../scene/scene { Scene }
import ../scene/shapes { middle_of }
import ./finds
import ./nights
import ./nose
import ./refusals
import ./saves
import ./sound
import ./steering

// What's in front of the view. Time passes only while the puppy is exploring.
pub type Screen =
  | exploring
  | welcome
  | album
  | ending
  | moving
  | bedtime(last_chances: List<Treasure>)
  | night
  | morning(before: Age, was_carried: Bool)

pub var home = Frozen.of(build(saves.saved?.house else any_house()))
pub var game = game_from(saves.saved)
pub var body = body_from(saves.saved)
pub var screen: Screen = if saves.saved is none { :welcome } else { :exploring }

live bare_scene = Frozen.of(Scene(@home))

pub live scene = match @cushion {
  :lying(spot) => Frozen.of(@bare_scene.with_cushion(middle_of(@home.house.layout, spot)))
  else => @bare_scene
}

pub live age = @game.age
pub live cushion = @game.cushion
pub live found = @game.found()
pub live (found_keepsakes, found_toys) = by_kind(@found)
pub live unfound = @game.unfound()
pub live in_reach_alone = @game.in_reach_alone()

pub live outgrown =
  Keepsake.all.filter(keepsake => @game.prospect(:keepsake(keepsake)) == :outgrown)

pub live place = @home.place_at(@game.spot) else panic("the puppy is never inside anything solid")

live legs = legs_of(@home.pieces)

// Whatever handler has just run, these vars agree with each other.
tested claim hiding_spots(@game.house) == hiding_spots(@home.house)
tested claim if @screen is :bedtime(shown) { shown == @game.last_chances() }

// Keepsakes stand in for the whole house, which is too large to compare after every frame.
pub fn hiding_spots(house: House) -> List<Spot> {
  Keepsake.all.map(keepsake => house.spot_of(keepsake))
}

pub fn is_underfoot(treasure: Treasure) -> Bool {
  @game.playground.hiding_spot(treasure) == @game.spot
}

pub fn any_house() -> HouseNumber { 1 + Random.below(last_number) }

// The puppy wakes facing up the hall, turned a little from the stairs toward the dresser.
fn first_heading(home: Home) -> F64 { -pi / 2.0 - 0.08 * F64(home.plan.stair_side.dx) }

// A new puppy, unless there's an outing to go on with.
fn game_from(outing: read Outing?) -> Game { outing?.game_in(@home) else Game(@home.playground) }

fn body_from(outing: read Outing?) -> Body {
  Body(@game, outing?.heading else first_heading(@home))
}

pub fn show(screen: Screen) {
  @screen = screen
  steering.let_go()
}

// app.stet has the claims about who may call these two.
pub fn move_to(number: HouseNumber) {
  replace_game(number, none)
  saves.save()
  show(:exploring)
}

pub fn take_up(outing: Outing) { replace_game(outing.house, outing) }

fn replace_game(number: HouseNumber, outing: read Outing?) {
  if number != @home.number { @home = Frozen.of(build(number)) }
  @game = game_from(outing)
  @body = body_from(outing)
  forget_surroundings()
  finds.drop_stale()
  nights.cut_short()

  // These screens are about the old game's week.
  if @screen is :bedtime(_) | :night | :morning(_, _) | :ending { show(:exploring) }
}

// app.stet has the claims about when this may be called.
pub fn grow(warned_of: [Treasure]) -> Night {
  night = @game.sleep(warned_of)
  if night is :needs_warning | :fully_grown { return night }
  heading = if night == :woke_in_basket { first_heading(@home) } else { @body.heading }

  // The body keeps its old height for now, so that the view is seen to rise.
  @body = Body { ..Body(@game, heading), height: @body.height }
  forget_surroundings()
  saves.save()
  night
}

// A fetch has no hop, which would shift the puppy and might put its head through a seat.
pub fn move_or_fetch_cushion() {
  if @game.move_cushion() {
    @body.hop_to_spot(@game)
    sound.hop()
  } else if not @game.fetch_cushion() {
    return refusals.explain_cushion()
  }

  forget_surroundings()
  saves.save()
}

// A scent, a hint or a refusal only holds while the house, the week and the cushion stay the same.
fn forget_surroundings() {
  refusals.clear()
  nose.lose_lead()
}

// Moves by one tick, and returns the sides of its tile that stopped the puppy.
pub fn walk(seconds: F64) -> List<Side> {
  @body.grow(@game, seconds)
  if not nose.is_following {
    return @body.steer(edit @game, @legs, steering.controls, seconds)
  }

  @body.follow(edit @game, nose.way, seconds)
  []
}
