// The game that's being played, and the passing of its time.
import math { pi }
import storage
import tab
import ../home/geometry { Side }
import ../home/home { Home, HouseNumber, build, last_number }
import ../play/body { Body, Controls, longest_tick }
import ../play/ground { legs_of }
import ../play/saved { Outing, Saved }
import ../rules/age { Age }
import ../rules/game { Game, Night }
import ../rules/house { House }
import ../rules/keepsake { Keepsake }
import ../rules/layout { Spot }
import ../rules/toy { toy_at }
import ../rules/treasure { Treasure, by_kind }
import ../scene/scene { Scene }
import ../scene/shapes { middle_of }
import ./finds
import ./nose
import ./refusals
import ./sound
import ./steering

// What's in front of the view. Time passes only while the puppy is exploring.
pub type Screen =
  | exploring
  | welcome
  | album
  | ending
  | moving
  | bedtime(last_chances: List<Treasure>)
  | night
  | morning(before: Age, was_carried: Bool)

// Only `:unsent` outlasts a browser that's killed. Until there's a save there, even a damaged one,
// the game is the one that earlier versions kept in `:local`.
live slot = storage.slot("puppy", Saved {}, area: :unsent, on.outside_change: follow_other_tab())

live old_slot =
  storage.slot("puppy", Saved {}, on.outside_change: if not @has_save { follow_other_tab() })

live has_save = @slot.found is not none or @slot.is_unreadable
live has_old_save = @old_slot.found is not none or @old_slot.is_unreadable
live saved = if @has_save { @slot.value.outing } else { @old_slot.value.outing }

// The page opened on a save with no game to be read in it, and no other has been saved since.
pub var has_lost_game = @saved is none and (@has_save or @has_old_save)

pub var home = Frozen.of(build(@saved?.house else any_house()))
pub var game = if @saved is some(outing) { outing.game_in(@home) } else { Game(@home.playground) }
pub var body = Body(@game, @saved?.heading else first_heading(@home))
pub var screen: Screen = if @saved is none { :welcome } else { :exploring }

live bare_scene = Frozen.of(Scene(@home))

pub live scene = match @cushion {
  :lying(spot) => Frozen.of(@bare_scene.with_cushion(middle_of(@home.house.layout, spot)))
  else => @bare_scene
}

pub live age = @game.age
pub live cushion = @game.cushion
pub live found = @game.found()
pub live (found_keepsakes, found_toys) = by_kind(@found)
pub live unfound = @game.unfound()
pub live in_reach_alone = @game.in_reach_alone()
pub live outgrown = Keepsake.all.filter(keepsake => @game.prospect(:keepsake(keepsake)) == :outgrown)
pub live place = @home.place_at(@game.spot) else panic("the puppy is never inside anything solid")
live is_under_way = @age != :eight or not @found_keepsakes.is_empty()

live legs = legs_of(@home.pieces)

// Whatever handler has just run, these vars agree with each other.
tested claim hiding_spots(@game.house) == hiding_spots(@home.house)
tested claim if @screen is :bedtime(shown) { shown == @game.last_chances() }

// Keepsakes stand in for the whole house, which is too large to compare after every frame.
pub fn hiding_spots(house: House) -> List<Spot> {
  Keepsake.all.map(keepsake => house.spot_of(keepsake))
}

pub fn any_house() -> HouseNumber { 1 + Random.below(last_number) }

// The puppy wakes facing up the hall, turned a little from the stairs toward the dresser.
fn first_heading(home: Home) -> F64 { -pi / 2.0 - 0.08 * F64(home.plan.stair_side.dx) }

fn save(is_stand_in: Bool = false) {
  @slot.set(Saved { outing: Outing(@home, @game, @body), is_stand_in })
  if not @slot.has_failed { @has_lost_game = false }
}

// Another tab may have saved a game that this one hasn't heard of, and then that's the one to play.
fn save_if_new() {
  if @is_under_way { return }
  @slot.read_again()
  @old_slot.read_again()
  if @saved is none { save(is_stand_in: true) }
}

// There's one puppy however many tabs are open, so that none of them saves over another's finds.
fn follow_other_tab() {
  outing = @saved else return

  // The other tab found no save and began again, but this one still has the game.
  if @slot.value.is_stand_in and @is_under_way { return save() }
  @has_lost_game = false
  if outing.house != @home.number { @home = Frozen.of(build(outing.house)) }
  @game = outing.game_in(@home)
  @body = Body(@game, outing.heading)
  forget_surroundings()
  finds.drop_stale()
  cut_night_short()
  if @screen is :bedtime(_) | :night | :morning(_, _) | :ending { show(:exploring) }
}

// A tab that's frozen in the background hears of no saves, so it looks again when it's shown.
task catch_up {
  run while tab.visible

  @slot.read_again()
}

pub fn move_to(number: HouseNumber) {
  @home = Frozen.of(build(number))
  @game = Game(@home.playground)
  @body = Body(@game, first_heading(@home))
  forget_surroundings()
  finds.drop_stale()
  save()
  show(:exploring)
}

// A scent, a hint or a refusal only holds while the house, the week and the cushion stay the same.
fn forget_surroundings() {
  refusals.clear()
  nose.lose_lead()
}

// A fetch has no hop, which would shift the puppy and might put its head through a seat.
pub fn move_or_fetch_cushion() {
  if @game.move_cushion() {
    @body.hop_to_spot(@game)
    sound.hop()
  } else if not @game.fetch_cushion() {
    return refusals.explain_cushion()
  }

  forget_surroundings()
  save()
}

pub fn show(screen: Screen) {
  // The welcome leads to the game either at once, or by way of the choice of another house.
  if screen == :exploring and @screen is :welcome | :moving { save_if_new() }
  @screen = screen
  steering.let_go()
}

task pass_time {
  run while @screen == :exploring

  var last_frame = await Window.next_frame()
  loop {
    now = await Window.next_frame()

    // A hidden tab gets no frames, so a long gap counts as a short one.
    seconds = min(now - last_frame, 250.0) / 1000.0
    last_frame = now
    ticks = (seconds / longest_tick).ceil().to_int_clamped(1, 100)
    for _ in 0..ticks { tick(seconds / F64(ticks)) }
  }
}

fn tick(seconds: F64) {
  (spot, before) = (@game.spot, copy @unfound)
  if steering.controls != (Controls {}) { nose.stop_following() }
  @body.grow(@game, seconds)
  var sides = List<Side>()
  if nose.is_following {
    @body.follow(edit @game, nose.way, seconds)
  } else {
    sides = @body.steer(edit @game, @legs, steering.controls, seconds)
  }

  if @game.spot != spot { arrive(before.filter(it => @game.has_found(it))) }

  // This comes last, so that the inches stay up while the puppy slides from tile to tile.
  if not sides.is_empty() { refusals.explain_stop(sides) }
}

// The puppy has reached another tile. It may have found something there, and on a tile whose corner
// it cut on the way.
fn arrive(found: [Treasure]) {
  if @body.hop is not none { sound.hop() }
  refusals.clear()
  save()

  // What was passed on the way was found first, so it gets the first card.
  finds.announce(found.filter(it => not is_underfoot(it)) + found.filter(is_underfoot))
  nose.notice(found)
}

fn is_underfoot(treasure: Treasure) -> Bool { @game.playground.hiding_spot(treasure) == @game.spot }

pub fn get_sleepy() {
  show(if @age == :fourteen { :ending } else { :bedtime(@game.last_chances()) })
}

// app.stet has the claims about when this may be called.
pub fn grow(warned_of: [Treasure]) -> Night { @game.sleep(warned_of) }

pub action go_to_sleep() {
  skip if running

  :bedtime(last_chances) = @screen else return
  before = @age
  night = grow(last_chances)
  if night is :needs_warning | :fully_grown { return get_sleepy() }
  was_carried = night == :woke_in_basket
  @body = Body {
    ..Body(@game, if was_carried { first_heading(@home) } else { @body.heading }),
    height: @body.height,
  }

  if toy_at(@age) is some(toy) and is_underfoot(:toy(toy)) { finds.announce([:toy(toy)]) }
  forget_surroundings()
  save()
  show(:night)
  sound.lullaby()
  await sleep(2s)
  show(:morning(before, was_carried))
}

// Stopping the action counts as a use of it, so app.stet's claim lets off just this.
pub fn cut_night_short() { go_to_sleep.stop() }
