// Keeping the game in the browser, where all its tabs share it. The session opens on `saved`, so
// the page has to import session.stet before this file, which the compiler checks.
import storage
import tab
import ../play/saved { Outing, Saved }
import ./session

// Only `:unsent` outlasts a browser that's killed. Until there's a save there, even a damaged one,
// the game is the one that earlier versions kept in `:local`.
live slot = storage.slot("puppy", Saved {}, area: :unsent, on.outside_change: follow_other_tab())

live old_slot =
  storage.slot("puppy", Saved {}, on.outside_change: if not @has_save { follow_other_tab() })

live has_save = @slot.found is not none or @slot.is_unreadable
live has_old_save = @old_slot.found is not none or @old_slot.is_unreadable
pub live saved = if @has_save { @slot.value.outing } else { @old_slot.value.outing }

// The page opened on a save with no game to be read in it, and no other has been saved since.
pub var has_lost_game = @saved is none and (@has_save or @has_old_save)

live is_under_way = session.age != :eight or not session.found_keepsakes.is_empty()

pub fn save(is_stand_in: Bool = false) {
  @slot.set(Saved { outing: Outing(session.home, session.game, session.body), is_stand_in })
  if not @slot.has_failed { @has_lost_game = false }
}

// Another tab may have saved a game that this one hasn't heard of, and then that's the one to play.
pub fn save_if_new() {
  if @is_under_way { return }
  @slot.read_again()
  @old_slot.read_again()
  if @saved is none { save(is_stand_in: true) }
}

// There's one puppy however many tabs are open, so that none of them saves over another's finds.
pub fn follow_other_tab() {
  outing = @saved else return

  // The other tab found no save and began again, but this one still has the game.
  if @slot.value.is_stand_in and @is_under_way { return save() }
  @has_lost_game = false
  session.take_up(outing)
}

// A tab that's frozen in the background hears of no saves, so it looks again when it's shown.
task catch_up {
  run while tab.visible

  @slot.read_again()
}
