// The three moves of a game: starting it, tossing and finishing it. Each tells the other parts of
// the page what has happened.
import widgets/dialog
import ./aiming
import ./double_press
import ./dragging
import ./flying
import ./marking
import ./rules/recipe { Recipe }
import ./rules/toss { Toss }
import ./saved_bests
import ./session
import ./tab_game

// Asks the player first, if a new game would throw away one that's half played.
pub fn may_start() -> Bool {
  if not session.is_half_played() { return true }
  await dialog.confirm("Throw this sheet away?", accept: "Throw it away", decline: "Keep it")
}

// The game begins with fresh dough, or else plays on from one of an old game's tosses.
pub fn start(recipe: Recipe, old_tosses: List<Toss> = [], made: Size = 0) {
  claim after session.restart(_, _) returned _ { tab_game.save called }

  session.restart(recipe, old_tosses[..made])
  aiming.reset(old_tosses, made)
  dragging.end()
  marking.reset()
  saved_bests.clear_news()
  double_press.start_timing()
  tab_game.save()
}

pub fn toss_dough() {
  claim after session.throw(_) returned true { tab_game.save called }

  dragging.end()
  if not session.throw(aiming.aim) { return }
  tab_game.save()
  flying.take_off(aiming.aim)
}

pub fn finish_drag(pointer: Int) {
  if dragging.drag is some(held) and held.pointer == pointer {
    if held.toss() is none { dragging.cancel() } else { toss_dough() }
  }
}

task finish_game {
  run while session.current.phase is :scored(_)

  saved_bests.record(session.current)
  tab_game.save()
}
