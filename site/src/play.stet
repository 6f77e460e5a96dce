// Starting a game, making a toss, and finishing and reading out the score.
import browser
import widgets/dialog
import ./aiming
import ./best_games
import ./bests
import ./dragging
import ./flying
import ./reload
import ./rules/best_game { FinishedGame }
import ./rules/kept_game { KeptGame }
import ./rules/recipe { Recipe }
import ./rules/toss { Toss }
import ./session
import ./sound

pub var is_new_best_game = false

// A reload during the last toss opens on the score, before any click has allowed sound.
pub var has_tossed_since_load = false

// This is when the player last began a game, in milliseconds on the clock that stamps events.
pub var began_at: F64? = none

// The words are marked on the table one at a time, as if someone were reading them out.
pub var words_marked = 0

pub live is_being_read =
  session.current.phase is :scored(result) and @words_marked < result.verdicts.size

// Asks the player first, if a new game would throw away one that's half played.
pub fn may_start() -> Bool {
  if not session.is_half_played() { return true }
  await dialog.confirm("Throw this sheet away?", accept: "Throw it away", decline: "Keep it")
}

fn keep_game() { reload.keep(KeptGame.of(session.current, aiming.followed)) }

// The game begins with fresh dough, or else plays on from one of an old game's tosses.
pub fn start(recipe: Recipe, old_tosses: List<Toss> = [], made: Size = 0) {
  claim after session.restart(_, _) returned _ { reload.keep called }

  session.restart(recipe, old_tosses[..made])
  aiming.reset(old_tosses, made)
  dragging.end()
  @words_marked = 0
  @is_new_best_game = false
  @began_at = window.performance.now()
  keep_game()
}

pub fn toss_dough() {
  claim after session.throw(_) returned true { reload.keep called }

  dragging.end()
  if not session.throw(aiming.aim) { return }
  keep_game()
  @has_tossed_since_load = true
  flying.take_off(aiming.aim)
}

pub fn finish_drag(pointer: Int) {
  if dragging.drag is some(held) and held.pointer == pointer {
    if held.toss() is none { dragging.cancel() } else { toss_dough() }
  }
}

task finish_game {
  run while session.current.phase is :scored(_)

  :scored(result) = session.current.phase else return
  bests.record(session.current.recipe, result)
  finished = FinishedGame.of(session.current) else panic("a scored game is finished")
  @is_new_best_game = best_games.offer(session.current.recipe, finished)
  keep_game()
  for verdict in result.verdicts {
    await sleep(70ms)
    @words_marked += 1
    if verdict == :legible and @has_tossed_since_load {
      sound.chime(F64(@words_marked) / F64(result.verdicts.size))
    }
  }
}
