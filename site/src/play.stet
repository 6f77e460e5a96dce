// The drag, and the tasks that fly a toss and read out the score.
import browser
import widgets/dialog
import ./aiming
import ./best_games
import ./bests
import ./drawing/pose { Pose, held_height }
import ./reload
import ./rules/best_game { FinishedGame }
import ./rules/flight { step_seconds }
import ./rules/geometry { Vector }
import ./rules/kept_game { KeptGame }
import ./rules/recipe { Recipe }
import ./rules/swipe { Swipe }
import ./rules/toss { Grip, Toss, is_within_reach, share }
import ./session
import ./sound

pub var drag: Swipe? = none
var seconds_since_step = 0.0
var is_calm = false
pub var is_new_best_game = false

// A reload during the last toss opens on the score, before any click has allowed sound.
pub var has_tossed_since_load = false

// This is when the player last began a game, in milliseconds on the clock that stamps events.
pub var began_at: F64? = none

// The words are marked on the table one at a time, as if someone were reading them out.
pub var words_marked = 0

pub live is_flying = session.current.phase is :flying(_)
pub live is_aiming = session.current.phase is :aiming
pub live has_just_torn = session.current.has_just_torn()
pub live toss_number = session.current.tosses_made + if @is_aiming { 1 } else { 0 }

pub live is_being_read =
  session.current.phase is :scored(result) and @words_marked < result.verdicts.size

pub live current_pose = Pose(
  session.current,
  if @is_flying { aiming.next_aim } else { aiming.aim },
  seconds_since_step: @seconds_since_step,
  is_calm: @is_calm,
)

// Asks the player first, if a new game would throw away one that's half played.
pub fn may_start() -> Bool {
  if not session.is_half_played() { return true }
  await dialog.confirm("Throw this sheet away?", accept: "Throw it away", decline: "Keep it")
}

fn keep_game() { reload.keep(KeptGame.of(session.current, aiming.followed)) }

// The game begins with fresh dough, or else plays on from one of an old game's tosses.
pub fn start(recipe: Recipe, old_tosses: List<Toss> = [], made: Size = 0) {
  claim after session.restart(_, _) returned _ { reload.keep called }

  session.restart(recipe, old_tosses[..made])
  aiming.reset(old_tosses, made)
  @drag = none
  @words_marked = 0
  @is_new_best_game = false
  @began_at = window.performance.now()
  keep_game()
}

pub fn toss_dough() {
  claim after session.throw(_) returned true { reload.keep called }

  @drag = none
  if not session.throw(aiming.aim) { return }
  keep_game()
  @has_tossed_since_load = true
  @is_calm = Window.matches_media("(prefers-reduced-motion: reduce)")
  sound.whoosh(aiming.aim.seconds_aloft(), share(aiming.aim.spin))
}

pub fn begin_drag(pointer: Int, spot: Vector) {
  claim identical(session.current, old session.current)

  if not @is_aiming or (@drag is some(other) and other.pointer != pointer) { return }
  place = @current_pose.camera().unproject(spot, held_height)
  if not is_within_reach(place, session.current.dough) { return }
  aiming.set_grip(Grip.nearest(place, session.current.dough))
  @drag = Swipe { pointer, from: spot, to: spot, aim: aiming.aim }
}

pub fn move_drag(pointer: Int, spot: Vector) {
  claim identical(session.current, old session.current)

  if edit @drag is some(held) and held.pointer == pointer {
    held.to = spot
    aiming.set_aim(held.toss() else held.aim)
  }
}

pub fn finish_drag(pointer: Int) {
  if @drag is some(held) and held.pointer == pointer {
    if held.toss() is none { cancel_drag() } else { toss_dough() }
  }
}

// A menu or another window can take the release, which the page then never hears.
pub fn lose_pointer(pointer: Int) {
  if @drag is some(held) and held.pointer == pointer { cancel_drag() }
}

pub fn cancel_drag() {
  claim identical(session.current, old session.current)

  if @drag.take() is some(held) { aiming.set_aim(held.aim) }
}

task fly {
  run while @is_flying and not reload.is_outdated

  var last_frame = await Window.next_frame()
  loop {
    now = await Window.next_frame()

    // A hidden tab gets no frames, and its dough waits in the air.
    advance(min(now - last_frame, 250.0) / 1000.0)
    last_frame = now
  }
}

fn advance(seconds: F64) {
  (was_aloft, had_torn) = (@current_pose.progress() < 1.0, @has_just_torn)
  @seconds_since_step += seconds
  while @seconds_since_step >= step_seconds {
    @seconds_since_step -= step_seconds
    session.step()
  }

  if not @is_flying { aiming.set_aim(aiming.next_aim) }
  if was_aloft and @current_pose.progress() == 1.0 { sound.flop() }
  if @has_just_torn and not had_torn { sound.rip() }
}

task finish_game {
  run while session.current.phase is :scored(_)

  :scored(result) = session.current.phase else return
  bests.record(session.current.recipe, result)
  finished = FinishedGame.of(session.current) else panic("a scored game is finished")
  @is_new_best_game = best_games.offer(session.current.recipe, finished)
  keep_game()
  for verdict in result.verdicts {
    await sleep(70ms)
    @words_marked += 1
    if verdict == :legible and @has_tossed_since_load {
      sound.chime(F64(@words_marked) / F64(result.verdicts.size))
    }
  }
}
