// The game that's being played. No other file can change it, so these are all the ways that it does
// change, and the claims in app.stet say who may use each one.
import ./rules/game { Game, carries_on, tosses_per_game }
import ./rules/line { tosses_in }
import ./rules/recipe { Recipe }
import ./rules/replay { game_after }
import ./rules/sheet { is_one_stretch }
import ./rules/toss { Toss }
import ./tab_game

// This is what the tab had kept when the page loaded. It never changes.
pub var kept_at_load = tab_game.take_over()

pub var current = first_game()

pub live is_aiming = @current.phase is :aiming
pub live is_flying = @current.phase is :flying(_)
pub live has_just_torn = @current.has_just_torn()

// No proof can say who assigns to a var, as code that put back an earlier game would. So restart,
// throw and step each leave a copy here, and page tests compare the two after every event.
var as_last_left = @current

tested claim @current == @as_last_left

// A control that put a game back and then restarted or threw would otherwise cover its tracks.
fn check_untouched() {
  if @current != @as_last_left { panic("only restart, throw and step may change the game") }
}

pub fn first_game() -> Game {
  claim result.recipe == @kept_at_load.recipe and tosses_in(result.lines) == @kept_at_load.tosses

  game_after(@kept_at_load.recipe, @kept_at_load.tosses)
}

// The new game has these tosses already made.
pub fn restart(recipe: Recipe, made: [Toss]) {
  require made.size < tosses_per_game
  claim @current.recipe == recipe and @current.tosses_made == made.size
  claim @current.phase is :aiming and tosses_in(@current.lines) == made

  check_untouched()
  @current = game_after(recipe, made)
  @as_last_left = @current
}

// Returns false if the dough isn't in the player's hands.
pub fn throw(aim: Toss) -> Bool {
  claim carries_on(old @current, @current) and identical(@current.dough, old @current.dough)
  claim result == (old @current.phase is :aiming)
  claim if result { @current.phase is :flying(thrown) and thrown.toss == aim }
  claim @current.tosses_made == old @current.tosses_made + if result { 1 } else { 0 }

  check_untouched()
  is_thrown = @current.toss(aim)
  @as_last_left = @current
  is_thrown
}

pub fn step() {
  claim carries_on(old @current, @current) and is_one_stretch(old @current.dough, @current.dough)
  claim @current.tosses_made == old @current.tosses_made

  @current.step()
  @as_last_left = @current
}

pub fn is_half_played() -> Bool {
  claim result == (@current.phase is :flying(_) or 1 <= @current.tosses_made <= 4)

  @current.tosses_made > 0 and @current.phase is not :scored(_)
}
