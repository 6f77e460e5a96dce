// Makes tosses all at once. Only a game's own methods can change it, so this takes the very steps
// that a flight on the page does.
import ./game { Game, tosses_per_game }
import ./line { tosses_in }
import ./recipe { Recipe }
import ./toss { Toss }

pub fn game_after(recipe: Recipe, tosses: [Toss]) -> Game {
  require tosses.size <= tosses_per_game
  claim result.recipe == recipe and result.tosses_made == tosses.size
  claim if tosses.size < tosses_per_game {
    result.phase is :aiming
  } else {
    result.phase is :scored(_)
  }

  claim tosses_in(result.lines) == tosses

  var game = Game(recipe)
  for made, toss in tosses {
    _ = game.toss(toss)
    while game.phase is :flying(_) {
      invariant if game.phase is :flying(flight) {
        flight.toss == toss and tosses_in(game.lines) == tosses[..made]
      } else {
        tosses_in(game.lines) == tosses[..made + 1]
      }

      game.step()
    }
  }

  game
}

// So it makes no difference whether the tosses were made here or by hand.
pub proof fn same_tosses_make_the_same_game(one: Game, other: Game) {
  require one.recipe == other.recipe and tosses_in(one.lines) == tosses_in(other.lines)
  require one.phase is not :flying(_) and other.phase is not :flying(_)
  claim one.dough == other.dough and one.lines == other.lines
  claim one.tosses_made == other.tosses_made and one.phase == other.phase
}
