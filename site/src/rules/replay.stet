// Makes tosses all at once. Only a game's own methods can change it, so this takes the very steps
// that a flight on the page does.
import ./game { Game, tosses_per_game }
import ./recipe { Recipe }
import ./toss { Toss }

pub fn game_after(recipe: Recipe, tosses: [Toss]) -> Game {
  require tosses.size < tosses_per_game
  claim result.recipe == recipe and result.tosses_made == tosses.size and result.phase is :aiming
  claim result.tosses() == tosses

  var game = Game(recipe)
  for toss in tosses {
    _ = game.toss(toss)
    while game.phase is :flying(_) { game.step() }
  }

  game
}
