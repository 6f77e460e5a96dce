// Makes tosses all at once. Only a game's own methods can change it, so this takes the very steps
// that a flight on the page does.
import ./game { Game, tosses_per_game }
import ./recipe { Recipe }
import ./toss { Toss }

pub fn game_after(recipe: Recipe, tosses: [Toss]) -> Game {
  require tosses.size < tosses_per_game
  claim result.recipe == recipe and result.tosses_made == tosses.size and result.phase is :aiming
  claim result.tosses() == tosses

  var game = Game(recipe)
  for made, toss in tosses {
    invariant game.recipe == recipe and game.phase is :aiming and game.tosses() == tosses[..made]

    _ = game.toss(toss)
    while game.phase is :flying(_) {
      invariant game.recipe == recipe and game.tosses_made == made + 1
      invariant if game.phase is :flying(flight) {
        flight.toss == toss and game.tosses() == tosses[..made]
      } else {
        game.tosses() == tosses[..made + 1]
      }

      game.step()
    }
  }

  game
}
