// What the browser keeps of finished games, for all its tabs: each recipe's best result, and its
// best game. rules/best_results.stet and rules/best_game.stet say what counts as better.
import storage
import ./rules/best_game { BestGame, FinishedGame, read_best_game }
import ./rules/best_results { BestResult, BestResults, read_best_results }
import ./rules/game { Game }
import ./rules/recipe { Recipe }

live results = storage.slot("bests", BestResults(), from_text: read_best_results)

// Each is saved apart from the others and from the best results, so damage to one costs only that.
live apple_game = storage.slot("best-game-apple", BestGame(), from_text: read_best_game(:apple, _))

live cheese_game =
  storage.slot("best-game-cheese", BestGame(), from_text: read_best_game(:cheese, _))

live cherry_game =
  storage.slot("best-game-cherry", BestGame(), from_text: read_best_game(:cherry, _))

// The game that's just been scored became its recipe's best. That's news until the next one begins.
pub var is_new_best_game = false

pub fn result_for(recipe: Recipe) -> BestResult { @results.value.of_recipe(recipe) }

pub fn game_for(recipe: Recipe) -> FinishedGame? {
  match recipe {
    :apple => @apple_game.value.game
    :cheese => @cheese_game.value.game
    :cherry => @cherry_game.value.game
  }
}

// The game is compared with what any tab has saved by now.
pub fn record(scored: Game) {
  recipe = scored.recipe
  finished = FinishedGame.of(scored) else panic("only a scored game can be a best")
  earned = BestResult { points: finished.points, stars: finished.stars }
  @results.change(it => it.raise(recipe, earned))
  @is_new_best_game = match recipe {
    :apple => @apple_game.change(it => it.offer(finished))
    :cheese => @cheese_game.change(it => it.offer(finished))
    :cherry => @cherry_game.change(it => it.offer(finished))
  }
}

pub fn clear_news() { @is_new_best_game = false }
