// The best game of each recipe, which the browser keeps.
import storage
import ./rules/best_game { BestGame, FinishedGame, read_best_game }
import ./rules/recipe { Recipe }

// Each is saved apart from the others and from the best results, so damage to one costs only that.
live apple = storage.slot("best-game-apple", BestGame(), from_text: read_best_game(:apple, _))
live cheese = storage.slot("best-game-cheese", BestGame(), from_text: read_best_game(:cheese, _))
live cherry = storage.slot("best-game-cherry", BestGame(), from_text: read_best_game(:cherry, _))

pub fn best_game_for(recipe: Recipe) -> FinishedGame? {
  match recipe {
    :apple => @apple.value.game
    :cheese => @cheese.value.game
    :cherry => @cherry.value.game
  }
}

// Returns whether it became the best game. It's compared with what any tab has saved by now.
pub fn offer(recipe: Recipe, finished: FinishedGame) -> Bool {
  match recipe {
    :apple => @apple.change(it => it.offer(finished))
    :cheese => @cheese.change(it => it.offer(finished))
    :cherry => @cherry.change(it => it.offer(finished))
  }
}
