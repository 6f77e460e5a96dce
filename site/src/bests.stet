// The best results for each recipe, which the browser keeps.
import json { Json }
import storage
import ./rules/recipe { Recipe }
import ./rules/score { Score, Stars }

pub data Best { points: Int = 0, stars: Stars = 0 }
Best is Json

// The keys are the recipes' names.
data Bests { by_recipe: Map<Text, Best> = Map() }
Bests is Json

live saved = storage.slot("bests", Bests {})

pub fn best_for(recipe: Recipe) -> Best { @saved.value.by_recipe.get(recipe.name) else Best {} }

pub fn record(recipe: Recipe, result: Score) {
  (points, stars) = (result.points(), result.stars())
  @saved.change(it => {
    edit best = it.by_recipe.get_or_insert(recipe.name, Best {})
    best = Best { points: max(best.points, points), stars: max(best.stars, stars) }
  })
}
