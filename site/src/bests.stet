// The best results for each recipe, which the browser keeps.
import json { Json }
import storage
import ./rules/recipe { Recipe }
import ./rules/score { Score, Stars }

pub data Best { points: Int = 0, stars: Stars = 0 }
Best is Json

// The keys are the recipes' names.
data Bests { by_recipe: Map<Text, Best> = Map() }
Bests is Json

fn Bests.of_recipe(self, recipe: Recipe) -> Best { @by_recipe.get(recipe.name) else Best {} }

fn Bests.raise(edit self, recipe: Recipe, earned: Best) {
  spec before = old @of_recipe(recipe)
  claim @of_recipe(recipe).points == max(before.points, earned.points)
  claim @of_recipe(recipe).stars == max(before.stars, earned.stars)
  claim every other: Recipe {
    other == recipe or @of_recipe(other) == (old self).of_recipe(other)
  }

  // No best is lost or goes down, even one for a recipe that this version doesn't have.
  claim every name, was in old @by_recipe {
    @by_recipe.get(name) is some(now) and now.points >= was.points and now.stars >= was.stars
  }

  edit best = @by_recipe.get_or_insert(recipe.name, Best {})
  best = Best { points: max(best.points, earned.points), stars: max(best.stars, earned.stars) }
}

fn read_bests(text: Str) -> Bests? {
  json.decode_saved<Bests>(text) catch _ { return salvage(text) }
}

data UnreadBests { by_recipe: Map<Text, json.RawJson> = Map() }
UnreadBests is Json

// Each entry is read by itself, so that a damaged one costs no other recipe its best.
fn salvage(text: Str) -> Bests? {
  unread = try json.try_decode<UnreadBests>(text)
  var found = Bests {}
  for name, entry in unread.by_recipe {
    if json.try_decode<Best>(entry.text()) is some(best) { found.by_recipe[name] = best }
  }

  found
}

live saved = storage.slot("bests", Bests {}, from_text: read_bests)

pub fn best_for(recipe: Recipe) -> Best { @saved.value.of_recipe(recipe) }

pub fn record(recipe: Recipe, result: Score) {
  earned = Best { points: result.points(), stars: result.stars() }
  @saved.change(it => it.raise(recipe, earned))
}
