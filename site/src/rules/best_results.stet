// The most points and the most stars that each recipe has earned, which may be from different
// games.
import json { Json }
import ./recipe { Recipe }
import ./score { Stars }

pub data BestResult { points: Int = 0, stars: Stars = 0 }
BestResult is Json

// The keys are the recipes' names.
pub type BestResults { by_recipe: Map<Text, BestResult> = Map() }
pub BestResults is Json

pub fn BestResults.new() -> BestResults { BestResults {} }

pub fn BestResults.of_recipe(self, recipe: Recipe) -> BestResult {
  @by_recipe.get(recipe.name) else BestResult {}
}

pub fn BestResults.raise(edit self, recipe: Recipe, earned: BestResult) {
  spec before = old @of_recipe(recipe)
  claim @of_recipe(recipe).points == max(before.points, earned.points)
  claim @of_recipe(recipe).stars == max(before.stars, earned.stars)
  claim every other: Recipe {
    other == recipe or @of_recipe(other) == (old self).of_recipe(other)
  }

  // No best is lost or goes down, even one for a recipe that this version doesn't have.
  claim every name, was in old @by_recipe {
    @by_recipe.get(name) is some(now) and now.points >= was.points and now.stars >= was.stars
  }

  edit best = @by_recipe.get_or_insert(recipe.name, BestResult {})
  best = BestResult {
    points: max(best.points, earned.points),
    stars: max(best.stars, earned.stars),
  }
}

pub fn read_best_results(text: Str) -> BestResults? {
  json.decode_saved<BestResults>(text) catch _ { return salvage(text) }
}

data UnreadResults { by_recipe: Map<Text, json.RawJson> = Map() }
UnreadResults is Json

// Each entry is read by itself, so that a damaged one costs no other recipe its best.
fn salvage(text: Str) -> BestResults? {
  unread = try json.try_decode<UnreadResults>(text)
  var found = BestResults {}
  for name, entry in unread.by_recipe {
    if json.try_decode<BestResult>(entry.text()) is some(best) { found.by_recipe[name] = best }
  }

  found
}
