// What a tab keeps of its game over a reload. The dough and the lines go by the recipe and the
// tosses alone, so they're worked out again.
import json { Json }
import ./game { Game }
import ./line { tosses_in }
import ./recipe { Recipe }
import ./toss { Toss }

pub type ThrownTosses = List<Toss> where it.size <= 5

// These are the tosses of the game that another was played on from, if there is one.
pub type FollowedTosses = List<Toss> where it.size == 0 or it.size == 5

// No part has a default, so a kept game that has lost one is known to be damaged.
pub data KeptGame { recipe: Recipe, tosses: ThrownTosses, followed: FollowedTosses }
KeptGame is Json { is_saved = true }

fn KeptGame.fresh(recipe: Recipe) -> KeptGame { KeptGame { recipe, tosses: [], followed: [] } }

pub fn KeptGame.of(game: Game, followed: FollowedTosses) -> KeptGame {
  landed = tosses_in(game.lines)
  match game.phase {
    :aiming => KeptGame { recipe: game.recipe, tosses: landed, followed }
    // A toss counts once it's thrown, or a reload could take back one that's seen to tear.
    :flying(flight) => KeptGame { recipe: game.recipe, tosses: landed + [flight.toss], followed }
    :scored(_) => KeptGame.fresh(game.recipe)
  }
}

// A game that's missing or damaged gives way to fresh Apple dough.
pub fn read_kept_game(text: Str?) -> KeptGame {
  json.try_decode<KeptGame>(text else "") else KeptGame.fresh(:apple)
}

// Returns what the sliders hold, or none if the game has no toss to go by.
pub fn KeptGame.aim(self) -> Toss? {
  if @followed.get(@tosses.size) is some(next) { next } else { @tosses.last() }
}
