// What a tab keeps of its game over a reload. The dough and the lines go by the recipe and the
// tosses alone, so they're worked out again.
import json { Json }
import ./game { Game, carries_on, tears_outlast_the_flight }
import ./line { tosses_in }
import ./recipe { Recipe }
import ./toss { Toss }

pub type ThrownTosses = List<Toss> where it.size <= 5

// These are the tosses of the game that another was played on from, if there is one.
pub type FollowedTosses = List<Toss> where it.size == 0 or it.size == 5

// No part has a default, so a kept game that has lost one is known to be damaged.
pub data KeptGame { recipe: Recipe, tosses: ThrownTosses, followed: FollowedTosses }
KeptGame is Json { is_saved = true }

fn KeptGame.fresh(recipe: Recipe) -> KeptGame { KeptGame { recipe, tosses: [], followed: [] } }

pub fn KeptGame.of(game: Game, followed: FollowedTosses) -> KeptGame {
  claim result.recipe == game.recipe
  claim if game.phase is :scored(_) {
    result.tosses.is_empty() and result.followed.is_empty()
  } else {
    result.tosses.size == game.tosses_made and result.followed == followed
  }

  landed = tosses_in(game.lines)
  match game.phase {
    :aiming => KeptGame { recipe: game.recipe, tosses: landed, followed }
    // A toss counts once it's thrown, or a reload could take back one that's seen to tear.
    :flying(flight) => KeptGame { recipe: game.recipe, tosses: landed + [flight.toss], followed }
    :scored(_) => KeptGame.fresh(game.recipe)
  }
}

// A game that's missing or damaged gives way to fresh Apple dough.
pub fn read_kept_game(text: Str?) -> KeptGame {
  claim if text is some(saved) and json.try_decode<KeptGame>(saved) is some(kept) {
    result == kept
  } else {
    result.recipe == :apple and result.tosses.is_empty() and result.followed.is_empty()
  }

  saved = text else return KeptGame.fresh(:apple)
  json.try_decode<KeptGame>(saved) else KeptGame.fresh(:apple)
}

pub proof fn reads_back(kept: KeptGame) { claim read_kept_game(json.encode(kept)) == kept }

// `back` is the game that the kept recipe and tosses make. The same tosses always make the same
// game, so it goes on as `game` would have without the reload.
pub proof fn a_reload_keeps_the_game(game: Game, followed: FollowedTosses, back: Game) {
  spec kept = KeptGame.of(game, followed)

  require game.phase is not :scored(_) and back.phase is not :flying(_)
  require back.recipe == kept.recipe and tosses_in(back.lines) == kept.tosses

  claim back.recipe == game.recipe and back.tosses_made == game.tosses_made
  claim if game.phase is :flying(flight) {
    tosses_in(back.lines) == tosses_in(game.lines) + [flight.toss]
  } else {
    back.phase is :aiming and back.dough == game.dough and back.lines == game.lines
  }

  // Even in mid-air, it gives no toss back, changes no line and heals no hole.
  claim carries_on(game, back)

  if game.phase is :flying(flight) { tears_outlast_the_flight(game) }
}
