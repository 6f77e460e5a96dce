// The game that the browser keeps for this tab alone, so that it outlasts a reload.
import json
import ./rules/kept_game { KeptGame, read_kept_game }

const key = "game"

// This is what was kept when the page loaded.
pub var found = read_kept_game(Storage.get(:session, key))

pub fn keep(game: KeptGame) {
  // An older game that stayed there would give back a toss, or a sheet that was thrown away.
  if not Storage.set(:session, key, json.encode(game)) { _ = Storage.set(:session, key, none) }
}
