// The game that the browser keeps for this tab alone, so that it outlasts a reload. Each visit that
// the tab makes to this page takes it over from the one before.
import browser
import json
import ./rules/kept_game { KeptGame, read_kept_game }

const key = "game"

// This is what was kept when the page loaded.
pub var found = read_kept_game(Storage.get(:session, key))

// If another visit has played on, this one does nothing more but wait to be reloaded.
pub var is_outdated = false

var kept_on_leaving: Text? = none

pub fn keep(game: KeptGame) {
  // An older game that stayed there would give back a toss, or a sheet that was thrown away.
  if not Storage.set(:session, key, json.encode(game)) { _ = Storage.set(:session, key, none) }
}

// Back and Forward bring a page out of the browser's cache just as it was left, with its old game.
// Chromium drops a cached page that's sent a message, and so loads it afresh. Nothing less will do
// there, since a cached page can keep an old copy of the storage too, even over a reload.
task evict_earlier_visits {
  visits = BroadcastChannel("visits") catch _ { return }
  visits.post_message(none)

  // A channel that nobody listens to may be collected.
  visits.on_message(_ => {})
}

// This is for a browser that keeps the page all the same.
task reload_if_outdated {
  window.on_pagehide(_ => @kept_on_leaving = Storage.get(:session, key))
  window.on_pageshow(event => {
    if event.persisted and Storage.get(:session, key) != @kept_on_leaving {
      @is_outdated = true
      window.location.reload()
    }
  })
}
