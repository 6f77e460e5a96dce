// The game that the browser keeps for this tab alone, so that it outlasts a reload. Each visit that
// the tab makes to this page takes it over from the one before.
import browser
import json
import ./handover
import ./rules/kept_game { KeptGame, read_kept_game }

const key = "game"

// This is what was kept when the page loaded.
pub var found = read_kept_game(arrive())

// If another visit has played on, this one does nothing more but wait to be reloaded.
pub var is_outdated = false

var kept_on_leaving: Text? = none

pub fn keep(game: KeptGame) { store(json.encode(game)) }

fn store(text: Str?) {
  // An older game that stayed there would give back a toss, or a sheet that was thrown away.
  if not Storage.set(:session, key, text) { _ = Storage.set(:session, key, none) }
}

// Returns the text of the tab's game.
fn arrive() -> Text? {
  if handover.collect() is some(newer) { store(newer.game) }
  Storage.get(:session, key)
}

fn leave() {
  @kept_on_leaving = Storage.get(:session, key)
  handover.leave(@kept_on_leaving)
}

// Back and Forward bring a page out of the browser's cache just as it was left, with its old game.
// Chromium drops a cached page that's sent a message, and so loads it afresh.
task evict_earlier_visits {
  visits = BroadcastChannel("visits") catch _ { return }
  visits.post_message(none)

  // A channel that nobody listens to may be collected.
  visits.on_message(_ => {})
}

task come_and_go {
  // The next page may start before this one is hidden, and this one may play on until then.
  window.on_beforeunload(_ => leave())
  window.on_pagehide(_ => leave())

  // Another browser may keep an earlier visit in spite of the message.
  window.on_pageshow(event => {
    if event.persisted and arrive() != @kept_on_leaving {
      @is_outdated = true
      window.location.reload()
    }
  })
}
