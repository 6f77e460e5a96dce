// A tab has one game, however the player comes back to it: by a reload, a link, Back or Forward.
// It's saved in the tab's session storage, and each visit to the page takes it over from the last.
//
// That's enough for a reload. After the other ways, the browser could bring an old game back, and
// there are three defenses against that. They act in this order:
//
// 1. The note is for a page that loads with an old copy of the session storage, as it can in
//    Chromium after another site. A visit leaves a note of its game as it ends (`leave_note`), and
//    the next one goes by that before it reads the storage (`catch_up`).
// 2. The message is for an earlier visit that waits in the back/forward cache, with the game that
//    it had. Once a visit has loaded, it sends one, and Chromium drops the earlier visits. Going
//    back to one then loads it afresh (`evict_earlier_visits`).
// 3. The forced reload is for a browser that keeps an earlier visit in spite of the message. When
//    that's shown again, it catches up by the note too, and reloads if the game has changed since
//    it left (`reload_if_outdated`).
import browser
import json
import ./aiming
import ./handover
import ./rules/kept_game { KeptGame, read_kept_game }
import ./session

const key = "game"

// If another visit has played on, this one does nothing more but wait to be reloaded.
pub var is_outdated = false

var text_on_leaving: Text? = none

// Brings the storage up to date, and returns the game that this visit begins with.
pub fn take_over() -> KeptGame {
  catch_up()
  read_kept_game(read_text())
}

pub fn save() {
  write_text(json.encode(KeptGame.of(session.current, aiming.followed)))
}

fn read_text() -> Text? { Storage.get(:session, key) }

fn write_text(text: Str?) {
  // An older game that stayed there would give back a toss, or a sheet that was thrown away.
  if not Storage.set(:session, key, text) { _ = Storage.set(:session, key, none) }
}

fn leave_note() {
  @text_on_leaving = read_text()
  handover.write_note(@text_on_leaving)
}

fn catch_up() {
  handover.throw_out_old_notes()
  if handover.take_note() is some(note) {
    if note.is_newer_than_session() { write_text(note.game) }
  } else {
    // This tab is new, or it's a duplicate of one that's still open and so has left no note.
    handover.name_tab()
  }
}

task evict_earlier_visits {
  visits = BroadcastChannel("visits") catch _ { return }
  visits.post_message(none)

  // A channel that nobody listens to may be collected.
  visits.on_message(_ => {})
}

fn reload_if_outdated() {
  catch_up()
  if read_text() == @text_on_leaving { return }
  @is_outdated = true
  window.location.reload()
}

task come_and_go {
  // The next page may start before this one is hidden, and this one may play on until then.
  window.on_beforeunload(_ => leave_note())
  window.on_pagehide(_ => leave_note())
  window.on_pageshow(event => if event.persisted { reload_if_outdated() })
}
