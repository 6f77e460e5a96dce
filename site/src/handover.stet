// Chromium has a copy of a tab's session storage in each process that the tab has used, and doesn't
// bring the others up to date. It does do that for local storage. So a visit that ends leaves the
// kept game's text in a note there, and the tab's next visit collects it.
import json { Json }
import uuid

const stub_key = "handover"
const note_prefix = "handover-"

// Nobody collects a closed tab's note.
const note_life = 24h

// The stub is in the session storage. Times are in milliseconds since 1970.
data Stub { note_key: Text, left_at: Int }
Stub is Json { is_saved = true }

pub data Note { game: Text?, left_at: Int }
Note is Json { is_saved = true }

fn read_stub() -> Stub? { json.try_decode<Stub>(try Storage.get(:session, stub_key)) }

fn read_note(key: Str) -> Note? { json.try_decode<Note>(try Storage.get(:local, key)) }

pub fn leave(game: Str?) {
  stub = read_stub() else return
  left_at = Clock.now().ms()
  _ = Storage.set(:session, stub_key, json.encode(Stub { ..stub, left_at }))
  _ = Storage.set(:local, stub.note_key, json.encode(Note { game, left_at }))
}

// Returns the last visit's note, if it's newer than this page's copy of the session storage.
pub fn collect() -> Note? {
  throw_out_old_notes()
  if read_stub() is some(stub) and read_note(stub.note_key) is some(note) {
    _ = Storage.set(:local, stub.note_key, none)
    return if note.left_at > stub.left_at { note } else { none }
  }

  // This tab is new, or it's a duplicate of one that's still open and so has left no note.
  fresh = Stub { note_key: "{note_prefix}{uuid.v4(Random.bytes(16))}", left_at: 0 }
  _ = Storage.set(:session, stub_key, json.encode(fresh))
  none
}

fn throw_out_old_notes() {
  oldest = (Clock.now() - note_life).ms()
  for key in Storage.keys(:local) {
    if not key.starts_with(note_prefix) { continue }
    if read_note(key) is some(note) and note.left_at >= oldest { continue }
    _ = Storage.set(:local, key, none)
  }
}
