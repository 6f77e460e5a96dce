// Chromium has a copy of a tab's session storage in each process that the tab has used, and doesn't
// bring the others up to date. It does do that for local storage. So a visit that ends leaves the
// kept game's text in a note there, and the tab's next visit takes it. tab_game.stet says when.
import json { Json }
import uuid

const stub_key = "handover"
const note_prefix = "handover-"

// Nobody takes a closed tab's note.
const note_life = 24h

// The stub is in the session storage, and says where the tab's note goes and when it was last
// written. Times are in milliseconds since 1970.
data Stub { note_key: Text, left_at: Int }
Stub is Json { is_saved = true }

pub data Note { game: Text?, left_at: Int }
Note is Json { is_saved = true }

fn read_stub() -> Stub? { json.try_decode<Stub>(try Storage.get(:session, stub_key)) }

fn read_note(key: Str) -> Note? { json.try_decode<Note>(try Storage.get(:local, key)) }

pub fn write_note(game: Str?) {
  stub = read_stub() else return
  left_at = Clock.now().ms()
  _ = Storage.set(:session, stub_key, json.encode(Stub { ..stub, left_at }))
  _ = Storage.set(:local, stub.note_key, json.encode(Note { game, left_at }))
}

// Takes the last visit's note out of the storage, if it left one.
pub fn take_note() -> Note? {
  stub = try read_stub()
  note = try read_note(stub.note_key)
  _ = Storage.set(:local, stub.note_key, none)
  note
}

// The stub is as old as the rest of this page's copy of the session storage.
pub fn Note.is_newer_than_session(self) -> Bool {
  read_stub() is some(stub) and @left_at > stub.left_at
}

// Gives this tab's notes a key that no other tab has.
pub fn name_tab() {
  fresh = Stub { note_key: "{note_prefix}{uuid.v4(Random.bytes(16))}", left_at: 0 }
  _ = Storage.set(:session, stub_key, json.encode(fresh))
}

pub fn throw_out_old_notes() {
  oldest = (Clock.now() - note_life).ms()
  for key in Storage.keys(:local) {
    if not key.starts_with(note_prefix) { continue }
    if read_note(key) is some(note) and note.left_at >= oldest { continue }
    _ = Storage.set(:local, key, none)
  }
}
