// The agents' notes, as the browser keeps them. rules/notes.stet says what they're for. They're in
// another kind of storage than the records, and one that says at once whether a write worked.
import json
import storage
import tab
import ../rules/notes { Note }

const prefix = "note/"

// These are under the same keys as the records. A note that can't be read counts as missing.
pub var all = read_all()

live other_tabs = storage.watch(prefix, on.outside_change: read_again())

// A tab that the browser has frozen hears nothing.
task catch_up {
  run while tab.visible

  read_again()
}

// Returns false if the note couldn't be saved. It then removes the old one, which would vouch for a
// record that lacks the latest clearing.
pub fn save(key: Str, note: Note) -> Bool {
  claim if not result { remove(key) called }

  is_saved = (read(key) is some(kept) and kept.includes(note))
    or Storage.set(:local, "{prefix}{key}", json.encode(note))
    or (read(key) is some(older) and older.includes(note.without_stamps()))
  if not is_saved { remove(key) }
  if read(key) is some(kept) { @all[key] = kept } else { _ = @all.swap_remove(key) }
  is_saved
}

pub fn remove(key: Str) {
  _ = Storage.set(:local, "{prefix}{key}", none)
  _ = @all.swap_remove(key)
}

// This asks the browser itself, since `all` may not have heard of another tab's write yet.
pub fn read(key: Str) -> Note? {
  json.try_decode<Note>(try Storage.get(:local, "{prefix}{key}"))
}

fn read_all() -> Map<Text, Note> {
  var found = Map<Text, Note>()
  for stored in Storage.keys(:local) {
    key = stored.strip_prefix(prefix) else continue
    if read(key) is some(note) { found[key] = note }
  }

  found
}

fn read_again() { @all = read_all() }
