// The agents' notes, as the browser keeps them, under the same keys as their records.
// rules/notes.stet says what they're for.
import ../rules/notes { Note }
import ./shelves { shelf }

live stored = shelf<Note>(:local, "note/")

pub live keys = @stored.all.keys()

pub fn has(key: Str) -> Bool { @stored.all.has(key) }

pub fn get(key: Str) -> Note? { @stored.all.get(key) }

// Unlike `get`, this sees a write by another tab that this one hasn't heard of yet.
pub fn read(key: Str) -> Note? { @stored.read(key) }

// Returns false if the note couldn't be saved. It then removes the old one, which would vouch for a
// record that lacks the latest clearing.
pub fn save(key: Str, note: Note) -> Bool {
  claim if not result { remove(key) called }

  is_saved = (read(key) is some(kept) and kept.includes(note))
    or @stored.write(key, note)
    or (read(key) is some(older) and older.includes(note.without_stamps()))
  if not is_saved { remove(key) }
  @stored.read_one_again(key)
  is_saved
}

pub fn remove(key: Str) { @stored.remove(key) }
