// Which agent each name, record and note in this browser belongs to. The page keeps to these words.
//
// - A *name* is text that someone typed, or is shown. An agent may have had several.
// - A name's *key* is what `key_of` makes of it. Two names match if they have the same key.
// - An agent's *home* is the one key that their record, note and rename are saved under. It's the
//   key of their original name, and all their names lead to it.
// - A *stored key* is one that a record or a note is really under. Most are homes.
// - A *former key* is a stored key that isn't its agent's home. It was saved when a key kept a
//   name's own spacing or kind of i, or before a file showed two agents to be one. What's under it
//   is joined to the agent's own record as that's read, and moves home at their next save.
import ../rules/agents { Agent }
import ../rules/combining { Stored }
import ../rules/names { key_of }
import ../rules/renaming { Directory }
import ./saved_names
import ./saved_notes
import ./saved_records

pub live directory = Directory.of(saved_records.namings + saved_names.all)

// By their homes, for each agent who has a record that can be read.
pub live original_names = Map.of(saved_records.original_names, name => (home_of(name), name))

pub live stored_keys = Set.of(saved_records.keys + saved_notes.keys).keys()

live former_keys_by_home = @stored_keys
  .filter(stored_key => home_for_stored(stored_key) != stored_key)
  .sorted()
  .group_by(stored_key => home_for_stored(stored_key))

pub fn home_of(name: Str) -> Text { @directory.home_of(key_of(name)) }

pub fn home_for_stored(stored_key: Str) -> Text { home_of(name_under(stored_key)) }

// Where there's no record that can be read, the key has to do for a name.
pub fn name_under(stored_key: Str) -> Text {
  saved_records.original_name_at(stored_key) else stored_key
}

// What to call the agent, whose key may be all that's left if their record is lost or damaged.
pub fn shown_name_at(key: Str) -> Text {
  @directory.naming_of(key_of(key))?.name else copy @original_names.get(key) else key
}

pub fn former_keys(home: Str) -> List<Text> { @former_keys_by_home.get(home) else [] }

// Whether this browser has a record, a note or a rename for it.
pub fn is_known(home: Str) -> Bool {
  @stored_keys.has(home) or @former_keys_by_home.has(home) or @directory.naming_of(home) is not none
}

// What's under an agent's home, and what's under each of their former keys.
pub fn stored_for(name: Str) -> (Stored, List<Stored>) {
  home = home_of(name)
  var own = stored_under(home, name)
  own.record.naming = @directory.naming_of(home)
  (own, former_keys(home).map(former_key => stored_under(former_key, name)))
}

fn stored_under(key: Str, name: Str) -> Stored {
  Stored { record: record_under(key, name), note: saved_notes.get(key) }
}

// If a new record takes the place of one that can't be read, only a note can show that it had no
// hold.
fn record_under(key: Str, name: Str) -> Agent {
  if saved_records.get(key) is some(saved) { return saved }
  var agent = Agent.stranger(name)
  agent.expects_note = saved_records.unreadable_keys.has(key)
  agent
}
