// The agents' records, as the browser keeps them, each under a stored key (see homes.stet). This
// kind of storage holds a lot, but only says later whether a write worked. Until then, or if it
// didn't, the tab goes on with its own copy.
import json
import storage
import ../rules/agents { Agent }
import ../rules/names { tidy }

live records = storage.records<Agent>("agents")

// The records that this tab has changed since all of them were last on disk.
pub var changed_keys = Set<Text>()

pub live is_loading = @records.is_loading
pub live is_unavailable = @records.is_unavailable
pub live is_saved = @records.is_saved
pub live has_failed = @records.has_failed
pub live unreadable_keys = @records.unreadable
pub live keys = @records.all.keys() + @unreadable_keys

pub live original_names = @records.all.map((_, agent) => tidy(agent.original_name))

pub live namings =
  @records.all.map((_, agent) => agent.naming).filter_map(naming => naming?.as_read())

pub fn get(key: Str) -> Agent? { @records.all.get(key) }

// These two spare a caller the copy that `get` makes of every answer.
pub fn original_name_at(key: Str) -> Text? { @records.all.get(key)?.original_name }

pub fn has_exactly(key: Str, agent: Agent) -> Bool { @records.all.get(key) == agent }

// Whose records are from before there were notes, or have never had one saved.
pub fn names_without_notes() -> List<Text> {
  @records.all.values().filter(agent => not agent.expects_note).map(agent => agent.original_name)
}

// What's really on disk, which another tab may have saved while this one has its own copy.
pub fn read_from_disk(key: Str) -> Agent? {
  :found(file) = await Storage.get_file("agents/{key}") else return none
  json.try_decode<Agent>(try await Files.read_text(file))
}

// Only saving.stet calls these two, since a record has to be saved after its note.
pub fn save(home: Str, take agent: Agent) {
  if @records.is_saved { @changed_keys.clear() }
  @changed_keys.add(home)
  @records.set(home, agent)
}

pub fn remove(key: Str) {
  if @records.all.has(key) or @unreadable_keys.has(key) { @records.remove(key) }
}
