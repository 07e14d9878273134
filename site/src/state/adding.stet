// Adding one agent's results from a file to their record in this browser.
import ../rules/agents { Agent }
import ../rules/combining { added_agents, added_results }
import ../rules/notes { Note }
import ../rules/results { Gain, Results, has_no_blank_name }
import ./clock
import ./homes { home_of }
import ./saved_names
import ./saved_notes
import ./saved_records
import ./saving
import ./team

pub fn add(handed: Results, edition: Str) -> Gain {
  proved require has_no_blank_name(handed)

  clock.catch_up()
  names = names_here(handed)
  (home, parts) = (home_of(names[0]), names.map(name => team.judged_record(name)))
  here = added_agents(parts[0], parts[1..])
  whole = added_results(here, handed)
  if not saved_records.is_saved or not saved_records.has_exactly(home, whole) {
    saving.change(names[0], agent => agent = added_results(added_agents(agent, parts[1..]), handed))
  }

  // A record that's still on disk under a former key would only miss the note under that.
  if has_new_clearing(whole, parts) and not finds_new_note(handed.name, whole, parts) {
    for former_key in homes.former_keys(home) { saved_notes.remove(former_key) }
  }

  Gain.of(here, parts.map(part => part.shown_name()), handed, edition)
}

pub fn has_note(name: Str) -> Bool { saved_notes.has(home_of(name)) }

// A name for each agent here who has one of the names in these results, or else a new agent's.
fn names_here(handed: Results) -> List<Text> {
  known = Set.of(handed.keys().map(key => homes.directory.home_of(key)))
    .keys()
    .filter(home => homes.is_known(home))

  if known.is_empty() { return [handed.name] }
  known.map(home => if home == home_of(handed.name) {
    handed.name
  } else {
    homes.shown_name_at(home)
  })
}

// Whether the whole has a recent clearing that any of the agents who make it up lacked.
fn has_new_clearing(whole: Agent, parts: [Agent]) -> Bool {
  note = Note.about(whole, clock.now)
  parts.any(part => not Note.about(part, clock.now).includes(note))
}

// Whether each part would find the new note after a reload, even if the record isn't saved. If
// there are several, that takes the rename which links them.
fn finds_new_note(name: Str, whole: Agent, parts: [Agent]) -> Bool {
  has_note(name) and (parts.size == 1 or saved_names.all.any(naming => naming == whole.naming))
}
