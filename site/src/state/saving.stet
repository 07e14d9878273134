// Changing an agent's record, so that a hold outlasts any save that fails, in this tab or another.
import page
import storage
import tab
import ../rules/agents { Agent, settled }
import ../rules/combining { joined_in_browser, merged_copies, restored_from_note }
import ../rules/names { tidy }
import ../rules/notes { Note }
import ./clock
import ./homes { home_of }
import ./saved_names
import ./saved_notes
import ./saved_records

// Every change to a record goes through here. Any of the agent's names will do.
pub fn change(name: Str, make_change: fn(edit Agent)) {
  // The record on disk may have answers that this tab hasn't seen.
  if saved_records.is_unavailable { return }

  clock.catch_up()
  home = home_of(name)
  var agent = record_to_change(homes.original_names.get(home) else tidy(name))
  make_change(edit agent)
  write(home, settled(agent))
}

// Saves the record as it stands, which stamps it, joins what's under former keys, and renews its
// note.
pub fn save(name: Str) {
  change(name, _ => {})
}

fn record_to_change(original_name: Str) -> Agent {
  (own, others) = homes.stored_for(original_name)
  var agent = joined_in_browser(own, others, clock.now)
  if agent.desk.is_empty() { agent.desk = page.uuid() }
  agent
}

fn write(home: Str, take agent: Agent) {
  claim before saved_records.save(key, _) { saved_notes.save(key: key) called }

  if agent.naming is some(naming) { saved_names.back_up(home, naming) }
  saved_records.save(home, after_saving_note(home, agent))

  // These go in the same write, or not at all. Their notes stay, in case it fails.
  for former_key in homes.former_keys(home) { saved_records.remove(former_key) }
}

// Returns the record that's to be saved beside it. While the note can't be saved, its absence keeps
// the hold, and the record needs no stand-in.
fn after_saving_note(home: Str, take agent: Agent) -> Agent {
  var restored = restored_from_note(agent, saved_notes.read(home), clock.now)
  if not saved_notes.save(home, Note.about(restored, clock.now)) { return agent }
  restored.expects_note = true
  restored
}

// Anyone's clearing may come in a file once storage is full, and then a note has to be there to
// remove.
task give_everyone_a_note {
  run while not saved_records.is_loading

  for name in saved_records.names_without_notes() { save(name) }
}

live other_tabs = storage.watch("agents/", on.outside_change: take_in_other_tabs_saves())

// A tab that the browser has frozen hears nothing, and one whose read was refused changes nothing.
task catch_up {
  run while tab.visible and not saved_records.is_unavailable

  take_in_other_tabs_saves()
}

// A copy that couldn't be saved is written with the next save of any record. So it has to gain
// whatever other tabs save in the meantime.
action take_in_other_tabs_saves() {
  queue if running

  if saved_records.is_saved { return }
  for home in saved_records.changed_keys.keys() {
    saved = await saved_records.read_from_disk(home) else continue
    if saved_records.get(home) is some(unsaved)
        and settled(merged_copies(saved, unsaved)) != unsaved {
      change(saved.original_name, agent => agent = merged_copies(saved, agent))
    }
  }
}
