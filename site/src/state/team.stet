// The agents and their records, which are saved in the browser.
import json
import storage
import tab
import unicode
import widgets/toasts
import ../rules/agents { Agent, Attempt, merged }
import ../rules/notes { Note, restored }
import ../rules/trainees { practice, sample_team }
import ./clock
import ./current
import ./saved_notes

// More than this would hold up the page on a long notice.
const max_sample_calls = 100

// Each agent is kept under their name's key, so retyping a name in another case can't start a clean
// record.
live records = storage.records<Agent>("agents")

// The records that this tab has changed since all of them were last on disk.
var changed_keys = Set<Text>()

live other_tabs = storage.watch("agents/", on.outside_change: take_in_saves())

// Each tab has its own agent, so that two people can share a computer.
live seat = storage.slot<Text>("seat", "", area: :session)

pub live is_loading = @records.is_loading
pub live is_unavailable = @records.is_unavailable
pub live unreadable = @records.unreadable

pub live members = @records.all
  .map((key, agent) => restored(agent, saved_notes.all.get(key), clock.now))
  .filter(agent => agent.is_on_team)
  .sorted_by(agent => unicode.name_key(agent.name))

pub live seated: Agent? = @members.first_where(agent => unicode.name_key(agent.name) == @seat.value)

// Whether a clearing by the seated agent would outlast this tab. It would if there's a note to
// remove, and a saved record that would miss it.
pub live can_record = @seated?.expects_note == true
  and saved_notes.all.has(@seat.value)
  and not @records.has_failed
  and not @is_unavailable

// Records that couldn't be read may have some.
pub live has_progress = @is_unavailable
  or @members.any(agent => agent.attempts.any(attempt => attempt.edition == current.plan.edition))

pub live has_samples = @members.any(agent => sample_team.any(((name, _)) => name == agent.name))

// A tab can open with an agent already seated, whose note is gone or who has never had one.
task save_on_opening {
  run while not @is_loading

  if not @can_record { save_again() }
}

// A tab that the browser has frozen hears nothing, and one whose read was refused changes nothing.
task catch_up {
  run while tab.visible and not @is_unavailable

  take_in_saves()
}

// `records` keeps a copy that it couldn't save, and writes it with the next save of any record. So
// that copy has to gain whatever other tabs save in the meantime.
action take_in_saves() {
  queue if running

  if @records.is_saved { return }
  for key in @changed_keys.keys() {
    saved = await read_from_disk(key) else continue
    if @records.all.get(key) is some(unsaved) and merged(saved, unsaved) != unsaved {
      change(saved.name, agent => agent = merged(saved, agent))
    }
  }
}

fn read_from_disk(key: Str) -> Agent? {
  :found(file) = await Storage.get_file("agents/{key}") else return none
  json.try_decode<Agent>(try await Files.read_text(file))
}

// Every change to a record goes through here, so that none is saved ahead of its note.
fn change(name: Str, make_change: fn(edit Agent)) {
  // The record on disk may have answers that this tab hasn't seen.
  if @is_unavailable { return }

  clock.catch_up()
  (key, now) = (unicode.name_key(name), clock.now)
  var agent = @records.all.get(key) else first_record(name)
  make_change(edit agent)

  // While the note can't be saved, its absence keeps the hold, and the record needs no stand-in.
  whole = restored(agent, saved_notes.read(key), now)
  if saved_notes.save(key, Note.about(whole, now)) {
    agent = whole
    agent.expects_note = true
  }

  if @records.is_saved { @changed_keys.clear() }
  @changed_keys.add(key)
  @records.set(key, agent)
}

// If this takes the place of a record that can't be read, only a note can show that it had no hold.
fn first_record(name: Str) -> Agent {
  var agent = Agent(unicode.trim(name))
  agent.expects_note = @unreadable.has(unicode.name_key(name))
  agent
}

// If the name is already known, that agent keeps their record.
fn join(name: Str) { change(name, agent => agent.is_on_team = true) }

// The record is kept, so that leaving and joining again can't lift a hold.
fn leave(name: Str) { change(name, agent => agent.is_on_team = false) }

pub fn add_samples() {
  calls = min(current.plan.checks.size + 15, max_sample_calls)
  for (name, habit) in sample_team {
    join(name)
    change(name, agent => practice(edit agent, habit, current.plan, calls, clock.now))
  }
}

pub fn remove_samples() {
  for (name, _) in sample_team { leave(name) }
}

pub fn take_seat(name: Str) {
  join(name)
  @seat.set(unicode.name_key(name))
}

pub fn leave_seat() { @seat.set("") }

pub fn record(name: Str, attempt: Attempt) { change(name, agent => agent.record(attempt)) }

pub fn save_again() {
  name = copy @seated?.name else return
  change(name, _ => {})
}

pub action remove(name: Text) {
  overlap if running

  leave(name)
  if await toasts.show_with_button("{name} is off the team.", "Undo") { join(name) }
}
