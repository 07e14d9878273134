// The agents and their records, which are saved in the browser.
import json
import page
import storage
import tab
import widgets/toasts
import ../rules/agents { Agent, Attempt, settled }
import ../rules/combining {
  Stored, added_agents, added_results, joined_in_browser, judged, merged_copies, restored_from_note,
}
import ../rules/names { key_of, tidy }
import ../rules/notes { Note }
import ../rules/renaming { Directory }
import ../rules/results { Gain, Results, has_no_blank_name }
import ../rules/syllabus { Syllabus }
import ../rules/trainees { practice, sample_team }
import ./clock
import ./current
import ./saved_names
import ./saved_notes

// More than this would hold up the page on a long notice.
const max_sample_calls = 100

// Each agent is kept under their name's key, so retyping a name in another case or spacing can't
// start a clean record. A renamed agent stays under the key that they had, which is their home.
live records = storage.records<Agent>("agents")

live recorded_namings =
  @records.all.map((_, agent) => agent.naming).filter_map(naming => naming?.as_read())

live directory = Directory.of(@recorded_namings + saved_names.all)

// The name in each agent's record that can be read, by their home.
live known_names =
  Map.of(@records.all.map((_, agent) => tidy(agent.original_name)), name => (home_of(name), name))

live stored_keys = Set.of(@records.all.keys() + @unreadable + saved_notes.all.keys()).keys()

// Keys used to have a name's own spacing, and its own kind of i. These are the ones that still have
// a record or a note, by the key that they'd have now. They're read with the agent's own, and
// joined to it at its next save.
live old_keys = @stored_keys
  .filter(stored => present_key(stored) != stored)
  .sorted()
  .group_by(stored => present_key(stored))

// The records that this tab has changed since all of them were last on disk.
var changed_keys = Set<Text>()

live other_tabs = storage.watch("agents/", on.outside_change: take_in_saves())

// Each tab has its own agent, so that two people can share a computer.
live seat = storage.slot<Text>("seat", "", area: :session)
live seat_key = home_of(@seat.value)

pub live is_loading = @records.is_loading
pub live is_unavailable = @records.is_unavailable
pub live is_saved = @records.is_saved
pub live has_failed = @records.has_failed
pub live unreadable = @records.unreadable

pub live members = @known_names
  .map((_, name) => judged_record(name))
  .filter(agent => agent.is_on_team)
  .sorted_by(agent => key_of(agent.shown_name()))

// An old record may have a name that prints nothing, which mustn't pass for an empty seat's.
pub live seated: Agent? = if key_of(@seat.value).is_empty() {
  none
} else {
  member_called(@seat.value)
}

// Whether a clearing by the seated agent would outlast this tab. It would if there's a note to
// remove, and a saved record that would miss it.
pub live can_record = @seated?.expects_note == true
  and saved_notes.all.has(@seat_key)
  and not @records.has_failed
  and not @is_unavailable

// Records that couldn't be read may have some.
pub live has_progress = @is_unavailable
  or @members.any(agent => agent.attempts.any(attempt => attempt.edition == current.plan?.edition))

pub live has_results = not @stored_keys.is_empty()

pub live has_samples =
  @members.any(agent => sample_team.any(((name, _)) => name == agent.original_name))

// A tab can open with an agent already seated, whose note is gone or who has never had one.
task save_on_opening {
  run while not @is_loading

  if not @can_record { save_again() }

  // Anyone's clearing may come in a file once storage is full, and then a note has to be there to
  // remove.
  for name in @records.all.values()
      .filter(agent => not agent.expects_note)
      .map(agent => agent.original_name) {
    change(name, _ => {})
  }
}

// A tab that the browser has frozen hears nothing, and one whose read was refused changes nothing.
task catch_up {
  run while tab.visible and not @is_unavailable

  take_in_saves()
}

// `records` keeps a copy that it couldn't save, and writes it with the next save of any record. So
// that copy has to gain whatever other tabs save in the meantime.
action take_in_saves() {
  queue if running

  if @records.is_saved { return }
  for key in @changed_keys.keys() {
    saved = await read_from_disk(key) else continue
    if @records.all.get(key) is some(unsaved)
        and settled(merged_copies(saved, unsaved)) != unsaved {
      change(saved.original_name, agent => agent = merged_copies(saved, agent))
    }
  }
}

fn read_from_disk(key: Str) -> Agent? {
  :found(file) = await Storage.get_file("agents/{key}") else return none
  json.try_decode<Agent>(try await Files.read_text(file))
}

// Every change to a record goes through here, so that none is saved ahead of its note.
fn change(name: Str, make_change: fn(edit Agent)) {
  // The record on disk may have answers that this tab hasn't seen.
  if @is_unavailable { return }

  clock.catch_up()
  (key, now) = (home_of(name), clock.now)
  (own, others) = saved_for(@known_names.get(key) else tidy(name))
  var agent = joined_in_browser(own, others, now)
  if agent.desk.is_empty() { agent.desk = page.uuid() }
  make_change(edit agent)
  agent = settled(agent)
  if agent.naming is some(naming) { saved_names.back_up(key, naming) }

  // While the note can't be saved, its absence keeps the hold, and the record needs no stand-in.
  whole = restored_from_note(agent, saved_notes.read(key), now)
  if saved_notes.save(key, Note.about(whole, now)) {
    agent = whole
    agent.expects_note = true
  }

  if @records.is_saved { @changed_keys.clear() }
  @changed_keys.add(key)
  @records.set(key, agent)

  // These go in the same write, or not at all. Their notes stay, in case it fails.
  for old_key in copy @old_keys.get(key) else [] {
    if @records.all.has(old_key) or @unreadable.has(old_key) { @records.remove(old_key) }
  }
}

fn home_of(name: Str) -> Text { @directory.home_of(key_of(name)) }

fn present_key(stored: Str) -> Text { home_of(@records.all.get(stored)?.original_name else stored) }

// Only their key may be left to name someone whose record is lost or damaged.
pub fn name_at(key: Str) -> Text {
  @directory.naming_of(key_of(key))?.name else copy @known_names.get(key) else key
}

// Any of an agent's names will do.
pub fn member_called(name: Str) -> Agent? {
  home = home_of(name)
  @members.first_where(agent => home_of(agent.original_name) == home)
}

fn judged_record(name: Str) -> Agent {
  (own, others) = saved_for(name)
  judged(own, others, clock.now)
}

// What's saved under a name's own key, and under its other spacings.
fn saved_for(name: Str) -> (Stored, List<Stored>) {
  key = home_of(name)
  var own = saved_under(key, name)
  own.record.naming = @directory.naming_of(key)
  (own, (@old_keys.get(key) else []).map(old_key => saved_under(old_key, name)))
}

fn saved_under(key: Str, name: Str) -> Stored {
  Stored { record: record_under(key, name), note: saved_notes.all.get(key) }
}

// If a new record takes the place of one that can't be read, only a note can show that it had no
// hold.
fn record_under(key: Str, name: Str) -> Agent {
  if @records.all.get(key) is some(saved) { return saved }
  var agent = Agent.stranger(name)
  agent.expects_note = @unreadable.has(key)
  agent
}

// If the name is already known, that agent keeps their record.
fn join(name: Str) { change(name, agent => agent.join()) }

// The record is kept, so that leaving and joining again can't lift a hold.
fn leave(name: Str) { change(name, agent => agent.is_on_team = false) }

pub fn add_samples(plan: Syllabus) {
  calls = min(plan.checks.size + 15, max_sample_calls)
  for (name, habit) in sample_team {
    join(name)
    change(name, agent => practice(edit agent, habit, plan, calls, clock.now))
  }
}

pub fn remove_samples() {
  for (name, _) in sample_team { leave(name) }
}

pub fn take_seat(name: Str) {
  join(name)
  @seat.set(key_of(name))
}

pub fn leave_seat() { @seat.set("") }

pub fn record(name: Str, attempt: Attempt) { change(name, agent => agent.answer(attempt)) }

pub fn save_again() {
  name = copy @seated?.original_name else return
  change(name, _ => {})
}

pub action remove(name: Text) {
  overlap if running

  leave(name)
  if await toasts.show_with_button("{name} is off the team.", "Undo") { join(name) }
}

pub data NotSaved {}

// Returns the new name.
pub fn rename(name: Str, typed: Str) -> Text {
  // It changes no record or note, and saves nothing but a name that was allowed.
  claim change never called and saved_notes.save never called and saved_notes.remove never called
  claim before saved_names.save(_, saved) { Directory.renamed returned saved }
  claim if saved_names.save returned false { fails }

  saved_names.read_again()
  home = home_of(name)
  used = @stored_keys.map(stored => key_of(@records.all.get(stored)?.original_name else stored))
    + @recorded_namings.flat_map(naming => naming.keys)
  naming = @directory.renamed(home, typed, used, Clock.now())
  if naming.name != name_at(home) and not saved_names.save(home, naming) { fail NotSaved {} }
  naming.name
}

// The record is saved first, so that a lost note's hour runs from one time here and in every file.
pub fn results_of(name: Str) -> Results {
  clock.catch_up()
  key = home_of(name)
  if @known_names.has(key) and @records.all.get(key) != judged_record(name) {
    change(name, _ => {})
  }

  Results.of(judged_record(name))
}

// Someone whose record is lost or damaged may still have a hold.
pub fn all_results() -> List<Results> {
  keys = Set.of(@stored_keys.map(stored => present_key(stored))).keys().sorted()
  keys.map(key => results_of(name_at(key)))
}

pub fn add(handed: Results, edition: Str) -> Gain {
  proved require has_no_blank_name(handed)

  clock.catch_up()
  names = names_here(handed)
  (key, parts) = (home_of(names[0]), names.map(name => judged_record(name)))
  here = added_agents(parts[0], parts[1..])
  whole = added_results(here, handed)
  if not @is_saved or @records.all.get(key) != whole {
    change(names[0], agent => agent = added_results(added_agents(agent, parts[1..]), handed))
  }

  // A record that's still on disk under another name would only miss the note under that.
  note = Note.about(whole, clock.now)
  has_new_clearing = parts.any(part => not Note.about(part, clock.now).includes(note))
  is_join_saved = parts.size == 1 or saved_names.all.any(naming => naming == whole.naming)
  if has_new_clearing and not (has_note(handed.name) and is_join_saved) {
    for old_key in copy @old_keys.get(key) else [] { saved_notes.remove(old_key) }
  }

  Gain.of(here, parts.map(part => part.shown_name()), handed, edition)
}

// A name for each agent here who has one of the names in these results, or else a new agent's.
fn names_here(handed: Results) -> List<Text> {
  homes = Set.of(handed.keys().map(key => @directory.home_of(key)))
    .keys()
    .filter(
      home => @stored_keys.has(home)
        or @old_keys.has(home)
        or @directory.naming_of(home) is not none
    )

  if homes.is_empty() { return [handed.name] }
  homes.map(home => if home == home_of(handed.name) { handed.name } else { name_at(home) })
}

pub fn has_note(name: Str) -> Bool { saved_notes.all.has(home_of(name)) }
