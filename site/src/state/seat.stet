// The agent who is signed in. Each tab has its own, so that two people can share a computer.
import storage
import ../rules/agents { Agent }
import ../rules/names { key_of }
import ./homes { home_of }
import ./saved_notes
import ./saved_records
import ./saving
import ./team

// The key of the name that they signed in under, which is empty if nobody has.
live signed_in = storage.slot<Text>("seat", "", area: :session)
live home = home_of(@signed_in.value)

// An old record may have a name that prints nothing, which mustn't pass for an empty seat's.
pub live agent: Agent? = if key_of(@signed_in.value).is_empty() {
  none
} else {
  team.member_called(@signed_in.value)
}

// Whether a clearing by this agent would outlast the tab. It would if there's a note to remove, and
// a saved record that would miss it.
pub live can_record = @agent?.expects_note == true
  and saved_notes.has(@home)
  and not saved_records.has_failed
  and not saved_records.is_unavailable

// A tab can open with an agent already seated, whose note is gone or who has never had one.
task save_on_opening {
  run while not saved_records.is_loading

  if not @can_record { save_again() }
}

pub fn sign_in(name: Str) {
  team.join(name)
  @signed_in.set(key_of(name))
}

pub fn sign_out() { @signed_in.set("") }

pub fn save_again() {
  name = copy @agent?.original_name else return
  saving.save(name)
}
