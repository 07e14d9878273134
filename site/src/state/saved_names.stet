// Renames, as the browser keeps them, each under the agent's home. A record has its agent's naming
// too, once it's next saved, so that neither being damaged parts an agent from their hold.
import ../rules/names { key_of }
import ../rules/renaming { Naming, combined }
import ./shelves { shelf }

live stored = shelf<Naming>(:unsent, "naming/")

pub live all = @stored.all.values().filter_map(naming => naming.as_read())

// Returns false if it couldn't be saved, and nothing has then changed.
pub fn save(home: Str, naming: Naming) -> Bool {
  is_saved = @stored.write(home, naming)

  // It also replaces one that's under a former key of this home.
  for former_key in @stored.stored_keys().filter(key => key != home and key_of(key) == home) {
    if is_saved { @stored.remove(former_key) }
  }

  read_again()
  is_saved
}

// Copies a record's naming, without undoing a rename that this tab hasn't heard of yet.
pub fn back_up(home: Str, naming: Naming) {
  kept = @stored.read(home)?.as_read()
  whole = combined(naming, kept else naming)
  if kept != whole { _ = save(home, whole) }
}

pub fn read_again() { @stored.read_again() }
