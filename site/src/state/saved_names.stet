// Renames, as the browser keeps them, each under the agent's home. This kind of storage says at
// once whether a write worked. A record has its agent's naming too, once it's next saved, so that
// neither being damaged parts an agent from their hold.
import json
import storage
import tab
import ../rules/names { key_of }
import ../rules/renaming { Naming, combined }

const prefix = "naming/"

pub var all = read_all()

live other_tabs = storage.watch(prefix, on.outside_change: read_again())

// A tab that the browser has frozen hears nothing.
task catch_up {
  run while tab.visible

  read_again()
}

// Returns false if it couldn't be saved, and nothing has then changed.
pub fn save(home: Str, naming: Naming) -> Bool {
  is_saved = Storage.set(:unsent, "{prefix}{home}", json.encode(naming))

  // It also replaces one that's under an earlier key of this home.
  for earlier in stored_homes().filter(stored => stored != home and key_of(stored) == home) {
    if is_saved { _ = Storage.set(:unsent, "{prefix}{earlier}", none) }
  }

  read_again()
  is_saved
}

// Copies a record's naming, without undoing a rename that this tab hasn't heard of yet.
pub fn back_up(home: Str, naming: Naming) {
  kept = read(home)
  whole = combined(naming, kept else naming)
  if kept != whole { _ = save(home, whole) }
}

pub fn read_again() { @all = read_all() }

fn read(home: Str) -> Naming? {
  json.try_decode<Naming>(try Storage.get(:unsent, "{prefix}{home}"))?.as_read()
}

fn stored_homes() -> List<Text> {
  Storage.keys(:unsent).filter_map(stored => Text(try stored.strip_prefix(prefix)))
}

fn read_all() -> List<Naming> { stored_homes().filter_map(home => read(home)) }
