// Correcting an agent's name in this browser. rules/renaming.stet says which names are allowed.
import ../rules/names { key_of }
import ../rules/renaming { Directory }
import ./homes { home_of }
import ./saved_names
import ./saved_notes
import ./saved_records

pub data NotSaved {}

// Returns the new name.
pub fn rename(name: Str, typed: Str) -> Text {
  // It changes no record or note, and saves nothing but a name that was allowed.
  claim saved_records.save never called and saved_records.remove never called
  claim saved_notes.save never called and saved_notes.remove never called
  claim before saved_names.save(_, saved) { Directory.renamed returned saved }
  claim if saved_names.save returned false { fails }

  saved_names.read_again()
  home = home_of(name)
  naming = homes.directory.renamed(home, typed, used_keys(), Clock.now())
  if naming.name != homes.shown_name_at(home) and not saved_names.save(home, naming) {
    fail NotSaved {}
  }

  naming.name
}

// Those of the names that a record or a note is under, or that a record lists.
fn used_keys() -> List<Text> {
  homes.stored_keys.map(stored_key => key_of(homes.name_under(stored_key)))
    + saved_records.namings.flat_map(naming => naming.keys)
}
