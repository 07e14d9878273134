// Correcting an agent's name. Their record and their note stay under the key that they had, which
// is their *home*, so a rename is one small write that can't lose an answer or a hold.
import json { Json }
import ./names { key_of, tidy }

// What a renamed agent is called. `keys` are those of all their names, with their home first.
pub data Naming { name: Text, given_at: Moment, keys: List<Text> }
pub Naming is Json { is_saved = true }

// Makes one of two namings of an agent. It has the first one's home, and the later name.
pub fn combined(one: Naming, other: Naming) -> Naming {
  latest = if other.given_at > one.given_at { copy other } else { copy one }
  Naming { ..latest, keys: one.keys + copy other.keys }.complete()
}

// Has each key once, and its own name's among them.
fn Naming.complete(self) -> Naming {
  var keys = List<Text>()
  for key in @keys + [key_of(@name)] {
    if not keys.has(key) { keys.push(key) }
  }

  Naming { ..self, keys }
}

fn Naming.shares_a_key_with(self, other: Naming) -> Bool { @keys.any(key => other.keys.has(key)) }

// Every renamed agent in a browser.
pub type Directory { namings: List<Naming> }

// Namings that share a key are one agent's. The one with the most keys has taken in the others, so
// that gives the home.
pub fn Directory.of(saved: [Naming]) -> Directory {
  var directory = Directory { namings: [] }
  for naming in saved.sorted_by(naming => (-naming.keys.size, naming.keys[..])) {
    directory.add(naming.complete())
  }

  directory
}

fn Directory.add(edit self, naming: Naming) {
  var whole = copy naming, apart = List<Naming>()
  for known in @namings {
    if known.shares_a_key_with(naming) { whole = combined(known, whole) } else { apart.push(known) }
  }

  @namings = apart + [whole]
}

pub fn Directory.naming_of(self, key: Str) -> Naming? {
  @namings.first_where(naming => naming.keys.has(key))
}

pub fn Directory.home_of(self, key: Str) -> Text {
  if @namings.first_where(naming => naming.keys.has(key)) is some(found) {
    found.keys[0]
  } else {
    key
  }
}

// `taken` has the home of the agent whose name it is, or was.
pub type Refusal = blank | taken(home: Text)

// The naming to save in place of an agent's own. `used` has each key that a record or a note in
// this browser is saved under, or that a record lists.
pub fn Directory.renamed(self, home: Str, typed: Str, used: [Text], now: Moment) -> Naming {
  name = tidy(typed)
  if name.is_empty() { fail Refusal.blank }
  key = key_of(name)
  if @home_of(key) != home and (used.has(key) or @naming_of(key) is not none) {
    fail Refusal.taken(@home_of(key))
  }

  var naming = Naming { name, given_at: now, keys: [home] }
  if @naming_of(home) is some(before) {
    // This has to be the later name, even if the clock has been put back.
    naming.given_at = max(now, before.given_at + 1ms)

    // A name that was never used is let go, in case it was given to the wrong agent.
    naming.keys += before.keys.filter(kept => used.has(kept) or kept != key_of(before.name))
  }

  naming.complete()
}
