// Correcting an agent's name. Their record and their note stay under the key that they had, which
// is their *home*, so a rename is one small write that can't lose an answer or a hold.
import json { Json }
import ./names { key_of, tidy }
import ./trainees { is_sample_key, sample_team }

// What a renamed agent is called. `keys` are those of all their names, with their home first.
pub data Naming { name: Text, given_at: Moment, keys: List<Text> }
pub Naming is Json { is_saved = true }

// Makes one of two namings of an agent. It has the first one's home, and the later name.
pub fn combined(one: Naming, other: Naming) -> Naming {
  claim every key: Text {
    result.keys.has(key) == (one.keys.has(key) or other.keys.has(key) or key == key_of(result.name))
  }

  claim result.name == if other.given_at > one.given_at { other.name } else { one.name }

  latest = if other.given_at > one.given_at { copy other } else { copy one }
  Naming { ..latest, keys: one.keys + copy other.keys }.complete()
}

// A naming as it's read, since its keys may be from when fewer names matched. An earlier page could
// also save a blank name, which would have this desk's files refused. That gives way to the agent's
// last key, until there's any real rename.
pub fn Naming.as_read(self) -> Naming? {
  claim if tidy(@name) != "" { result?.name == @name and result?.given_at == @given_at }
  claim if result is some(naming) {
    tidy(naming.name) != "" and every key in @keys { naming.keys.has(key_of(key)) }
  }

  var naming = Naming { ..self, keys: @keys.map(key_of) }
  if tidy(@name).is_empty() {
    naming.name = try naming.keys.last_where(key => not tidy(key).is_empty())
    naming.given_at = Moment.from_ms(0)
  }

  naming.complete()
}

// Has each key once, and its own name's among them.
fn Naming.complete(self) -> Naming {
  claim every key: Text {
    result.keys.has(key) == (@keys.has(key) or key == key_of(@name))
  }

  claim result.name == @name and result.given_at == @given_at
  claim if @keys.size > 0 { result.keys.first() == @keys.first() }

  all = @keys + [key_of(@name)]
  var keys = List<Text>()
  for at, key in all {
    invariant keys.first() == all[..at].first()
    invariant every known: Text { keys.has(known) == all[..at].has(known) }

    if not keys.has(key) { keys.push(key) }
  }

  Naming { ..self, keys }
}

fn Naming.shares_a_key_with(self, other: Naming) -> Bool { @keys.any(key => other.keys.has(key)) }

// Every renamed agent in a browser.
pub type Directory { namings: List<Naming> }
  claim every naming in @namings { naming.keys.has(key_of(naming.name)) }
  // No name is two agents'.
  claim every one in @namings {
    every other in @namings { one == other or not one.shares_a_key_with(other) }
  }

// Namings that share a key are one agent's. The one with the most keys has taken in the others, so
// that gives the home.
pub fn Directory.of(saved: [Naming]) -> Directory {
  // Every name that an agent has been saved with leads to one home.
  claim every naming in saved {
    every key in naming.keys { result.home_of(key) == result.home_of(key_of(naming.name)) }
  }

  var directory = Directory { namings: [] }
  in_turn = saved.sorted_by(naming => (-naming.keys.size, naming.keys[..]))
  for at, naming in in_turn {
    invariant every done in in_turn[..at] {
      every key in done.keys { directory.links(key, key_of(done.name)) }
    }

    directory.add(naming.complete())
  }

  directory
}

spec fn Directory.links(self, one: Text, other: Text) -> Bool {
  any naming in @namings { naming.keys.has(one) and naming.keys.has(other) }
}

fn Directory.add(edit self, naming: Naming) {
  proved require naming.keys.has(key_of(naming.name))
  claim every key in naming.keys { @links(key, key_of(naming.name)) }
  claim every one: Text {
    every other: Text {
      if (old self).links(one, other) { @links(one, other) }
    }
  }

  var whole = copy naming, apart = List<Naming>()
  for at, known in @namings {
    invariant whole.keys.has(key_of(whole.name))
    invariant apart == @namings[..at].filter(done => not done.shares_a_key_with(naming))
    invariant every key: Text {
      whole.keys.has(key)
        == (naming.keys.has(key)
          or @namings[..at].any(done => done.shares_a_key_with(naming) and done.keys.has(key)))
    }

    if known.shares_a_key_with(naming) { whole = combined(known, whole) } else { apart.push(known) }
  }

  @namings = apart + [whole]
}

pub fn Directory.naming_of(self, key: Str) -> Naming? {
  @namings.first_where(naming => naming.keys.has(key))
}

pub fn Directory.home_of(self, key: Str) -> Text {
  if @namings.first_where(naming => naming.keys.has(key)) is some(found) {
    found.keys[0]
  } else {
    key
  }
}

// Agents with different homes are shown under names that don't match, whatever has been saved.
pub proof fn no_two_agents_match(directory: Directory, one: Text, other: Text) {
  require directory.home_of(key_of(one)) != directory.home_of(key_of(other))
  claim key_of(directory.naming_of(key_of(one))?.name else one)
    != key_of(directory.naming_of(key_of(other))?.name else other)
}

// `taken` has the home of the agent whose name it is, or was.
pub type Refusal = blank | taken(home: Text) | sample_name | sample_agent

// The naming to save in place of an agent's own. `used` has each key that a record or a note in
// this browser is saved under, or that a record lists.
pub fn Directory.renamed(self, home: Str, typed: Str, used: [Text], now: Moment) -> Naming {
  require @home_of(home) == home
  spec wanted = key_of(tidy(typed))
  spec is_free = not used.has(wanted) and @naming_of(wanted) is none
  spec is_sample = is_sample_key(home)
    or (@naming_of(home) is some(present) and any key in present.keys {
      is_sample_key(key) and (used.has(key) or key != key_of(present.name))
    })

  claim succeeds
    == (not tidy(typed).is_empty()
      and (is_free or @home_of(wanted) == home)
      and not is_sample_key(wanted)
      and not is_sample)
  claim if succeeds { result.name == tidy(typed) and result.keys.first() == home }

  // It takes no name from anyone else, and lets go of none that has been used.
  claim if succeeds {
    every key in result.keys { @home_of(key) == home or (key == wanted and is_free) }
  }

  claim if succeeds and @naming_of(home) is some(before) {
    every key in before.keys { result.keys.has(key) or not used.has(key) }
  }

  // It links nobody to a name that made-up answers go under.
  claim if succeeds {
    every sample in sample_team { not result.keys.has(key_of(sample.0)) }
  }

  name = tidy(typed)
  if name.is_empty() { fail Refusal.blank }
  key = key_of(name)
  if is_sample_key(key) { fail Refusal.sample_name }
  if @home_of(key) != home and (used.has(key) or @naming_of(key) is not none) {
    fail Refusal.taken(@home_of(key))
  }

  var naming = Naming { name, given_at: now, keys: [home] }
  if @naming_of(home) is some(before) {
    // This has to be the later name, even if the clock has been put back.
    naming.given_at = max(now, before.given_at + 1ms)

    // A name that was never used is let go, in case it was given to the wrong agent.
    naming.keys += before.keys.filter(kept => used.has(kept) or kept != key_of(before.name))
  }

  if naming.keys.any(is_sample_key) { fail Refusal.sample_agent }
  naming.complete()
}
