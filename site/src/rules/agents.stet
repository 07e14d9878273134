// An agent's record.
import json { Json }
import ./names { key_of }
import ./readiness { calls_after, hold_calls, most_calls_owed, recently_cleared_a_recall }
import ./renaming { Naming, combined }
import ./stamps {
  Stamp, all_stamped, desk_named_for, in_order, goes_before, has_all_of, is_before, place_of,
  stamped, unstamped,
}
import ./verdicts { Verdict }

// One answered call. `code` is what the caller read out, and `edition` is the notice's at the time.
pub data Attempt is Json {
  at: Moment,
  edition: Text,
  check_id: Text,
  code: Text,
  expected: Verdict,
  given: Verdict,
  stamp: Stamp? = none,
}

// Other files can add an attempt, but can't change or remove one.
pub type Agent {
  // The name that this record began under, which a rename leaves alone. People see `shown_name`.
  pub name: Text,
  pub is_on_team: Bool = true,
  // False for someone who has only come in files, in which they were off the team.
  pub has_joined_here: Bool = true,
  pub readonly attempts: List<Attempt> = [],
  // Whether a note has ever been saved beside this record. See notes.stet.
  pub expects_note: Bool = false,
  // What the answers that are given in this browser are stamped with. See stamps.stet.
  pub desk: Text = "",
  pub naming: Naming? = none,
}
  claim every method { (old @attempts).is_prefix_of(@attempts) }

pub Agent is Json

pub data Tally { right: Int, total: Int }

pub fn Attempt.is_right(self) -> Bool { @given == @expected }

// Saying "not covered" to a caller who hasn't given enough counts too, since theirs may be
// recalled.
pub fn Attempt.cleared_a_recall(self) -> Bool { @given == :not_covered and not @is_right() }

pub fn Attempt.desk(self) -> Str { @stamp?.desk else "" }

pub fn Agent.new(name: Str) -> Agent { Agent { name } }

pub fn Agent.shown_name(self) -> Text { @naming?.name else @name }

// Takes in the names that the agent has had elsewhere, and keeps their home.
pub fn Agent.learn_names(edit self, elsewhere: Naming?) {
  other = elsewhere else return
  @naming = combined(@naming else Naming { ..other, keys: [key_of(@name)] }, other)
}

pub fn Agent.join(edit self) { (@is_on_team, @has_joined_here) = (true, true) }

pub fn Agent.was_taken_off(self) -> Bool { @has_joined_here and not @is_on_team }

pub fn Agent.record(edit self, take attempt: Attempt) {
  claim @attempts == old @attempts + [old attempt]

  @attempts.push(attempt)
}

// Records an answer that has just been given here, after all the others in a settled record.
pub fn Agent.answer(edit self, attempt: Attempt) {
  @record(stamped(attempt, @desk, if @attempts.last() is some(last) { place_of(last) } else { [] }))
}

// A record as it's judged and saved, with every answer stamped and in its place.
pub fn settled(take agent: Agent) -> Agent {
  claim result.attempts.all(attempt => attempt.stamp is not none)
  claim result.attempts.strictly_sorted(goes_before)
  claim every attempt in old agent.attempts {
    if attempt.stamp is none {
      result.attempts.any(kept => unstamped(kept) == attempt)
    } else {
      result.attempts.has(attempt)
    }
  }

  claim has_all_of(result.attempts, old agent.attempts)
  claim result.is_on_team == old agent.is_on_team and result.expects_note == old agent.expects_note

  desk = match agent.attempts.first_where(attempt => attempt.stamp is none) {
    some(first) if agent.desk.is_empty() => desk_named_for(first)
    else => agent.desk
  }

  Agent { ..agent, desk, attempts: in_order(all_stamped(agent.attempts, desk)) }
}

pub fn with_answers(take agent: Agent, more: [Attempt]) -> Agent {
  Agent { ..agent, attempts: in_order(agent.attempts + more) }
}

// Places what stands for a clearing in a settled record, with no more than this many calls after
// it.
pub fn with_stand_in(take agent: Agent, clearing: Attempt, calls_since: Size) -> Agent {
  require calls_since < agent.attempts.size and clearing.cleared_a_recall()
  claim most_calls_owed(result.attempts) >= 20 - calls_since
  claim every attempt in old agent.attempts { result.attempts.has(attempt) }
  claim result.is_on_team == old agent.is_on_team and result.expects_note == old agent.expects_note

  var attempts = copy agent.attempts
  var at = attempts.size - calls_since
  stand_in = stamped(clearing, agent.desk, place_of(attempts[at - 1]))
  while at < attempts.size and is_before(attempts[at], stand_in) { at += 1 }
  attempts.insert(at, stand_in)
  Agent { ..agent, attempts }
}

// Joins a saved record to a copy that couldn't be saved. The copy's own answers go in by their
// times, so that an older one can't make up for a later miss, or count toward lifting a hold.
pub fn merged(saved: Agent, unsaved: Agent) -> Agent {
  claim every attempt: Attempt {
    result.attempts.has(attempt) == (saved.attempts.has(attempt) or unsaved.attempts.has(attempt))
  }

  claim result.expects_note == (saved.expects_note or unsaved.expects_note)
  claim result.name == unsaved.name and result.is_on_team == unsaved.is_on_team

  var attempts = saved.attempts
  for attempt in unsaved.attempts {
    if attempts.has(attempt) { continue }
    before = attempts.find_last_where(other => other.at <= attempt.at)
    attempts.insert(if before is some(at) { at + 1 } else { 0 }, attempt)
  }

  Agent { ..copy unsaved, attempts, expects_note: saved.expects_note or unsaved.expects_note }
}

// Makes one record of two that an agent built up apart, under two spacings of their name. The
// answers go in by their times, and each record's keep their order.
pub fn joined(one: Agent, other: Agent) -> Agent {
  claim every attempt: Attempt {
    result.attempts.has(attempt) == (one.attempts.has(attempt) or other.attempts.has(attempt))
  }

  claim every now: Moment {
    if recently_cleared_a_recall(one.attempts, now)
        or recently_cleared_a_recall(other.attempts, now) {
      recently_cleared_a_recall(result.attempts, now)
    }
  }

  claim result.is_on_team == (one.is_on_team or other.is_on_team)
  claim result.name == one.name and result.expects_note == one.expects_note

  var attempts = copy one.attempts, place = 0
  for at, attempt in other.attempts {
    invariant every known: Attempt {
      attempts.has(known) == (one.attempts.has(known) or other.attempts[..at].has(known))
    }

    if one.attempts.has(attempt) { continue }
    while place < attempts.size and attempts[place].at <= attempt.at { place += 1 }
    attempts.insert(place, attempt)
    place += 1
  }

  both = Agent {
    ..copy one,
    attempts,
    is_on_team: one.is_on_team or other.is_on_team,
    has_joined_here: one.has_joined_here or other.has_joined_here,
  }

  with_hold_of(with_hold_of(both, one), other)
}

// Calls under another name did nothing to work off a hold. So the latest clearing in `part` is
// moved past them, until it has no more calls after it in `whole` than it has there.
fn with_hold_of(whole: Agent, part: Agent) -> Agent {
  proved require every attempt in part.attempts { whole.attempts.has(attempt) }
  claim every attempt: Attempt { result.attempts.has(attempt) == whole.attempts.has(attempt) }
  claim every now: Moment {
    if recently_cleared_a_recall(whole.attempts, now)
        or recently_cleared_a_recall(part.attempts, now) {
      recently_cleared_a_recall(result.attempts, now)
    }
  }

  at = part.attempts.find_last_where(attempt => attempt.cleared_a_recall()) else return whole
  calls_since = hold_calls - most_calls_owed(part.attempts)
  if calls_since >= hold_calls
      or whole.attempts.last_items(calls_since + 1).any(attempt => attempt.cleared_a_recall()) {
    return whole
  }

  var attempts = whole.attempts
  clearing = attempts.remove(attempts.find(part.attempts[at]) else panic("it's in the whole"))
  attempts.insert(attempts.size - calls_since, clearing)
  Agent { ..whole, attempts }
}

pub fn Agent.attempts_on(self, edition: Str) -> List<Attempt> {
  @attempts.filter(attempt => attempt.edition == edition)
}

pub fn Tally.of(attempts: [Attempt]) -> Tally {
  Tally { right: attempts.count(attempt => attempt.is_right()), total: attempts.size }
}

pub fn Tally.wrong(self) -> Int { @total - @right }
