// An agent's record. combining.stet has the ways in which two are made one.
import json { Json }
import ./names { key_of }
import ./renaming { Naming, combined }
import ./stamps {
  Stamp, all_stamped, desk_named_for, in_order, goes_before, has_all_of, place_of, stamped,
  unstamped,
}
import ./verdicts { Verdict }

// One answered call. `code` is what the caller read out, and `edition` is the notice's at the time.
pub data Attempt is Json {
  at: Moment,
  edition: Text,
  check_id: Text,
  code: Text,
  expected: Verdict,
  given: Verdict,
  stamp: Stamp? = none,
}

// Other files can add an attempt, but can't change or remove one.
pub type Agent {
  // The name that this record began under, which a rename leaves alone. People see `shown_name`.
  pub original_name: Text,
  pub is_on_team: Bool = true,
  // False for someone who has only come in files, in which they were off the team.
  pub has_joined_here: Bool = true,
  pub readonly attempts: List<Attempt> = [],
  // Whether a note has ever been saved beside this record. See notes.stet.
  pub expects_note: Bool = false,
  // What the answers that are given in this browser are stamped with. See stamps.stet.
  pub desk: Text = "",
  pub naming: Naming? = none,
}
  claim every method { (old @attempts).is_prefix_of(@attempts) }

pub Agent is Json { original_name as "name" }

pub data Tally { right: Int, total: Int }

pub fn Attempt.is_right(self) -> Bool { @given == @expected }

// Saying "not covered" to a caller who hasn't given enough counts too, since theirs may be
// recalled.
pub fn Attempt.cleared_a_recall(self) -> Bool { @given == :not_covered and not @is_right() }

pub fn Attempt.desk(self) -> Str { @stamp?.desk else "" }

pub fn Agent.new(name: Str) -> Agent { Agent { original_name: name } }

// Someone who has never been on the team in this browser.
pub fn Agent.stranger(name: Str) -> Agent {
  Agent { original_name: name, is_on_team: false, has_joined_here: false }
}

pub fn Agent.shown_name(self) -> Text { @naming?.name else @original_name }

// Takes in the names that the agent has had elsewhere, and keeps their home.
pub fn Agent.learn_names(edit self, elsewhere: Naming?) {
  other = elsewhere else return
  @naming = combined(@naming else Naming { ..other, keys: [key_of(@original_name)] }, other)
}

pub fn Agent.join(edit self) { (@is_on_team, @has_joined_here) = (true, true) }

// An agent is on the team if any record of theirs is.
pub fn Agent.share_membership(edit self, other: Agent) {
  @is_on_team = @is_on_team or other.is_on_team
  @has_joined_here = @has_joined_here or other.has_joined_here
}

pub fn Agent.was_taken_off(self) -> Bool { @has_joined_here and not @is_on_team }

pub fn Agent.record(edit self, take attempt: Attempt) {
  claim @attempts == old @attempts + [old attempt]

  @attempts.push(attempt)
}

// Records an answer that has just been given here, after all the others in a settled record.
pub fn Agent.answer(edit self, attempt: Attempt) {
  @record(stamped(attempt, @desk, if @attempts.last() is some(last) { place_of(last) } else { [] }))
}

// A record as it's judged and saved, with every answer stamped and in its place.
pub fn settled(take agent: Agent) -> Agent {
  claim result.attempts.all(attempt => attempt.stamp is not none)
  claim result.attempts.strictly_sorted(goes_before)
  claim every attempt in old agent.attempts {
    if attempt.stamp is none {
      result.attempts.any(kept => unstamped(kept) == attempt)
    } else {
      result.attempts.has(attempt)
    }
  }

  claim has_all_of(result.attempts, old agent.attempts)
  claim result.is_on_team == old agent.is_on_team and result.expects_note == old agent.expects_note

  desk = match agent.attempts.first_where(attempt => attempt.stamp is none) {
    some(first) if agent.desk.is_empty() => desk_named_for(first)
    else => agent.desk
  }

  Agent { ..agent, desk, attempts: in_order(all_stamped(agent.attempts, desk)) }
}

// The only way for another file to put a record's answers in a new order.
pub fn with_attempts(take agent: Agent, take attempts: List<Attempt>) -> Agent {
  proved require every attempt in agent.attempts { attempts.has(attempt) }

  Agent { ..agent, attempts }
}

pub fn Agent.attempts_on(self, edition: Str) -> List<Attempt> {
  @attempts.filter(attempt => attempt.edition == edition)
}

pub fn Tally.of(attempts: [Attempt]) -> Tally {
  Tally { right: attempts.count(attempt => attempt.is_right()), total: attempts.size }
}

pub fn Tally.wrong(self) -> Int { @total - @right }
