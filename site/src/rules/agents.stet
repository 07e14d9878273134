// An agent's record.
import json { Json }
import ./verdicts { Verdict }

// One answered call. `code` is what the caller read out, and `edition` is the notice's at the time.
pub data Attempt is Json {
  at: Moment,
  edition: Text,
  check_id: Text,
  code: Text,
  expected: Verdict,
  given: Verdict,
}

// Other files can add an attempt, but can't change or remove one.
pub type Agent {
  pub name: Text,
  pub is_on_team: Bool = true,
  pub readonly attempts: List<Attempt> = [],
  // Whether a note has ever been saved beside this record. See notes.stet.
  pub expects_note: Bool = false,
}
  claim every method { (old @attempts).is_prefix_of(@attempts) }

pub Agent is Json

pub data Tally { right: Int, total: Int }

pub fn Attempt.is_right(self) -> Bool { @given == @expected }

// Saying "not covered" to a caller who hasn't given enough counts too, since theirs may be
// recalled.
pub fn Attempt.cleared_a_recall(self) -> Bool { @given == :not_covered and not @is_right() }

pub fn Agent.new(name: Str) -> Agent { Agent { name } }

pub fn Agent.record(edit self, take attempt: Attempt) {
  claim @attempts == old @attempts + [old attempt]

  @attempts.push(attempt)
}

// Joins a saved record to a copy that couldn't be saved. The copy's own answers go in by their
// times, so that an older one can't make up for a later miss, or count toward lifting a hold.
pub fn merged(saved: Agent, unsaved: Agent) -> Agent {
  claim every attempt: Attempt {
    result.attempts.has(attempt) == (saved.attempts.has(attempt) or unsaved.attempts.has(attempt))
  }

  claim result.expects_note == (saved.expects_note or unsaved.expects_note)
  claim result.name == unsaved.name and result.is_on_team == unsaved.is_on_team

  var attempts = saved.attempts
  for attempt in unsaved.attempts {
    if attempts.has(attempt) { continue }
    before = attempts.find_last_where(other => other.at <= attempt.at)
    attempts.insert(if before is some(at) { at + 1 } else { 0 }, attempt)
  }

  Agent { ..unsaved, attempts, expects_note: saved.expects_note or unsaved.expects_note }
}

pub fn Agent.attempts_on(self, edition: Str) -> List<Attempt> {
  @attempts.filter(attempt => attempt.edition == edition)
}

pub fn Tally.of(attempts: [Attempt]) -> Tally {
  Tally { right: attempts.count(attempt => attempt.is_right()), total: attempts.size }
}

pub fn Tally.wrong(self) -> Int { @total - @right }
