// An agent's record.
import json { Json }
import ./verdicts { Verdict }

// One answered call. `code` is what the caller read out, and `edition` is the notice's at the time.
pub data Attempt is Json {
  at: Moment,
  edition: Text,
  check_id: Text,
  code: Text,
  expected: Verdict,
  given: Verdict,
}

// Other files can add an attempt, but can't change or remove one.
pub type Agent {
  pub name: Text,
  pub is_on_team: Bool = true,
  pub readonly attempts: List<Attempt> = [],
  // Whether a note has ever been saved beside this record. See notes.stet.
  pub expects_note: Bool = false,
}
  claim every method { (old @attempts).is_prefix_of(@attempts) }

pub Agent is Json

pub data Tally { right: Int, total: Int }

pub fn Attempt.is_right(self) -> Bool { @given == @expected }

// Saying "not covered" to a caller who hasn't given enough counts too, since theirs may be
// recalled.
pub fn Attempt.cleared_a_recall(self) -> Bool { @given == :not_covered and not @is_right() }

pub fn Agent.new(name: Str) -> Agent { Agent { name } }

pub fn Agent.record(edit self, take attempt: Attempt) {
  claim @attempts == old @attempts + [old attempt]

  @attempts.push(attempt)
}

pub fn Agent.attempts_on(self, edition: Str) -> List<Attempt> {
  @attempts.filter(attempt => attempt.edition == edition)
}

pub fn Tally.of(attempts: [Attempt]) -> Tally {
  Tally { right: attempts.count(attempt => attempt.is_right()), total: attempts.size }
}

pub fn Tally.wrong(self) -> Int { @total - @right }
