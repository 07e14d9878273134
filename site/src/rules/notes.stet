// A hold mustn't depend on one save, since a record can fail to save, be damaged, or be overwritten
// by a tab that has an older copy. So each agent's recent clearings are also kept in a note, apart
// from their record. A note that can't be brought up to date is removed, which takes no room, and
// its absence then counts as a clearing. combining.stet reads a record with its note.
import json { Json }
import ./agents { Agent, Attempt }
import ./readiness { calls_after, calls_owed, hold_time }
import ./stamps { unstamped }

pub data Note { clearings: List<Attempt> } where clearings.all(noted => noted.cleared_a_recall())
pub Note is Json { is_saved = true }

pub fn Note.about(agent: Agent, now: Moment) -> Note {
  claim every noted in result.clearings { agent.attempts.has(noted) }
  claim every at in 0..agent.attempts.size {
    attempt = agent.attempts[at]
    calls_since = calls_after(agent.attempts, at)
    if attempt.cleared_a_recall() and (calls_since < 20 or now - attempt.at < 1h) {
      result.clearings.has(attempt)
    }
  }

  var clearings = List<Attempt>()
  for at, attempt in agent.attempts {
    if not attempt.cleared_a_recall() { continue }
    if calls_owed(agent.attempts, at) > 0 or now - attempt.at < hold_time {
      clearings.push(attempt)
    }
  }

  Note { clearings }
}

pub fn Note.includes(self, other: Note) -> Bool {
  other.clearings.all(clearing => @clearings.has(clearing))
}

// The note as it was written before answers had stamps.
pub fn Note.without_stamps(self) -> Note { Note { clearings: @clearings.map(unstamped) } }
