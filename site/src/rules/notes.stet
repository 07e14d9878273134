// A hold mustn't depend on one save, since a record can fail to save, be damaged, or be overwritten
// by a tab that has an older copy. So each agent's recent clearings are also kept in a note, apart
// from their record. A note that can't be brought up to date is removed, which takes no room, and
// its absence then counts as a clearing.
import json { Json }
import ./agents { Agent, Attempt }
import ./readiness { hold_calls, hold_time, recently_cleared_a_recall }

pub data Note { clearings: List<Attempt> } where clearings.all(noted => noted.cleared_a_recall())
pub Note is Json { is_saved = true }

pub fn Note.about(agent: Agent, now: Moment) -> Note {
  claim every noted in result.clearings { agent.attempts.has(noted) }
  claim every at in 0..agent.attempts.size {
    attempt = agent.attempts[at]
    calls_since = agent.attempts.size - 1 - at
    if attempt.cleared_a_recall() and (calls_since < 20 or now - attempt.at < 1h) {
      result.clearings.has(attempt)
    }
  }

  var clearings = List<Attempt>()
  for at, attempt in agent.attempts {
    is_recent = agent.attempts.size - at <= hold_calls or now - attempt.at < hold_time
    if attempt.cleared_a_recall() and is_recent { clearings.push(attempt) }
  }

  Note { clearings }
}

pub fn Note.includes(self, other: Note) -> Bool {
  other.clearings.all(clearing => @clearings.has(clearing))
}

// Stands for a clearing that was lost along with its note. Nobody knows when that was, so it's
// taken to be now.
fn lost_clearing(now: Moment) -> Attempt {
  Attempt { at: now, edition: "", check_id: "", code: "", expected: :covered, given: :not_covered }
}

pub fn is_lost_clearing(attempt: Attempt) -> Bool { attempt == lost_clearing(attempt.at) }

// Puts back any clearing that a saved record lacks.
pub fn restored(saved: Agent, note: Note?, now: Moment) -> Agent {
  spec is_whole = match note {
    some(found) => every noted in found.clearings { saved.attempts.has(noted) }
    none => not saved.expects_note
  }

  // A record that has lost something is on hold, and any other is left alone.
  claim if is_whole { result == saved } else { recently_cleared_a_recall(result.attempts, now) }
  claim if note is some(found) {
    every noted in found.clearings { result.attempts.has(noted) }
  }

  claim saved.attempts.is_prefix_of(result.attempts)
  claim result.name == saved.name and result.is_on_team == saved.is_on_team

  var agent = saved
  match note {
    some(found) => for noted in found.clearings {
      if not agent.attempts.has(noted) { agent.record(noted) }
    }
    none => if agent.expects_note { agent.record(lost_clearing(now)) }
  }

  agent
}

// Whatever record is found in place of the true one, the note keeps the agent on hold for the hour.
pub proof fn a_hold_outlasts_its_record(
  agent: Agent,
  clearing: Attempt,
  found: Agent,
  note: Note,
  later: Moment,
) {
  require agent.attempts.has(clearing) and clearing.cleared_a_recall()
  require note.includes(Note.about(agent, clearing.at))
  require later - clearing.at < 1h
  claim recently_cleared_a_recall(restored(found, note, later).attempts, later)
}
