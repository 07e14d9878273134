// A hold mustn't depend on one save, since a record can fail to save, be damaged, or be overwritten
// by a tab that has an older copy. So each agent's recent clearings are also kept in a note, apart
// from their record. A note that can't be brought up to date is removed, which takes no room, and
// its absence then counts as a clearing.
import json { Json }
import ./agents { Agent, Attempt, joined, settled }
import ./readiness { calls_after, calls_owed, hold_time, recently_cleared_a_recall }
import ./stamps { has_all_of, unstamped }

pub data Note { clearings: List<Attempt> } where clearings.all(noted => noted.cleared_a_recall())
pub Note is Json { is_saved = true }

pub fn Note.about(agent: Agent, now: Moment) -> Note {
  claim every noted in result.clearings { agent.attempts.has(noted) }
  claim every at in 0..agent.attempts.size {
    attempt = agent.attempts[at]
    calls_since = calls_after(agent.attempts, at)
    if attempt.cleared_a_recall() and (calls_since < 20 or now - attempt.at < 1h) {
      result.clearings.has(attempt)
    }
  }

  var clearings = List<Attempt>()
  for at, attempt in agent.attempts {
    if not attempt.cleared_a_recall() { continue }
    if calls_owed(agent.attempts, at) > 0 or now - attempt.at < hold_time {
      clearings.push(attempt)
    }
  }

  Note { clearings }
}

pub fn Note.includes(self, other: Note) -> Bool {
  other.clearings.all(clearing => @clearings.has(clearing))
}

// The note as it was written before answers had stamps.
pub fn Note.without_stamps(self) -> Note { Note { clearings: @clearings.map(unstamped) } }

// Stands for a clearing that was lost along with its note. Nobody knows when that was, so it's
// taken to be now.
fn lost_clearing(now: Moment) -> Attempt {
  Attempt { at: now, edition: "", check_id: "", code: "", expected: :covered, given: :not_covered }
}

pub fn is_lost_clearing(attempt: Attempt) -> Bool {
  unstamped(attempt) == lost_clearing(attempt.at)
}

// Stands for a clearing whose hold was carried past the calls under another spacing of a name.
pub fn carried_hold(at: Moment) -> Attempt { Attempt { ..lost_clearing(at), check_id: "joined" } }

pub fn is_carried_hold(attempt: Attempt) -> Bool { unstamped(attempt) == carried_hold(attempt.at) }

// These bring a hold, but aren't answers.
pub fn is_stand_in(attempt: Attempt) -> Bool {
  is_lost_clearing(attempt) or is_carried_hold(attempt)
}

pub spec fn has_cleared_at(attempts: [Attempt], at: Moment) -> Bool {
  attempts.any(attempt => attempt.cleared_a_recall() and attempt.at == at)
}

// Puts back any clearing that a saved record lacks.
pub fn restored(saved: Agent, note: Note?, now: Moment) -> Agent {
  spec is_whole = match note {
    some(found) => every noted in found.clearings { saved.attempts.has(noted) }
    none => not saved.expects_note
  }

  // A record that has lost something is on hold, and any other is left alone.
  claim if is_whole { result == saved } else { recently_cleared_a_recall(result.attempts, now) }
  claim if note is some(found) {
    every noted in found.clearings { result.attempts.has(noted) }
  }

  claim if note is none and saved.expects_note { has_cleared_at(result.attempts, now) }
  claim saved.attempts.is_prefix_of(result.attempts) and result.expects_note == saved.expects_note
  claim result.name == saved.name and result.is_on_team == saved.is_on_team

  var agent = copy saved
  match note {
    some(found) => for noted in found.clearings {
      if not agent.attempts.has(noted) { agent.record(noted) }
    }
    none => if agent.expects_note { agent.record(lost_clearing(now)) }
  }

  agent
}

// A settled record, read with its note. A clearing that's put back goes to its own place, so the
// calls that came after it count here just as they would at any other desk.
pub fn with_note(saved: Agent, note: Note?, now: Moment) -> Agent {
  claim if note is none and saved.expects_note { recently_cleared_a_recall(result.attempts, now) }
  claim if note is some(found) {
    every noted in found.clearings {
      result.attempts.any(kept => unstamped(kept) == unstamped(noted))
    }
  }

  claim if note is some(found) and found.clearings.all(noted => saved.attempts.has(noted)) {
    result == saved
  }

  claim if note is none and not saved.expects_note { result == saved }
  claim has_all_of(result.attempts, saved.attempts)
  claim result.is_on_team == saved.is_on_team and result.expects_note == saved.expects_note

  whole = restored(saved, note, now)
  if whole.attempts.size == saved.attempts.size { whole } else { settled(whole) }
}

// A record that was saved under one spacing of an agent's name, and the note beside it.
pub data Namesake { record: Agent, note: Note? }

// Joins those to the agent's own record, with any clearing that they lack. The result still has to
// be read with the agent's own note.
pub fn gathered(own: Agent, others: [Namesake], now: Moment) -> Agent {
  spec is_held = recently_cleared_a_recall(result.attempts, now)
  claim if recently_cleared_a_recall(own.attempts, now) { is_held }
  claim every attempt in own.attempts { result.attempts.has(attempt) }
  claim every other in others {
    (every attempt in other.record.attempts { result.attempts.has(attempt) })
      and if recently_cleared_a_recall(other.record.attempts, now) { is_held }
  }

  claim every other in others {
    match other.note {
      some(found) => every noted in found.clearings { result.attempts.has(noted) }
      none => if other.record.expects_note { is_held and has_cleared_at(result.attempts, now) }
    }
  }

  claim result.is_on_team == (own.is_on_team or others.any(other => other.record.is_on_team))
  claim result.name == own.name and result.expects_note == own.expects_note
  claim if others.is_empty() { result == own }

  var agent = own
  for other in others { agent = joined(agent, other.record) }

  // A note stays after its record has been joined, so it's read with the whole, which lacks
  // nothing.
  for other in others {
    agent.expects_note = other.record.expects_note
    agent = restored(agent, other.note, now)
  }

  agent.expects_note = own.expects_note
  agent
}

// Whatever record is found in place of the true one, the note keeps the agent on hold for the hour.
pub proof fn a_hold_outlasts_its_record(
  agent: Agent,
  clearing: Attempt,
  found: Agent,
  note: Note,
  later: Moment,
) {
  require agent.attempts.has(clearing) and clearing.cleared_a_recall()
  require note.includes(Note.about(agent, clearing.at))
  require later - clearing.at < 1h
  claim recently_cleared_a_recall(restored(found, note, later).attempts, later)
}
