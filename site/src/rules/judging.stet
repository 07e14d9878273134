// The record that the page judges, which is made of all that's saved for an agent.
import ./agents { Agent, settled, with_stand_in }
import ./notes { Namesake, Note, carried_hold, gathered, has_cleared_at, with_note }
import ./readiness { hold_calls, most_calls_owed, recently_cleared_a_recall }
import ./stamps { has_all_of }

// Whether a record has all that was saved under one spacing, and any hold that there was under it.
spec fn takes_in(whole: Agent, part: Namesake, now: Moment) -> Bool {
  is_held = recently_cleared_a_recall(whole.attempts, now)
  has_all_of(whole.attempts, part.record.attempts)
    and (if recently_cleared_a_recall(part.record.attempts, now) { is_held })
    and (if part.note is some(found) { has_all_of(whole.attempts, found.clearings) })
    and (if part.note is none and part.record.expects_note { is_held })
}

pub fn judged(own: Namesake, others: [Namesake], now: Moment) -> Agent {
  claim takes_in(result, own, now)
  claim every other in others { takes_in(result, other, now) }
  claim result.is_on_team == (own.record.is_on_team or others.any(other => other.record.is_on_team))

  whole = whole_record(own, others, now)
  if own.note is none { with_note(whole, none, now) } else { whole }
}

// Whether a record has all the answers of another, and a hold with at least as many calls to go.
spec fn owes_as_much(whole: Agent, part: Agent) -> Bool {
  has_all_of(whole.attempts, part.attempts)
    and most_calls_owed(whole.attempts) >= most_calls_owed(part.attempts)
}

// This lacks only what stands for the agent's own note, if that's gone.
pub fn whole_record(own: Namesake, others: [Namesake], now: Moment) -> Agent {
  claim owes_as_much(result, own.record)
  claim every other in others {
    owes_as_much(result, other.record) and takes_in(result, other, now)
  }

  claim if own.note is some(found) { has_all_of(result.attempts, found.clearings) }
  claim result.is_on_team == (own.record.is_on_team or others.any(other => other.record.is_on_team))
  claim result.expects_note == own.record.expects_note

  whole = with_own_note(of_records(own.record, others, now), own, now)
  prove every other in others { takes_in(whole, other, now) }

  whole
}

fn of_records(own: Agent, others: [Namesake], now: Moment) -> Agent {
  claim owes_as_much(result, own)
  claim every other in others { owes_as_much(result, other.record) }
  claim every other in others {
    match other.note {
      some(found) => has_all_of(result.attempts, found.clearings)
      none => if other.record.expects_note { has_cleared_at(result.attempts, now) }
    }
  }

  claim result.is_on_team == (own.is_on_team or others.any(other => other.record.is_on_team))
  claim result.expects_note == own.expects_note

  var whole = with_calls_owed_in(settled(gathered(own, others, now)), own)
  for other in others { whole = with_calls_owed_in(whole, other.record) }
  whole
}

// A clearing that only the agent's own note has was made under their own spacing.
fn with_own_note(take whole: Agent, own: Namesake, now: Moment) -> Agent {
  claim owes_as_much(result, old whole)
  claim if own.note is some(found) { has_all_of(result.attempts, found.clearings) }
  claim result.is_on_team == (old whole).is_on_team
    and result.expects_note == (old whole).expects_note

  note = own.note else return whole
  lost = Note { clearings: note.clearings.filter(noted => not whole.attempts.has(noted)) }
  if lost.clearings.is_empty() { return whole }
  alone = with_note(settled(own.record), lost, now)
  with_calls_owed_in(with_calls_owed_in(with_note(whole, lost, now), whole), alone)
}

// Calls under another spacing did nothing to work off a hold. But a clearing that has a stamp can't
// be moved past them, since a file may have it already, and it would then count twice. So its hold
// is carried past them by a stand-in, which has as many calls to go as the hold has in `part`.
pub fn with_calls_owed_in(take whole: Agent, part: Agent) -> Agent {
  claim most_calls_owed(result.attempts) >= most_calls_owed(part.attempts)
  claim owes_as_much(result, old whole)
  claim result.is_on_team == (old whole).is_on_team
    and result.expects_note == (old whole).expects_note
  claim result.name == (old whole).name and result.naming == (old whole).naming

  owed = most_calls_owed(part.attempts)
  if owed == 0 or most_calls_owed(whole.attempts) >= owed { return whole }

  clearings = whole.attempts.filter(attempt => attempt.cleared_a_recall())
  latest = clearings.map(clearing => clearing.at).max() else panic("the part's is in the whole")
  with_stand_in(whole, carried_hold(latest), hold_calls - owed)
}
