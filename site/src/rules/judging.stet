// The record that the page judges, which is made of all that's saved for an agent.
import ./agents { Agent, Attempt, settled, with_answers }
import ./notes { Namesake, Note, carried_hold, gathered, with_note }
import ./readiness { most_calls_owed, recently_cleared_a_recall }
import ./stamps { goes_before, place_of, stamped, unstamped }

pub fn judged(own: Namesake, others: [Namesake], now: Moment) -> Agent {
  whole = whole_record(own, others, now)
  if own.note is none { with_note(whole, none, now) } else { whole }
}

// This lacks only what stands for the agent's own note, if that's gone.
pub fn whole_record(own: Namesake, others: [Namesake], now: Moment) -> Agent {
  var whole = with_calls_owed_in(settled(gathered(own.record, others, now)), own.record)
  for other in others { whole = with_calls_owed_in(whole, other.record) }

  // A clearing that only the agent's own note has was made under their own spacing.
  note = own.note else return whole
  lost = Note { clearings: note.clearings.filter(noted => not whole.attempts.has(noted)) }
  if lost.clearings.is_empty() { return whole }
  alone = with_note(settled(own.record), lost, now)
  with_calls_owed_in(with_calls_owed_in(with_note(whole, lost, now), whole), alone)
}

// Calls under another spacing did nothing to work off a hold. But a clearing that has a stamp can't
// be moved past them, since a file may have it already, and it would then count twice. So its hold
// is carried past them by a stand-in, which has as many calls to go as the hold has in `part`.
fn with_calls_owed_in(take whole: Agent, part: Agent) -> Agent {
  owed = most_calls_owed(part.attempts)
  if owed == 0 or most_calls_owed(whole.attempts) >= owed { return whole }

  clearings = whole.attempts.filter(attempt => attempt.cleared_a_recall())
  latest = clearings.map(clearing => clearing.at).max() else panic("the part's is in the whole")
  before = whole.attempts[whole.attempts.size - (readiness.hold_calls - owed) - 1]
  stand_in = stamped(carried_hold(latest), whole.desk, place_of(before))
  with_answers(whole, [stand_in])
}
