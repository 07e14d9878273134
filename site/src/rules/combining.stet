// Every way in which an agent's record is combined with anything else. None loses an answer. There
// are four kinds, each with a section below, and they differ in whose calls work off a hold.
//
// 1. *Merging* two copies of one record, when a tab couldn't save its own and another tab has saved
//    since. They share one history, so any later call counts.
// 2. *Restoring* from its note the clearings that a record has lost, whenever it's read or saved.
//    Each goes back to its own place, so the calls that followed it still count.
// 3. *Joining* records that one desk kept under names which now match, whenever they're read, or
//    come in one file. The desk showed the hold under just one of those names, so calls under the
//    others don't count toward it.
// 4. *Adding* results from a file, along with any agents here whom it shows to be one. These are
//    taken as coming from different desks, so any later call counts. They go by their stamps alone,
//    which is why the order of the files doesn't matter.
import ./agents { Agent, Attempt, settled, with_attempts }
import ./names { tidy }
import ./notes { Note }
import ./readiness { hold_calls, most_calls_owed, recently_cleared_a_recall }
import ./renaming { Naming }
import ./results { Results, has_no_blank_name }
import ./stamps { goes_before, has_all_of, in_order, is_before, place_of, stamped, unstamped }
import ./stand_ins { carried_hold, is_stand_in, lost_clearing }

// The record and the note that a browser has under one key.
pub data Stored { record: Agent, note: Note? }

// The record that the page judges, which is all that's stored for an agent, joined and restored.
// `own` is what's under their home, and `others` what's under their former keys (state/homes.stet).
pub fn judged(own: Stored, others: [Stored], now: Moment) -> Agent {
  // These carry rules 3 and 5 from storage to `standing`. The claims of restoring and joining are
  // steps toward them.
  claim takes_in(result, own, now)
  claim every other in others { takes_in(result, other, now) }
  claim result.is_on_team == (own.record.is_on_team or others.any(other => other.record.is_on_team))

  whole = joined_in_browser(own, others, now)
  if own.note is none { restored_from_note(whole, none, now) } else { whole }
}

// Rule 3, when saving fails. Whatever record is found in place of the true one, its note keeps the
// agent on hold for the hour, whether that's under their home or a former key.
pub proof fn a_hold_outlasts_its_record(
  agent: Agent,
  clearing: Attempt,
  note: Note,
  own: Stored,
  others: [Stored],
  later: Moment,
) {
  require agent.attempts.has(clearing) and clearing.cleared_a_recall()
  require note.includes(Note.about(agent, clearing.at))
  require own.note == note or others.any(other => other.note == note)
  require later - clearing.at < 1h
  claim if judged(own, others, later) returns whole {
    recently_cleared_a_recall(whole.attempts, later)
  }
}

// Whether a record has all that was stored under one key, and any hold that there was under it.
spec fn takes_in(whole: Agent, part: Stored, now: Moment) -> Bool {
  is_held = recently_cleared_a_recall(whole.attempts, now)
  has_all_of(whole.attempts, part.record.attempts)
    and (if recently_cleared_a_recall(part.record.attempts, now) { is_held })
    and (if part.note is some(found) { has_all_of(whole.attempts, found.clearings) })
    and (if part.note is none and part.record.expects_note { is_held })
}

// Whether a record has all the answers of another, and a hold with at least as many calls to go.
spec fn owes_as_much(whole: Agent, part: Agent) -> Bool {
  has_all_of(whole.attempts, part.attempts)
    and most_calls_owed(whole.attempts) >= most_calls_owed(part.attempts)
}

spec fn has_cleared_at(attempts: [Attempt], at: Moment) -> Bool {
  attempts.any(attempt => attempt.cleared_a_recall() and attempt.at == at)
}

// 1. Merging

// The unsaved copy's own answers go in by their times, so that an older one can't make up for a
// later miss, or count toward lifting a hold.
pub fn merged_copies(saved: Agent, unsaved: Agent) -> Agent {
  claim every attempt: Attempt {
    result.attempts.has(attempt) == (saved.attempts.has(attempt) or unsaved.attempts.has(attempt))
  }

  claim result.expects_note == (saved.expects_note or unsaved.expects_note)
  claim result.original_name == unsaved.original_name and result.is_on_team == unsaved.is_on_team

  var attempts = saved.attempts
  for attempt in unsaved.attempts {
    if attempts.has(attempt) { continue }
    before = attempts.find_last_where(other => other.at <= attempt.at)
    attempts.insert(if before is some(at) { at + 1 } else { 0 }, attempt)
  }

  var both = with_attempts(copy unsaved, attempts)
  both.expects_note = saved.expects_note or unsaved.expects_note
  both
}

// 2. Restoring

// A settled record, with any clearing that it lacks, or with a stand-in if its note is gone.
pub fn restored_from_note(saved: Agent, note: Note?, now: Moment) -> Agent {
  claim if note is none and saved.expects_note { recently_cleared_a_recall(result.attempts, now) }
  claim if note is some(found) {
    every noted in found.clearings {
      result.attempts.any(kept => unstamped(kept) == unstamped(noted))
    }
  }

  claim if note is some(found) and found.clearings.all(noted => saved.attempts.has(noted)) {
    result == saved
  }

  claim if note is none and not saved.expects_note { result == saved }
  claim has_all_of(result.attempts, saved.attempts)
  claim result.is_on_team == saved.is_on_team and result.expects_note == saved.expects_note

  whole = with_lost_clearings(saved, note, now)
  if whole.attempts.size == saved.attempts.size { whole } else { settled(whole) }
}

// They go at the end, until the record is settled.
fn with_lost_clearings(saved: Agent, note: Note?, now: Moment) -> Agent {
  spec is_whole = match note {
    some(found) => every noted in found.clearings { saved.attempts.has(noted) }
    none => not saved.expects_note
  }

  // A record that has lost something is on hold, and any other is left alone.
  claim if is_whole { result == saved } else { recently_cleared_a_recall(result.attempts, now) }
  claim if note is some(found) {
    every noted in found.clearings { result.attempts.has(noted) }
  }

  claim if note is none and saved.expects_note { has_cleared_at(result.attempts, now) }
  claim saved.attempts.is_prefix_of(result.attempts) and result.expects_note == saved.expects_note
  claim result.original_name == saved.original_name and result.is_on_team == saved.is_on_team

  var agent = copy saved
  match note {
    some(found) => for noted in found.clearings {
      if not agent.attempts.has(noted) { agent.record(noted) }
    }
    none => if agent.expects_note { agent.record(lost_clearing(now)) }
  }

  agent
}

// 3. Joining
//
// A hold has to be got past the calls under the other names, and how depends on its clearing. One
// that has no stamp yet is moved, by `with_clearing_moved`. One that has a stamp has to stay in its
// place, since a file may have it already, so `with_holds_carried` adds a stand-in for it.

// This lacks only the stand-in for the agent's own note, if that's gone. A record is changed in
// this form, since that stand-in isn't saved until a new note can be.
pub fn joined_in_browser(own: Stored, others: [Stored], now: Moment) -> Agent {
  claim owes_as_much(result, own.record)
  claim every other in others {
    owes_as_much(result, other.record) and takes_in(result, other, now)
  }

  claim if own.note is some(found) { has_all_of(result.attempts, found.clearings) }
  claim result.is_on_team == (own.record.is_on_team or others.any(other => other.record.is_on_team))
  claim result.expects_note == own.record.expects_note

  whole = with_own_note(with_former_keys(own.record, others, now), own, now)
  prove every other in others { takes_in(whole, other, now) }

  whole
}

// A file has no notes and all its answers have stamps, so only the holds need any care.
pub fn joined_in_file(parts: [Results]) -> Results {
  require parts.size > 0
  proved require every part in parts { has_no_blank_name(part) }
  claim has_no_blank_name(result)

  if parts is [only] { return only }

  var whole = Agent.stranger(parts[0].name)
  for part in parts {
    invariant tidy(whole.shown_name()) != ""

    whole = added_results(whole, part)
  }

  Results.of(with_holds_carried(whole, parts.map(part => most_calls_owed(in_order(part.attempts)))))
}

fn with_former_keys(own: Agent, others: [Stored], now: Moment) -> Agent {
  claim owes_as_much(result, own)
  claim every other in others { owes_as_much(result, other.record) }
  claim every other in others {
    match other.note {
      some(found) => has_all_of(result.attempts, found.clearings)
      none => if other.record.expects_note { has_cleared_at(result.attempts, now) }
    }
  }

  claim result.is_on_team == (own.is_on_team or others.any(other => other.record.is_on_team))
  claim result.expects_note == own.expects_note

  owed_by_others = others.map(other => most_calls_owed(other.record.attempts))
  whole = settled(pooled(own, others, now))
  with_holds_carried(whole, [most_calls_owed(own.attempts)] + owed_by_others)
}

// A clearing that only the agent's own note has was made under their own name.
fn with_own_note(take whole: Agent, own: Stored, now: Moment) -> Agent {
  claim owes_as_much(result, old whole)
  claim if own.note is some(found) { has_all_of(result.attempts, found.clearings) }
  claim result.is_on_team == (old whole).is_on_team
    and result.expects_note == (old whole).expects_note

  note = own.note else return whole
  lost = Note { clearings: note.clearings.filter(noted => not whole.attempts.has(noted)) }
  if lost.clearings.is_empty() { return whole }
  alone = restored_from_note(settled(own.record), lost, now)
  owed = [most_calls_owed(whole.attempts), most_calls_owed(alone.attempts)]
  with_holds_carried(restored_from_note(whole, lost, now), owed)
}

// The answers of all the records, and any clearing that the others' notes have. It isn't settled.
fn pooled(own: Agent, others: [Stored], now: Moment) -> Agent {
  spec is_held = recently_cleared_a_recall(result.attempts, now)
  claim if recently_cleared_a_recall(own.attempts, now) { is_held }
  claim every attempt in own.attempts { result.attempts.has(attempt) }
  claim every other in others {
    (every attempt in other.record.attempts { result.attempts.has(attempt) })
      and if recently_cleared_a_recall(other.record.attempts, now) { is_held }
  }

  claim every other in others {
    match other.note {
      some(found) => every noted in found.clearings { result.attempts.has(noted) }
      none => if other.record.expects_note { is_held and has_cleared_at(result.attempts, now) }
    }
  }

  claim result.is_on_team == (own.is_on_team or others.any(other => other.record.is_on_team))
  claim result.original_name == own.original_name and result.expects_note == own.expects_note
  claim if others.is_empty() { result == own }

  var agent = own
  for other in others { agent = interleaved(agent, other.record) }

  // A note stays after its record has been joined, so it's read with the whole, which lacks
  // nothing.
  for other in others {
    agent.expects_note = other.record.expects_note
    agent = with_lost_clearings(agent, other.note, now)
  }

  agent.expects_note = own.expects_note
  agent
}

// The answers go in by their times, and each record's keep their order.
fn interleaved(one: Agent, other: Agent) -> Agent {
  claim every attempt: Attempt {
    result.attempts.has(attempt) == (one.attempts.has(attempt) or other.attempts.has(attempt))
  }

  claim every now: Moment {
    if recently_cleared_a_recall(one.attempts, now)
        or recently_cleared_a_recall(other.attempts, now) {
      recently_cleared_a_recall(result.attempts, now)
    }
  }

  claim result.is_on_team == (one.is_on_team or other.is_on_team)
  claim result.original_name == one.original_name and result.expects_note == one.expects_note

  var attempts = copy one.attempts, place = 0
  for at, attempt in other.attempts {
    invariant every known: Attempt {
      attempts.has(known) == (one.attempts.has(known) or other.attempts[..at].has(known))
    }

    if one.attempts.has(attempt) { continue }
    while place < attempts.size and attempts[place].at <= attempt.at { place += 1 }
    attempts.insert(place, attempt)
    place += 1
  }

  var both = with_attempts(copy one, attempts)
  both.share_membership(other)
  with_clearing_moved(with_clearing_moved(both, one), other)
}

// Moves the latest clearing in `part` until it has no more calls after it in `whole` than it has
// there. If it has a stamp, settling the record puts it back.
fn with_clearing_moved(whole: Agent, part: Agent) -> Agent {
  proved require every attempt in part.attempts { whole.attempts.has(attempt) }
  claim every attempt: Attempt { result.attempts.has(attempt) == whole.attempts.has(attempt) }
  claim every now: Moment {
    if recently_cleared_a_recall(whole.attempts, now)
        or recently_cleared_a_recall(part.attempts, now) {
      recently_cleared_a_recall(result.attempts, now)
    }
  }

  at = part.attempts.find_last_where(attempt => attempt.cleared_a_recall()) else return whole
  calls_since = hold_calls - most_calls_owed(part.attempts)
  if calls_since >= hold_calls
      or whole.attempts.last_items(calls_since + 1).any(attempt => attempt.cleared_a_recall()) {
    return whole
  }

  var attempts = whole.attempts
  clearing = attempts.remove(attempts.find(part.attempts[at]) else panic("it's in the whole"))
  attempts.insert(attempts.size - calls_since, clearing)
  with_attempts(whole, attempts)
}

// `owed_by_parts` has the calls that each part of a settled record had to go on its hold. Wherever
// the whole has fewer, it gets a stand-in that has that many.
fn with_holds_carried(take whole: Agent, owed_by_parts: [Int]) -> Agent {
  claim every owed in owed_by_parts { most_calls_owed(result.attempts) >= owed }
  claim owes_as_much(result, old whole)
  claim result.is_on_team == (old whole).is_on_team
    and result.expects_note == (old whole).expects_note
  claim result.original_name == (old whole).original_name and result.naming == (old whole).naming

  var agent = whole
  for owed in owed_by_parts {
    if owed == 0 or most_calls_owed(agent.attempts) >= owed { continue }
    clearings = agent.attempts.filter(attempt => attempt.cleared_a_recall())
    latest = clearings.map(clearing => clearing.at).max() else panic("the part's is in the whole")
    agent = with_stand_in(agent, carried_hold(latest), hold_calls - owed)
  }

  agent
}

// Places it in a settled record, with no more than this many calls after it.
fn with_stand_in(take agent: Agent, clearing: Attempt, calls_since: Size) -> Agent {
  require calls_since < agent.attempts.size and clearing.cleared_a_recall()
  claim most_calls_owed(result.attempts) >= 20 - calls_since
  claim every attempt in old agent.attempts { result.attempts.has(attempt) }
  claim result.is_on_team == old agent.is_on_team and result.expects_note == old agent.expects_note

  var attempts = copy agent.attempts
  var at = attempts.size - calls_since
  stand_in = stamped(clearing, agent.desk, place_of(attempts[at - 1]))
  while at < attempts.size and is_before(attempts[at], stand_in) { at += 1 }
  attempts.insert(at, stand_in)
  with_attempts(agent, attempts)
}

// 4. Adding

// `here` is the agent's settled record in this browser. results.stet proves rules 8 to 10 of this.
pub fn added_results(take here: Agent, handed: Results) -> Agent {
  claim every attempt: Attempt {
    result.attempts.has(attempt)
      == ((old here).attempts.has(attempt) or handed.attempts.has(attempt))
  }

  claim result.attempts.strictly_sorted(goes_before)

  // Rule 11.
  spec has_new_answer = any attempt in handed.attempts {
    not is_stand_in(attempt) and not (old here).attempts.has(attempt)
  }

  claim result.is_on_team
    == ((old here).is_on_team
      or (handed.is_on_team and (not (old here).has_joined_here or has_new_answer)))

  joins = handed.is_on_team and (not here.was_taken_off() or handed.count_new(here) > 0)
  attempts = in_order(here.attempts + handed.attempts)
  var agent = with_attempts(here, attempts)
  if joins { agent.join() }
  agent.learn_names(handed.naming.map(naming => Naming { ..naming, keys: handed.keys() }))
  agent
}

// `others` are the settled records of agents here whom a file shows to be this one. Their answers
// go together just as they would have if that file had come first.
pub fn added_agents(take here: Agent, others: [Agent]) -> Agent {
  var agent = here
  for other in others {
    attempts = in_order(agent.attempts + other.attempts)
    agent = with_attempts(agent, attempts)
    agent.share_membership(other)
    agent.learn_names(other.naming)
  }

  agent
}
