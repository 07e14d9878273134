// The order of an agent's answers, when they come from several desks. Each answer is stamped with
// its place once, where it's given. So every desk puts the same answers in the same order.
import fnv
import json { Json }
import ./agents { Attempt }

// Answers go by their times, and at the same time a wrong one is the later. `repeats` tells apart
// those that a desk gave with no tick of its clock between them.
pub data Mark is Json { at: Moment, is_wrong: Bool, repeats: Size }
Mark is Ordered

// An answer's place is `behind` and then its own mark, and places are compared as words are in a
// dictionary. `behind` is empty unless a clock was put back, or was ahead at another desk. It then
// has the marks of answers that were given first, though their times are later.
pub data Stamp is Json { desk: Text, behind: List<Mark>, repeats: Size }

pub fn place_of(attempt: Attempt) -> List<Mark> {
  own = Mark {
    at: attempt.at,
    is_wrong: not attempt.is_right(),
    repeats: attempt.stamp?.repeats else 0,
  }

  if attempt.stamp is some(stamp) { stamp.behind + [own] } else { [own] }
}

pub fn unstamped(attempt: Attempt) -> Attempt { Attempt { ..attempt, stamp: none } }

// Places an answer by its own time, as far as that still leaves it after `latest`.
pub fn stamped(attempt: Attempt, desk: Str, latest: [Mark]) -> Attempt {
  own = (attempt.at, not attempt.is_right())
  depth = latest.find_where(mark => (mark.at, mark.is_wrong) <= own) else latest.size
  repeats = match latest.get(depth) {
    some(mark) if (mark.at, mark.is_wrong) == own => mark.repeats + 1
    else => 0
  }

  Attempt { ..attempt, stamp: Stamp { desk, behind: latest[..depth], repeats } }
}

// Records used to have no stamps. Such a record's desk is named for its first answer, so that every
// tab stamps it alike, whether or not the stamps can be saved.
pub fn desk_named_for(first: Attempt) -> Text {
  fnv.hash_64("{first.at} {first.code} {first.given.name}").hex(16)
}

// Stamps each answer that has no stamp, after all that come before it in the list. One that's there
// with a stamp too is an old copy, from a note or from the disk, and is left out.
pub fn all_stamped(take attempts: List<Attempt>, desk: Str) -> List<Attempt> {
  if attempts.all(attempt => attempt.stamp is not none) { return attempts }

  copies = Set.of(attempts.filter(attempt => attempt.stamp is not none).map(unstamped))
  var found = List<Attempt>(), latest = List<Mark>()
  for attempt in attempts {
    if copies.has(attempt) { continue }
    next = if attempt.stamp is none { stamped(attempt, desk, latest) } else { copy attempt }
    latest = max(latest, place_of(next))
    found.push(next)
  }

  found
}

// Two tabs may give different answers one place, so all else that an answer has breaks the tie.
fn rank_of(attempt: Attempt) -> (List<Mark>, Text, Text, Text, Text, Int, Int) {
  (
    place_of(attempt),
    attempt.desk(),
    attempt.edition,
    attempt.check_id,
    attempt.code,
    Int(attempt.expected),
    Int(attempt.given),
  )
}

// When an answer's place begins. That's nearly always enough to order it, and is quick to find.
fn start_of(attempt: Attempt) -> Moment {
  if attempt.stamp is some(stamp) and stamp.behind.first() is some(mark) {
    mark.at
  } else {
    attempt.at
  }
}

fn is_before(one: Attempt, other: Attempt) -> Bool {
  claim result == (rank_of(one) < rank_of(other))

  if start_of(one) != start_of(other) {
    start_of(one) < start_of(other)
  } else {
    rank_of(one) < rank_of(other)
  }
}

// Each of the answers once, by their places.
pub fn in_order(take attempts: List<Attempt>) -> List<Attempt> {
  attempts.sort_with(is_before)
  attempts.dedup()
  attempts
}
