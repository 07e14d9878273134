// The order of an agent's answers, when they come from several desks. Each answer is stamped with
// its place once, where it's given. So every desk puts the same answers in the same order.
import fnv
import json { Json }
import ./agents { Attempt }

// Answers go by their times, and at the same time a wrong one is the later. `repeats` tells apart
// those that a desk gave with no tick of its clock between them.
pub data Mark is Json { at: Moment, is_wrong: Bool, repeats: Size }
Mark is Ordered

// An answer's place is `behind` and then its own mark, and places are compared as words are in a
// dictionary. `behind` is empty unless a clock was put back, or was ahead at another desk. It then
// has the marks of answers that were given first, though their times are later.
pub data Stamp is Json { desk: Text, behind: List<Mark>, repeats: Size }

fn own_mark(attempt: Attempt) -> Mark {
  Mark { at: attempt.at, is_wrong: not attempt.is_right(), repeats: attempt.stamp?.repeats else 0 }
}

pub fn place_of(attempt: Attempt) -> List<Mark> {
  (attempt.stamp?.behind else []) + [own_mark(attempt)]
}

pub fn unstamped(attempt: Attempt) -> Attempt { Attempt { ..attempt, stamp: none } }

// Whether each of some answers is in a list, where it may have gained a stamp.
pub spec fn has_all_of(attempts: [Attempt], some_answers: [Attempt]) -> Bool {
  every attempt in some_answers { attempts.any(kept => unstamped(kept) == unstamped(attempt)) }
}

// Places an answer by its own time, as far as that still leaves it after `latest`.
pub fn stamped(attempt: Attempt, desk: Str, latest: [Mark]) -> Attempt {
  claim unstamped(result) == unstamped(attempt) and result.stamp?.desk == desk
  claim latest < place_of(result)[..]

  own = (attempt.at, not attempt.is_right())
  depth = latest.find_where(mark => (mark.at, mark.is_wrong) <= own) else latest.size
  repeats = match latest.get(depth) {
    some(mark) if (mark.at, mark.is_wrong) == own => mark.repeats + 1
    else => 0
  }

  Attempt { ..attempt, stamp: Stamp { desk, behind: latest[..depth], repeats } }
}

// Records used to have no stamps. Such a record's desk is named for its first answer, so that every
// tab stamps it alike, whether or not the stamps can be saved.
pub fn desk_named_for(first: Attempt) -> Text {
  fnv.hash_64("{first.at} {first.code} {first.given.name}").hex(16)
}

// Stamps each answer that has no stamp, after all that come before it in the list. One that's there
// with a stamp too is an old copy, from a note or from the disk, and is left out.
pub fn all_stamped(take attempts: List<Attempt>, desk: Str) -> List<Attempt> {
  claim result.all(attempt => attempt.stamp is not none)
  claim every attempt in old attempts {
    if attempt.stamp is none {
      result.any(kept => unstamped(kept) == attempt)
    } else {
      result.has(attempt)
    }
  }

  if attempts.all(attempt => attempt.stamp is not none) { return attempts }

  copies = Set.of(attempts.filter(attempt => attempt.stamp is not none).map(unstamped))
  var found = List<Attempt>(), latest = List<Mark>()
  for at, attempt in attempts {
    invariant found.all(kept => kept.stamp is not none)
    invariant every done in attempts[..at] {
      if done.stamp is none {
        copies.has(done) or found.any(kept => unstamped(kept) == done)
      } else {
        found.has(done)
      }
    }

    if copies.has(attempt) { continue }
    next = if attempt.stamp is none { stamped(attempt, desk, latest) } else { copy attempt }
    latest = max(latest, place_of(next))
    found.push(next)
  }

  found
}

spec fn place(attempt: Attempt) -> List<Mark> {
  (attempt.stamp?.behind else []) + [own_mark(attempt)]
}

// Two tabs may give different answers one place, so all else that an answer has breaks the tie.
fn tie_break(attempt: Attempt) -> (Str, Str, Str, Str, Int, Int, Bool) {
  (
    attempt.desk(),
    attempt.edition,
    attempt.check_id,
    attempt.code,
    Int(attempt.expected),
    Int(attempt.given),
    attempt.stamp is none,
  )
}

pub spec fn goes_before(one: Attempt, other: Attempt) -> Bool {
  opaque
  place(one) < place(other) or (place(one) == place(other) and tie_break(one) < tie_break(other))
}

proof fn has_no_ties(a: Attempt, b: Attempt) {
  claim goes_before(a, b) or goes_before(b, a) or a == b
}

fn mark_at(attempt: Attempt, depth: Size) -> Mark? {
  claim result == place(attempt).get(depth)

  behind = attempt.stamp?.behind.size else 0
  if depth == behind { own_mark(attempt) } else { attempt.stamp?.behind.get(depth) }
}

// Every record is put in order whenever one changes, so this builds no lists.
pub fn is_before(one: Attempt, other: Attempt) -> Bool {
  claim result == goes_before(one, other)

  for depth in 0..=(one.stamp?.behind.size else 0) {
    invariant depth <= place(other).size and place(one)[..depth] == place(other)[..depth]

    (some(mine), some(theirs)) = (mark_at(one, depth), mark_at(other, depth)) else return false
    if mine != theirs { return mine < theirs }
  }

  (one.stamp?.behind.size else 0) < (other.stamp?.behind.size else 0)
    or tie_break(one) < tie_break(other)
}

// Each of the answers once, by their places.
pub fn in_order(take attempts: List<Attempt>) -> List<Attempt> {
  claim every attempt: Attempt { result.has(attempt) == (old attempts).has(attempt) }
  claim result.strictly_sorted(goes_before)

  // Sorting needs a true order.
  prove every a in attempts {
    every b in attempts {
      every c in attempts {
        not (goes_before(a, b) and goes_before(b, a))
          and (not goes_before(a, c) or goes_before(a, b) or goes_before(b, c))
      }
    }
  }

  attempts.sort_with(is_before)
  proof drops_the_ties(attempts)
  attempts.dedup()
  attempts
}

// Only copies of one answer tie, so they end up side by side.
proof fn drops_the_ties(attempts: [Attempt]) {
  require attempts.sorted(goes_before)
  claim attempts.deduped().strictly_sorted(goes_before)
  claim every kept in attempts.deduped() { attempts.has(kept) }

  if attempts.size > 0 {
    (rest, last) = (attempts[..attempts.size - 1], attempts[attempts.size - 1])
    drops_the_ties(rest)
    kept = rest.deduped()
    if kept.size > 0 and last != kept[kept.size - 1] {
      end = kept[kept.size - 1]
      has_no_ties(end, last)
    }
  }
}
