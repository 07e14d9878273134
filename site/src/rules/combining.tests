import json
import ./fixtures { answered, noon, toasters }
import ./readiness { standing }
import ./stand_ins { is_carried_hold }
import ./syllabus { Syllabus }

const plan = Syllabus(toasters())

fn right_at(seconds: [Int]) -> Agent {
  with_attempts(Agent("Ada"), seconds.map(second => answered(:covered, noon + 1s * second)))
}

test "an unsaved answer goes in once, by its time, and the saved ones keep their order" {
  expect merged_copies(right_at([1, 3, 4]), right_at([1, 2])) == right_at([1, 2, 3, 4])
  expect merged_copies(right_at([2]), right_at([1, 3])) == right_at([1, 2, 3])
  expect merged_copies(right_at([5, 1, 2]), right_at([5, 3])) == right_at([5, 1, 2, 3])
}

test "a clearing is put back once, with its own time" {
  note = Note { clearings: [answered(:not_covered, noon)] }
  once = with_lost_clearings(Agent("Ada"), note, noon + 5m)
  expect once.attempts == note.clearings and with_lost_clearings(once, note, noon + 6m) == once
}

test "a record from before there were notes is taken as it is" {
  agent = json.decode<Agent>(`{"name":"Ada","is_on_team":true,"attempts":[]}`)
  expect with_lost_clearings(agent, none, noon) == Agent("Ada")
}

test "two records are joined by their times, and each keeps its order if the clock went back" {
  expect interleaved(right_at([1, 3, 4]), right_at([2, 3, 5])) == right_at([1, 2, 3, 4, 5])
  expect interleaved(right_at([2, 6]), right_at([5, 1, 7])) == right_at([2, 5, 1, 6, 7])
  expect interleaved(right_at([]), right_at([5, 1, 1])) == right_at([5, 1, 1])
}

type Spacing = Int where 0 <= it <= 2
type Run = Int where 0 <= it <= 25

// A run of right answers under one spacing of a name, which may begin with a clearing.
data Sitting { spacing: Spacing, clears: Bool, right: Run }

test "a joined record has just the longer of the two holds, and its other answers are in order" (
  sittings: List<Sitting>,
) {
  var records = [Agent("Ada King"), Agent("Ada  King")], now = noon
  for sitting in sittings.first_items(6) {
    for call in 0..=sitting.right {
      now += 2m
      is_clearing = sitting.clears and call == 0
      records[sitting.spacing % 2].record(
        answered(if is_clearing { :not_covered } else { :covered }, now)
      )
    }
  }

  both = interleaved(records[0], records[1])
  holds = records.map(record => hold_of(record, now))
  expect hold_of(both, now) == (max(holds[0].0, holds[1].0), max(holds[0].1, holds[1].1))
  expect both.attempts.size == records.sum(record => record.attempts.size)
  times = both.attempts.filter(attempt => attempt.is_right()).map(attempt => attempt.at)
  expect times == times.sorted()
}

fn hold_of(agent: Agent, now: Moment) -> (Int, Duration) {
  hold = standing(agent, plan, now).hold else return (0, 0s)
  (hold.calls_left, hold.time_left)
}

test "stamped or not, records are judged with each answer once, and just the longest of their holds" (
  sittings: List<Sitting>,
  are_stamped: (Bool, Bool, Bool),
) {
  var records = [Agent("Ada King"), Agent("Ada  King"), Agent("Ada\tKing")], now = noon
  var times = List<Moment>(), owed = [0, 0, 0], hour_ends = now
  for sitting in sittings.first_items(6) {
    for call in 0..=sitting.right {
      now += 2m
      is_clearing = sitting.clears and call == 0
      records[sitting.spacing].record(
        answered(if is_clearing { :not_covered } else { :covered }, now, edition: plan.edition)
      )
      times.push(now)
      owed[sitting.spacing] = if is_clearing { 20 } else { max(0, owed[sitting.spacing] - 1) }
      if is_clearing { hour_ends = now + 1h }
    }
  }

  for at, is_stamped in [are_stamped.0, are_stamped.1, are_stamped.2] {
    if is_stamped { records[at] = settled(records[at]) }
  }

  parts = records.map(record => Stored { record, note: Note.about(record, now) })
  whole = judged(parts[0], parts[1..], now)
  hold = standing(whole, plan, now).hold
  expect (hold?.calls_left else 0) == owed.max()
  expect (hold?.time_left else 0s) == max(0s, hour_ends - now)
  answers = whole.attempts.filter(attempt => not is_carried_hold(attempt))
  expect answers.map(attempt => attempt.at).sorted() == times

  // Saving the join removes the other records, and leaves their notes.
  left_over = parts[1..].map(part => Stored { ..part, record: Agent("Ada King") })
  saved = Stored { record: whole, note: Note.about(whole, now) }
  expect judged(saved, left_over, now) == whole
}

test "a note that's left from another spacing doesn't bring back a hold that has been worked off" {
  note = Note { clearings: [answered(:not_covered, noon)] }
  left_over = [Stored { record: Agent("Ada"), note }]
  var agent = pooled(Agent("Ada"), left_over, noon)
  expect agent.attempts == note.clearings
  for _ in 0..20 { agent.record(answered(:covered, noon)) }
  expect pooled(agent, left_over, noon + 1h) == agent
}
