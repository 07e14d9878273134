import ./agents { Attempt }
import ./fixtures { toasters }
import ./notes { is_carried_hold }
import ./readiness { standing }
import ./syllabus { Syllabus }

const plan = Syllabus(toasters())

type Spacing = Int where 0 <= it <= 2
type Run = Int where 0 <= it <= 25

// A run of right answers under one spacing, which may begin with a clearing.
data Sitting { spacing: Spacing, clears: Bool, right: Run }

test "stamped or not, records are judged with each answer once, and just the longest of their holds" (
  sittings: List<Sitting>,
  are_stamped: (Bool, Bool, Bool),
) {
  var records = [Agent("Ada King"), Agent("Ada  King"), Agent("Ada\tKing")], now = Moment.from_ms(0)
  var times = List<Moment>(), owed = [0, 0, 0], hour_ends = now
  for sitting in sittings.first_items(6) {
    for call in 0..=sitting.right {
      now += 2m
      is_clearing = sitting.clears and call == 0
      records[sitting.spacing].record(Attempt {
        at: now,
        edition: plan.edition,
        check_id: "check",
        code: "A1",
        expected: :covered,
        given: if is_clearing { :not_covered } else { :covered },
      })

      times.push(now)
      owed[sitting.spacing] = if is_clearing { 20 } else { max(0, owed[sitting.spacing] - 1) }
      if is_clearing { hour_ends = now + 1h }
    }
  }

  for at, is_stamped in [are_stamped.0, are_stamped.1, are_stamped.2] {
    if is_stamped { records[at] = settled(records[at]) }
  }

  parts = records.map(record => Namesake { record, note: Note.about(record, now) })
  whole = judged(parts[0], parts[1..], now)
  hold = standing(whole, plan, now).hold
  expect (hold?.calls_left else 0) == owed.max()
  expect (hold?.time_left else 0s) == max(0s, hour_ends - now)
  answers = whole.attempts.filter(attempt => not is_carried_hold(attempt))
  expect answers.map(attempt => attempt.at).sorted() == times

  // Saving the join removes the other records, and leaves their notes.
  left_over = parts[1..].map(part => Namesake { ..part, record: Agent("Ada King") })
  saved = Namesake { record: whole, note: Note.about(whole, now) }
  expect judged(saved, left_over, now) == whole
}
