import ./fixtures
import ./syllabus

fn answered_at(seconds: [Int]) -> Agent {
  var agent = Agent("Ada")
  for second in seconds {
    agent.record(Attempt {
      at: Moment.from_ms(0) + 1s * second,
      edition: "first",
      check_id: "check",
      code: "A1",
      expected: :covered,
      given: :covered,
    })
  }

  agent
}

test "an unsaved answer goes in once, by its time, and the saved ones keep their order" {
  expect merged(answered_at([1, 3, 4]), answered_at([1, 2])) == answered_at([1, 2, 3, 4])
  expect merged(answered_at([2]), answered_at([1, 3])) == answered_at([1, 2, 3])
  expect merged(answered_at([5, 1, 2]), answered_at([5, 3])) == answered_at([5, 1, 2, 3])
}

test "two records are joined by their times, and each keeps its order if the clock went back" {
  expect joined(answered_at([1, 3, 4]), answered_at([2, 3, 5])) == answered_at([1, 2, 3, 4, 5])
  expect joined(answered_at([2, 6]), answered_at([5, 1, 7])) == answered_at([2, 5, 1, 6, 7])
  expect joined(answered_at([]), answered_at([5, 1, 1])) == answered_at([5, 1, 1])
}

type Run = Int where 0 <= it <= 25

// A run of right answers under one of two names, which may begin with a clearing.
data Sitting { is_first_name: Bool, clears: Bool, right: Run }

test "a joined record has just the longer of the two holds, and its other answers are in order" (
  sittings: List<Sitting>,
) {
  var records = [Agent("Ada King"), Agent("Ada  King")], now = Moment.from_ms(0)
  for sitting in sittings.first_items(6) {
    for call in 0..=sitting.right {
      now += 2m
      records[if sitting.is_first_name { 0 } else { 1 }].record(Attempt {
        ..answered_at([0]).attempts[0],
        at: now,
        given: if sitting.clears and call == 0 { :not_covered } else { :covered },
      })
    }
  }

  both = joined(records[0], records[1])
  holds = records.map(record => hold_of(record, now))
  expect hold_of(both, now) == (max(holds[0].0, holds[1].0), max(holds[0].1, holds[1].1))
  expect both.attempts.size == records.sum(record => record.attempts.size)
  times = both.attempts.filter(attempt => attempt.is_right()).map(attempt => attempt.at)
  expect times == times.sorted()
}

const toaster_plan = syllabus.Syllabus(fixtures.toasters())

fn hold_of(agent: Agent, now: Moment) -> (Int, Duration) {
  hold = readiness.standing(agent, toaster_plan, now).hold else return (0, 0s)
  (hold.calls_left, hold.time_left)
}
