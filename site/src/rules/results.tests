import random
import ./fixtures { answered, noon, toasters }
import ./readiness { Hold, standing }
import ./syllabus { Syllabus }
import ./trainees { practice }
import ./verdicts { Verdict }

const plan = Syllabus(toasters())

fn ada() -> Results {
  var agent = Agent("Ada")
  for now in [noon, noon - 1h] { practice(edit agent, :careful, plan, 2, now) }
  Results.of(agents.settled(agent))
}

test "a file reads back as it was written, and no part of it does" {
  text = write([ada(), Results { name: "Bo", is_on_team: false, attempts: [] }])
  expect read(text) == [ada(), Results { name: "Bo", is_on_team: false, attempts: [] }]
  for size in 0..text.size { expect read(text[..size]) is none }
}

test "a file is refused if anything in it is missing or unknown" {
  text = write([ada()])
  (was, changed) = each(
    ("recall_drill_results", "other_results"),
    (`"attempts"`, `"answers"`),
    (`"is_on_team":true,`, ""),
    (`"given":"`, `"given":"un`),
    (`"at":"2027-`, `"at":"2027-13-`),
    (`"name"`, `"hold":true,"name"`),
    (`,"stamp":{"desk":"` + ada().attempts[0].desk() + `","behind":[],"repeats":0}`, ""),
  )

  expect text.contains(was) and read(text.replace(was, changed)) is none
}

test "a file takes nobody off the team, and brings someone back only with a new answer" {
  (is_on_here, has_joined_here, is_on_there, has_new, expected) = each(
    (true, true, false, true, true),
    (false, true, true, false, false),
    (false, true, true, true, true),
    (false, true, false, true, false),
    (false, false, true, false, true),
    (false, false, false, true, false),
  )

  var here = agents.with_attempts(Agent("Ada"), ada().attempts[if has_new { 1 } else { 0 }..])
  (here.is_on_team, here.has_joined_here) = (is_on_here, has_joined_here)
  expect added_results(here, Results { ..ada(), is_on_team: is_on_there }).is_on_team == expected
}

type Desk = Int where 0 <= it <= 2
type Minute = Int where 0 <= it <= 90
type Calls = Int where 1 <= it <= 25

// A desk's clock can be set to any time between sittings. It ticks between calls, or is stopped.
data Sitting { desk: Desk, from: Minute, is_stopped: Bool, first: Verdict, calls: Calls }
type Step = sit(Sitting) | hand_over(from: Desk, to: Desk)

// Each answer is told apart by its code, which is its position in `history`.
data Given { desk: Desk, at: Moment, is_clearing: Bool }
data Day { history: List<Given>, files: List<Results>, desks: List<Agent> }

fn handed_in(agent: Agent) -> Results {
  (read(write([Results.of(agent)])) else panic("the file can't be read"))[0]
}

fn played(steps: [Step]) -> Day {
  var day = Day { history: [], files: [], desks: List.filled(3, Agent("Ada")) }
  for at in 0..3 { day.desks[at].desk = "desk {at}" }
  for step in steps.first_items(10) {
    match step {
      :sit(sitting) => for call in 0..sitting.calls {
        at = noon + 1m * (sitting.from + if sitting.is_stopped { 0 } else { call })
        given = if call == 0 { sitting.first } else { :covered }
        (check, code) = (plan.checks[day.history.size % plan.checks.size], "{day.history.size}")
        day.desks[sitting.desk].answer(
          answered(given, at, edition: plan.edition, check_id: check.id, code: code)
        )
        day.history.push(Given { desk: sitting.desk, at, is_clearing: given == :not_covered })
      }
      :hand_over(from, to) => {
        file = handed_in(day.desks[from])
        day.desks[to] = added_results(day.desks[to], file)
        day.files.push(file)
      }
    }
  }

  day.files.append(day.desks.map(handed_in))
  day
}

fn collected(files: [Results]) -> Agent {
  var agent = Agent("Ada")
  for file in files { agent = added_results(agent, file) }
  agent
}

test "whatever the clocks do, files give one record, with each answer once and each desk's in order" (
  steps: List<Step>,
  seed: u8,
) {
  day = played(steps)
  var shuffled = day.files + day.files, rng = random.new(seed)
  rng.shuffle(edit shuffled)
  whole = collected(day.files)
  expect collected(shuffled) == whole

  order = whole.attempts.map(attempt => attempt.code.to_int() else panic("not a position"))
  expect order.sorted() == List.filled_by(day.history.size, at => at)
  for desk, agent in day.desks {
    expect order.filter(at => day.history[at].desk == desk).is_sorted()
    expect collected([handed_in(agent)]).attempts == agents.settled(agent).attempts
    expect agents.settled(agent) == agent
  }
}

test "a hold is never shorter than its hour and the later calls allow, and is just that if the clocks agree" (
  steps: List<Step>,
  do_clocks_agree: Bool,
) {
  day = played(if do_clocks_agree { one_after_another(steps) } else { steps })
  now = noon + 100m
  var calls_left = 0, time_left = 0s
  for position, clearing in day.history {
    if not clearing.is_clearing { continue }
    later = day.history[position + 1..].count(call => call.desk == clearing.desk)
      + day.history.count(call => call.desk != clearing.desk and call.at > clearing.at)
    calls_left = max(calls_left, 20 - later)
    time_left = max(time_left, clearing.at + 1h - now)
  }

  hold = standing(collected(day.files), plan, now).hold else Hold { calls_left: 0, time_left: 0s }
  expect hold.time_left == time_left and hold.calls_left >= calls_left
  if do_clocks_agree { expect hold.calls_left == calls_left }
}

fn one_after_another(steps: [Step]) -> List<Step> {
  var minute = 0, kept = List<Step>()
  for step in steps {
    if step is :sit(sitting) {
      if minute > 90 { break }
      kept.push(:sit(Sitting { ..sitting, from: minute }))
      minute += sitting.calls
    } else {
      kept.push(step)
    }
  }

  kept
}
