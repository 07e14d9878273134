// Who is ready for the phones.
import ./agents { Agent, Attempt, Tally }
import ./syllabus { Check, Syllabus }

// Clearing a recalled product is recent until both of these have gone by. With only the calls, an
// agent could click it away in a minute, and with only the time, they could wait it out.
pub const hold_calls = 20
pub const hold_time = 1h

pub const accuracy_calls = 20
pub const right_calls_needed = 18

pub table Status | label: Str {
  ready          | "Ready"
  training       | "In training"
  not_started    | "Not started"
  on_hold        | "On hold"
}

pub table Progress | label: Str {
  untried          | "not tried yet"
  missed           | "missed"
  mending          | "right once since a miss"
  passed           | "passed"
}

pub data Hold { calls_left: Int, time_left: Duration }

pub data Standing { status: Status, checks_passed: Int, recent: Tally, hold: Hold? }

// The check has been answered, and each miss on it was followed by two right answers in a row.
spec fn is_passed(attempts: [Attempt], check: Check) -> Bool {
  tries = attempts.filter(attempt => attempt.check_id == check.id)
  tries.size > 0
    and every at in 0..tries.size { tries[at].given == tries[at].expected or at < tries.size - 2 }
}

// One right answer passes a check, but it takes two in a row to make up for a miss.
pub fn progress(attempts: [Attempt], check: Check) -> Progress {
  claim (result == :passed) == is_passed(attempts, check)

  tries = attempts.filter(attempt => attempt.check_id == check.id)
  latest = tries.last() else return :untried
  if not latest.is_right() { return :missed }
  if tries.size == 1 or tries[tries.size - 2].is_right() { :passed } else { :mending }
}

// A desk whose clock was put back can have calls that are placed after a clearing at another desk,
// though their times are earlier. Those don't count.
pub spec fn calls_after(attempts: [Attempt], at: Int) -> Int {
  attempts[at + 1..].count(call => call.desk() == attempts[at].desk() or call.at > attempts[at].at)
}

// How many more calls a clearing at this position would need.
pub fn calls_owed(attempts: [Attempt], at: Size) -> Int {
  require at < attempts.size
  claim result == max(0, 20 - calls_after(attempts, at))

  var owed = hold_calls
  for call in attempts[at + 1..] {
    if owed == 0 { break }
    if call.desk() == attempts[at].desk() or call.at > attempts[at].at { owed -= 1 }
  }

  owed
}

pub fn most_calls_owed(attempts: [Attempt]) -> Int {
  claim 0 <= result <= 20
  claim (result > 0) == any at in 0..attempts.size {
    attempts[at].cleared_a_recall() and calls_after(attempts, at) < 20
  }

  claim every at in 0..attempts.size {
    if attempts[at].cleared_a_recall() { result >= 20 - calls_after(attempts, at) }
  }

  var most = 0
  for at, attempt in attempts {
    if attempt.cleared_a_recall() { most = max(most, calls_owed(attempts, at)) }
  }

  most
}

pub spec fn recently_cleared_a_recall(attempts: [Attempt], now: Moment) -> Bool {
  any at in 0..attempts.size {
    attempt = attempts[at]
    attempt.given == :not_covered
      and attempt.expected != :not_covered
      and (calls_after(attempts, at) < 20 or now - attempt.at < 1h)
  }
}

// This looks at the whole record, so a change to the notice doesn't lift a hold. The clock may have
// been put back, so the latest call isn't taken to have the latest time.
fn hold_on(attempts: [Attempt], now: Moment) -> Hold? {
  claim (result is not none) == recently_cleared_a_recall(attempts, now)

  var hold = Hold { calls_left: most_calls_owed(attempts), time_left: 0s }
  for attempt in attempts {
    if not attempt.cleared_a_recall() { continue }
    hold.time_left = max(hold.time_left, hold_time - (now - attempt.at))
  }

  if hold.calls_left > 0 or hold.time_left > 0s { hold } else { none }
}

// The README's words, with its own numbers, and without the functions that work out a standing.
pub spec fn is_ready(agent: Agent, plan: Syllabus, now: Moment) -> Bool {
  answers = agent.attempts.filter(attempt => attempt.edition == plan.edition)
  last_twenty = answers[max(0, answers.size - 20)..]
  not recently_cleared_a_recall(agent.attempts, now)
    and last_twenty.count(attempt => attempt.given == attempt.expected) >= 18
    and every check in plan.checks { is_passed(answers, check) }
}

pub fn standing(agent: Agent, plan: Syllabus, now: Moment) -> Standing {
  spec answers = agent.attempts.filter(attempt => attempt.edition == plan.edition)

  // Rule 3, in the brief's words.
  claim if recently_cleared_a_recall(agent.attempts, now) { result.status != :ready }

  // Just who is on hold, who is ready, and what's shown of the rest. Rule 4 rests on the second,
  // along with the checks that hinges.stet finds.
  claim (result.status == :on_hold) == recently_cleared_a_recall(agent.attempts, now)
  claim (result.status == :ready) == is_ready(agent, plan, now)
  claim (result.status == :not_started)
    == (answers.is_empty() and not recently_cleared_a_recall(agent.attempts, now))
  claim result.checks_passed == plan.checks.count(check => is_passed(answers, check))

  attempts = agent.attempts_on(plan.edition)
  checks_passed = plan.checks.count(check => progress(attempts, check) == :passed)
  recent = Tally.of(attempts.last_items(accuracy_calls))
  hold = hold_on(agent.attempts, now)
  has_passed = checks_passed == plan.checks.size and recent.right >= right_calls_needed
  Standing {
    status: status_of(hold is not none, has_passed, attempts.is_empty()),
    checks_passed,
    recent,
    hold,
  }
}

table status_of(is_held: Bool, has_passed: Bool, is_new: Bool) -> Status {
  true | _    | _    => :on_hold
  _    | true | _    => :ready
  _    | _    | true => :not_started
  _    | _    | _    => :training
}
