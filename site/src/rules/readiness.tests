import ./fixtures { answered, given_at, noon, toasters }
import ./stamps
import ./verdicts { Verdict }

fn answer(edit agent: Agent, plan: Syllabus, check: Check, given: Verdict, at: Moment = noon) {
  agent.record(
    answered(given, at, expected: check.verdict, edition: plan.edition, check_id: check.id)
  )
}

fn answer_rightly(edit agent: Agent, plan: Syllabus, check: Check, times: Int) {
  for _ in 0..times { answer(edit agent, plan, check, check.verdict) }
}

fn graduate(plan: Syllabus) -> Agent {
  var agent = Agent("Ada")
  for check in plan.checks { answer_rightly(edit agent, plan, check, 1) }
  agent
}

fn check_for(plan: Syllabus, verdict: Verdict) -> Check {
  plan.checks.first_where(check => check.verdict == verdict) else panic("no such check")
}

test "an agent is ready at the last check, and not before" {
  plan = Syllabus(toasters())
  var agent = Agent("Ada")
  expect standing(agent, plan, noon).status == :not_started
  for passed, check in plan.checks {
    expect standing(agent, plan, noon).status != :ready
    answer_rightly(edit agent, plan, check, 1)
    expect standing(agent, plan, noon).checks_passed == passed + 1
  }

  expect standing(agent, plan, noon).status == :ready
}

test "a false alarm takes two right answers to mend, and brings no hold" {
  plan = Syllabus(toasters())
  check = check_for(plan, :not_covered)
  var agent = graduate(plan)
  for (given, status) in [
    (Verdict.covered, Status.training),
    (:not_covered, :training),
    (:not_covered, :ready),
  ] {
    answer(edit agent, plan, check, given)
    expect standing(agent, plan, noon).status == status
  }
}

test "three misses in the last twenty calls are too many" {
  plan = Syllabus(toasters())
  check = check_for(plan, :not_covered)
  var agent = graduate(plan)
  for _ in 0..3 { answer(edit agent, plan, check, :covered) }
  answer_rightly(edit agent, plan, check, 17)
  expect standing(agent, plan, noon).status == :training
  answer_rightly(edit agent, plan, check, 1)
  expect standing(agent, plan, noon).status == :ready
}

test "a hold lasts for both twenty calls and an hour" {
  plan = Syllabus(toasters())
  check = check_for(plan, each(Verdict.covered, Verdict.ask_for_more))
  var agent = graduate(plan)
  answer(edit agent, plan, check, :not_covered)
  answer_rightly(edit agent, plan, check, 19)
  expect standing(agent, plan, noon + 999h).hold == Hold { calls_left: 1, time_left: 0s }
  answer_rightly(edit agent, plan, check, 1)
  expect standing(agent, plan, noon + 59m).hold == Hold { calls_left: 0, time_left: 1m }
  expect standing(agent, plan, noon - 999h).status == :on_hold
  expect standing(agent, plan, noon + 1h).status == :ready
}

test "a hold goes by the latest time, even if the clock was put back between two calls" {
  plan = Syllabus(toasters())
  check = check_for(plan, :covered)
  var agent = graduate(plan)
  answer(edit agent, plan, check, :not_covered)
  answer(edit agent, plan, check, :not_covered, at: noon - 5h)
  answer_rightly(edit agent, plan, check, 20)
  expect standing(agent, plan, noon).status == :on_hold
}

test "a new notice takes away readiness, but not a hold" {
  plan = Syllabus(toasters())
  revised = Syllabus { ..plan, edition: "second" }
  var agent = graduate(plan)
  expect standing(agent, revised, noon).status == :not_started
  answer(edit agent, plan, check_for(plan, :covered), :not_covered)
  expect standing(agent, revised, noon).status == :on_hold
}

// Calls at one desk about a recalled product, at these minutes past noon.
fn at_desk(desk: Str, calls: [(Verdict, Int)]) -> List<Attempt> {
  given_at(desk, calls.map(((given, minute)) => answered(given, noon + 1m * minute)))
}

fn calls_left(here: [(Verdict, Int)], there: [(Verdict, Int)]) -> Int {
  both = stamps.in_order(at_desk("here", here) + at_desk("there", there))
  hold_on(both, noon + 999h)?.calls_left else 0
}

fn rightly(minutes: [Int]) -> List<(Verdict, Int)> {
  minutes.map(minute => (Verdict.covered, minute))
}

test "another desk's calls count toward a hold only if they're later than the clearing" {
  clearing = [(Verdict.not_covered, 60)]
  expect calls_left(clearing, rightly([59, 60, 61, 62])) == 18

  // That desk's clock was put back, to before the clearing.
  expect calls_left(clearing, rightly([70] + List.filled(30, 10))) == 19

  // So was this desk's, but its calls are known to have followed.
  expect calls_left(clearing + rightly([10, 11, 12]), rightly([30])) == 17
  expect calls_left(rightly([90]) + clearing, rightly([70, 91])) == 19
}

test "calls at a desk whose clock is stopped don't work off another desk's clearing at that time" {
  clearing = [(Verdict.not_covered, 0)]
  worked_off = clearing + rightly(List.filled(20, 0))
  expect calls_left(worked_off, []) == 0
  expect calls_left(worked_off, clearing) == 20 and calls_left(clearing, worked_off) == 20
}
