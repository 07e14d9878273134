import ./fixtures { toasters }
import ./verdicts { Verdict }

const morning = Moment.from_ms(1_800_000_000_000)

fn answer(edit agent: Agent, plan: Syllabus, check: Check, given: Verdict, at: Moment = morning) {
  agent.record(Attempt {
    at,
    edition: plan.edition,
    check_id: check.id,
    code: "",
    expected: check.verdict,
    given,
  })
}

fn answer_rightly(edit agent: Agent, plan: Syllabus, check: Check, times: Int) {
  for _ in 0..times { answer(edit agent, plan, check, check.verdict) }
}

fn graduate(plan: Syllabus) -> Agent {
  var agent = Agent("Ada")
  for check in plan.checks { answer_rightly(edit agent, plan, check, 1) }
  agent
}

fn check_for(plan: Syllabus, verdict: Verdict) -> Check {
  plan.checks.first_where(check => check.verdict == verdict) else panic("no such check")
}

test "an agent is ready at the last check, and not before" {
  plan = Syllabus(toasters())
  var agent = Agent("Ada")
  expect standing(agent, plan, morning).status == :not_started
  for passed, check in plan.checks {
    expect standing(agent, plan, morning).status != :ready
    answer_rightly(edit agent, plan, check, 1)
    expect standing(agent, plan, morning).checks_passed == passed + 1
  }

  expect standing(agent, plan, morning).status == :ready
}

test "a false alarm takes two right answers to mend, and brings no hold" {
  plan = Syllabus(toasters())
  check = check_for(plan, :not_covered)
  var agent = graduate(plan)
  for (given, status) in [
    (Verdict.covered, Status.training),
    (:not_covered, :training),
    (:not_covered, :ready),
  ] {
    answer(edit agent, plan, check, given)
    expect standing(agent, plan, morning).status == status
  }
}

test "three misses in the last twenty calls are too many" {
  plan = Syllabus(toasters())
  check = check_for(plan, :not_covered)
  var agent = graduate(plan)
  for _ in 0..3 { answer(edit agent, plan, check, :covered) }
  answer_rightly(edit agent, plan, check, 17)
  expect standing(agent, plan, morning).status == :training
  answer_rightly(edit agent, plan, check, 1)
  expect standing(agent, plan, morning).status == :ready
}

test "a hold lasts for both twenty calls and an hour" {
  plan = Syllabus(toasters())
  check = check_for(plan, each(Verdict.covered, Verdict.ask_for_more))
  var agent = graduate(plan)
  answer(edit agent, plan, check, :not_covered)
  answer_rightly(edit agent, plan, check, 19)
  expect standing(agent, plan, morning + 999h).hold == Hold { calls_left: 1, time_left: 0s }
  answer_rightly(edit agent, plan, check, 1)
  expect standing(agent, plan, morning + 59m).hold == Hold { calls_left: 0, time_left: 1m }
  expect standing(agent, plan, morning - 999h).status == :on_hold
  expect standing(agent, plan, morning + 1h).status == :ready
}

test "a hold goes by the latest time, even if the clock was put back between two calls" {
  plan = Syllabus(toasters())
  check = check_for(plan, :covered)
  var agent = graduate(plan)
  answer(edit agent, plan, check, :not_covered)
  answer(edit agent, plan, check, :not_covered, at: morning - 5h)
  answer_rightly(edit agent, plan, check, 20)
  expect standing(agent, plan, morning).status == :on_hold
}

test "a new notice takes away readiness, but not a hold" {
  plan = Syllabus(toasters())
  revised = Syllabus { ..plan, edition: "second" }
  var agent = graduate(plan)
  expect standing(agent, revised, morning).status == :not_started
  answer(edit agent, plan, check_for(plan, :covered), :not_covered)
  expect standing(agent, revised, morning).status == :on_hold
}
