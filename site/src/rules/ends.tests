import ./agents { Agent }
import ./batches { Batch, Limit, Rule }
import ./building { build }
import ./coaching { blind_spots, next_call, topic_scores }
import ./readiness { standing }
import ./readings { Reading }
import ./recalls { Recall }
import ./samples
import ./segments { Segment }
import ./spans { Span }
import ./syllabus { Check, Syllabus }
import ./verdicts { Verdict, decide }

const noon = Moment.from_ms(1_800_000_000_000)

// Lots from 001 to `last_made`, with a batch for each range.
fn lots(last_made: Int, ranges: [(Int, Int)]) -> Syllabus {
  Syllabus(Recall {
    product: "",
    segments: [Segment("Lot", :number(3, Span { first: 1, last: last_made }))],
    batches: ranges.map(((first, last)) => Batch {
      rule: Rule { limits: [Limit { segment: 0, spans: [Span { first, last }] }] },
    }),
  })
}

fn whole_codes(plan: Syllabus) -> List<Text> {
  plan.checks.flat_map(
    check => check.questions
      .filter(question => question.reading.gap is none)
      .map(question => "{question.reading.text(plan.recall)} {check.verdict.label}")
  )
}

fn take_call(edit agent: Agent, plan: Syllabus, answer: fn(Reading) -> Verdict) {
  call = next_call(agent, plan) else panic("no call came")
  agent.record(call.answered(plan, answer(call.reading), noon))
}

test "an agent who stops short of the last lot that was made is asked it, and is never ready" {
  plan = lots(199, [(100, 199)])
  var agent = Agent(each("Ada", "Ben"))
  for _ in 0..60 {
    take_call(edit agent, plan, reading => {
      if reading == Reading { code: [199] } { :not_covered } else { decide(plan.recall, reading) }
    })

    expect standing(agent, plan, noon + 24h).status != :ready
  }

  expect plan.checks.size == 7 and standing(agent, plan, noon).status == :on_hold
  expect blind_spots(topic_scores(agent, plan)).map(spot => spot.topic) == [:segment(0)]
}

test "where one batch follows another, both ends are drilled, and where they overlap, neither" {
  outer: List<Text> = ["100 Covered", "099 Not covered", "299 Covered", "300 Not covered"]
  following = lots(500, [(100, 199), (200, 299)])
  expect following.checks.size == 10
  expect whole_codes(following) == outer + ["199 Covered", "200 Covered"]
  overlapping = lots(500, [(100, 250), (200, 299)])
  expect overlapping.checks.size == 8 and whole_codes(overlapping) == outer
}

// Saved answers carry these, from before the ends had checks of their own.
const earlier_kettle_checks: List<Text> = [
  "Batch A/0/list", "Batch A/1/list", "Batch A/2/first", "Batch A/2/last", "Exception A1/3/first",
  "Batch B/0/list", "Batch B/1/list", "Batch B/2/first", "Batch B/2/last", "smudged", "missing",
].flat_map(edge => ["{edge}/covered", "{edge}/not_covered"])
  + [0, 1, 2, 3].flat_map(at => ["smudged/{at}", "missing/{at}"])

test "an agent who was ready on the kettles has just the end of Exception A1 to pass" {
  plan = Syllabus(build(samples.kettles()))
  earlier = Syllabus {
    ..plan,
    checks: plan.checks.filter(check => earlier_kettle_checks.has(check.id)),
  }

  var agent = Agent("Ada")
  for _ in 0..45 {
    take_call(edit agent, earlier, reading => decide(plan.recall, reading))
  }

  expect standing(agent, earlier, noon).status == :ready
  judged = standing(agent, plan, noon)
  expect (judged.status, judged.checks_passed, plan.checks.size) == (:training, 30, 31)

  [added] = plan.checks.filter(check => not earlier.checks.has(check)) else panic("not just one")
  expect (added.title, added.verdict) == ("Exception A1: Line, end of range", :not_covered)
  expect added.topic.name(plan.recall) == "Exception A1"
  for question in added.questions {
    [model, plant, day, line] =
      question.reading.text(plan.recall).split('-').list() else panic("not a kettle's code")
    expect ["K20", "K26"].has(model) and plant == "LD" and "260309" <= day <= "260417"
    expect line == "6"
  }

  while agent.attempts.last()?.check_id != added.id {
    expect standing(agent, plan, noon).status == :training
    take_call(edit agent, plan, reading => decide(plan.recall, reading))
  }

  expect standing(agent, plan, noon).status == :ready
}
