// Rule 4 for picked codes, on long lists. ends.tests compares it with a slow model.
import ./agents { Agent }
import ./building { build }
import ./coaching { next_call }
import ./combining { added_results }
import ./drafts { Draft, LimitDraft, SegmentDraft }
import ./fixtures { batch_of, noon }
import ./readiness { standing }
import ./results { Results }
import ./syllabus { Syllabus }
import ./trainees { practice }
import ./verdicts { decide }

// A code is a model and a lot. One batch has the first few models, and lots 300 to 600.
fn fans(listed: Size, picked: Size) -> Draft {
  codes = List.filled_by(listed, at => "M{(at + 1).zero_pad("{listed}".size)}")
  Draft {
    product: "Fan",
    segments: [
      SegmentDraft { id: 1, kind: :list, name: "Model", choices: codes.join("\n") },
      SegmentDraft { id: 2, kind: :number, name: "Lot", from: "100", to: "999" },
    ],
    batches: [
      batch_of([
        LimitDraft { segment_id: 1, picked: codes[..picked] },
        LimitDraft { segment_id: 2, from: "300", to: "600" },
      ]),
    ],
  }
}

fn models(listed: Size, picked: Size) -> Syllabus { Syllabus(build(fans(listed, picked))) }

fn careful_until_ready(name: Str, plan: Syllabus) -> Agent {
  var agent = Agent(name)
  while standing(agent, plan, noon).status != :ready {
    expect agent.attempts.size < 100
    practice(edit agent, :careful, plan, 1, noon)
  }

  agent
}

fn models_met_as_covered(agent: Agent) -> Size {
  whole = agent.attempts.filter(attempt => attempt.given == :covered and not attempt.code.has('?'))
  Set.of(whole.map(attempt => Text(attempt.code.cut('-').0))).size
}

test "a careful agent has met each of 20 recalled models by the time that they're ready" {
  agent = careful_until_ready(each("Ada", "Ben", "Cy", "Di", "Ed"), models(30, 20))
  expect models_met_as_covered(agent) == 20
}

test "an agent who takes M14 for safe is never ready" {
  plan = models(30, 20)
  var agent = Agent(each("Ada", "Ben", "Cy"))
  for _ in 0..150 {
    call = next_call(agent, plan) else panic("no call came")
    is_m14 = call.reading.text(plan.recall).starts_with("M14")
    given = if is_m14 { :not_covered } else { decide(plan.recall, call.reading) }
    agent.record(call.answered(plan, given, noon))
    expect standing(agent, plan, noon + 24h).status != :ready
  }
}

test "of 80 recalled models an agent meets at least 30, and is ready at another desk too" {
  agent = careful_until_ready(each("Ada", "Ben", "Cy"), models(100, 80))
  expect models_met_as_covered(agent) >= 30
  file = results.read(results.write([Results.of(agents.settled(agent))])) else panic("unreadable")
  expect standing(added_results(Agent(agent.original_name), file[0]), models(100, 80), noon).status
    == :ready
}

test "only picks that matter count toward a line's 30, and one that's there twice counts once" {
  // A second batch has every lot of the first few models, which then don't matter in Batch A.
  hidden = each(49, 50, 51, 79)
  var draft = fans(100, 80)
  codes = copy draft.batches[0].rule.limits[0].picked
  draft.batches[0].rule.limits[0].picked += codes
  draft.batches.push(batch_of([LimitDraft { segment_id: 1, picked: codes[..hidden] }]))
  plan = Syllabus(build(draft))
  var checked = List<Int>()
  for check in plan.checks {
    asked = Set.of(check.questions.map(question => question.reading.code[0])).keys()
    is_whole = check.questions.all(question => question.reading.gap is none)
    if asked is [model] and is_whole and check.verdict == :covered and model >= hidden {
      checked.push(model)
    }
  }

  expect Set.of(checked).size == min(30, 80 - hidden)
}
