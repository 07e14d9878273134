import time
import ./agents { Agent }
import ./batches { Batch, Limit, Rule }
import ./building { build }
import ./coaching { blind_spots, next_call, topic_scores }
import ./combining { added_results }
import ./drafts { Draft, LimitDraft, SegmentDraft }
import ./fixtures { batch_of, noon }
import ./readiness { standing }
import ./readings { Reading }
import ./recalls { Recall }
import ./results { Results }
import ./samples
import ./segments { Segment }
import ./spans { Span }
import ./syllabus { Check, Syllabus }
import ./trainees { practice }
import ./verdicts { Verdict, decide }

// Lots from 001 to `last_made`, with a batch for each range.
fn lots(last_made: Int, ranges: [(Int, Int)]) -> Syllabus {
  Syllabus(Recall {
    product: "",
    segments: [Segment("Lot", :number(3, Span { first: 1, last: last_made }))],
    batches: ranges.map(((first, last)) => Batch {
      rule: Rule { limits: [Limit { segment: 0, spans: [Span { first, last }] }] },
    }),
  })
}

fn whole_codes(plan: Syllabus) -> List<Text> {
  plan.checks.flat_map(
    check => check.questions
      .filter(question => question.reading.gap is none)
      .map(question => "{question.reading.text(plan.recall)} {check.verdict.label}")
  )
}

fn take_call(edit agent: Agent, plan: Syllabus, answer: fn(Reading) -> Verdict) {
  call = next_call(agent, plan) else panic("no call came")
  agent.record(call.answered(plan, answer(call.reading), noon))
}

test "an agent who stops short of the last lot that was made is asked it, and is never ready" {
  plan = lots(199, [(100, 199)])
  var agent = Agent(each("Ada", "Ben"))
  for _ in 0..60 {
    take_call(edit agent, plan, reading => {
      if reading == Reading { code: [199] } { :not_covered } else { decide(plan.recall, reading) }
    })

    expect standing(agent, plan, noon + 24h).status != :ready
  }

  expect plan.checks.size == 7 and standing(agent, plan, noon).status == :on_hold
  expect blind_spots(topic_scores(agent, plan)).map(spot => spot.topic) == [:segment(0)]
}

test "where one batch follows another, both ends are drilled, and where they overlap, neither" {
  outer: List<Text> = ["100 Covered", "099 Not covered", "299 Covered", "300 Not covered"]
  following = lots(500, [(100, 199), (200, 299)])
  expect following.checks.size == 10
  expect whole_codes(following) == outer + ["199 Covered", "200 Covered"]
  overlapping = lots(500, [(100, 250), (200, 299)])
  expect overlapping.checks.size == 8 and whole_codes(overlapping) == outer
}

// Saved answers carry these, from before the ends had checks of their own.
const earlier_kettle_checks: List<Text> = [
  "Batch A/0/list", "Batch A/1/list", "Batch A/2/first", "Batch A/2/last", "Exception A1/3/first",
  "Batch B/0/list", "Batch B/1/list", "Batch B/2/first", "Batch B/2/last", "smudged", "missing",
].flat_map(edge => ["{edge}/covered", "{edge}/not_covered"])
  + [0, 1, 2, 3].flat_map(at => ["smudged/{at}", "missing/{at}"])

test "an agent who was ready on the kettles has just the end of Exception A1 and four picks to pass" {
  plan = Syllabus(build(samples.kettles()))
  earlier = Syllabus {
    ..plan,
    checks: plan.checks.filter(check => earlier_kettle_checks.has(check.id)),
  }

  var agent = Agent("Ada")
  for _ in 0..45 {
    take_call(edit agent, earlier, reading => decide(plan.recall, reading))
  }

  expect standing(agent, earlier, noon).status == :ready
  judged = standing(agent, plan, noon)
  expect (judged.status, judged.checks_passed, plan.checks.size) == (:training, 30, 35)

  later = plan.checks.filter(check => not earlier.checks.has(check))
  expect later[1..].map(check => check.title)
    == ["Batch A: Model K20", "Batch A: Model K26", "Batch B: Plant LZ", "Batch B: Plant GZ"]
  expect later[..2].map(check => check.id) == ["Exception A1/3/last/end", "Batch A/0/list/K20"]
  added = later[0]
  expect (added.title, added.verdict) == ("Exception A1: Line, end of range", :not_covered)
  expect added.topic.name(plan.recall) == "Exception A1"
  for question in added.questions {
    [model, plant, day, line] =
      question.reading.text(plan.recall).split('-').list() else panic("not a kettle's code")
    expect ["K20", "K26"].has(model) and plant == "LD" and "260309" <= day <= "260417"
    expect line == "6"
  }

  while not later.all(check => agent.attempts.any(attempt => attempt.check_id == check.id)) {
    expect standing(agent, plan, noon).status == :training
    take_call(edit agent, plan, reading => decide(plan.recall, reading))
  }

  expect standing(agent, plan, noon).status == :ready
}

// A code is a model and a lot. One batch has the first few models, and lots 300 to 600.
fn fans(listed: Size, picked: Size) -> Draft {
  codes = List.filled_by(listed, at => "M{(at + 1).zero_pad("{listed}".size)}")
  Draft {
    product: "Fan",
    segments: [
      SegmentDraft { id: 1, kind: :list, name: "Model", choices: codes.join("\n") },
      SegmentDraft { id: 2, kind: :number, name: "Lot", from: "100", to: "999" },
    ],
    batches: [
      batch_of([
        LimitDraft { segment_id: 1, picked: codes[..picked] },
        LimitDraft { segment_id: 2, from: "300", to: "600" },
      ]),
    ],
  }
}

fn models(listed: Size, picked: Size) -> Syllabus { Syllabus(build(fans(listed, picked))) }

fn careful_until_ready(name: Str, plan: Syllabus) -> Agent {
  var agent = Agent(name)
  while standing(agent, plan, noon).status != :ready {
    expect agent.attempts.size < 100
    practice(edit agent, :careful, plan, 1, noon)
  }

  agent
}

fn models_met_as_covered(agent: Agent) -> Size {
  whole = agent.attempts.filter(attempt => attempt.given == :covered and not attempt.code.has('?'))
  Set.of(whole.map(attempt => Text(attempt.code.cut('-').0))).size
}

test "a careful agent has met each of 20 recalled models by the time that they're ready" {
  agent = careful_until_ready(each("Ada", "Ben", "Cy", "Di", "Ed"), models(30, 20))
  expect models_met_as_covered(agent) == 20
}

test "an agent who takes M14 for safe is never ready" {
  plan = models(30, 20)
  var agent = Agent(each("Ada", "Ben", "Cy"))
  for _ in 0..150 {
    call = next_call(agent, plan) else panic("no call came")
    is_m14 = call.reading.text(plan.recall).starts_with("M14")
    given = if is_m14 { :not_covered } else { decide(plan.recall, call.reading) }
    agent.record(call.answered(plan, given, noon))
    expect standing(agent, plan, noon + 24h).status != :ready
  }
}

test "of 80 recalled models an agent meets at least 30, and is ready at another desk too" {
  agent = careful_until_ready(each("Ada", "Ben", "Cy"), models(100, 80))
  expect models_met_as_covered(agent) >= 30
  file = results.read(results.write([Results.of(agents.settled(agent))])) else panic("unreadable")
  expect standing(added_results(Agent(agent.original_name), file[0]), models(100, 80), noon).status
    == :ready
}

test "only picks that matter count toward a line's 30, and one that's there twice counts once" {
  // A second batch has every lot of the first few models, which then don't matter in Batch A.
  hidden = each(49, 50, 51, 79)
  var draft = fans(100, 80)
  codes = copy draft.batches[0].rule.limits[0].picked
  draft.batches[0].rule.limits[0].picked += codes
  draft.batches.push(batch_of([LimitDraft { segment_id: 1, picked: codes[..hidden] }]))
  plan = Syllabus(build(draft))
  var checked = List<Int>()
  for check in plan.checks {
    asked = Set.of(check.questions.map(question => question.reading.code[0])).keys()
    is_whole = check.questions.all(question => question.reading.gap is none)
    if asked is [model] and is_whole and check.verdict == :covered and model >= hidden {
      checked.push(model)
    }
  }

  expect Set.of(checked).size == min(30, 80 - hidden)
}

// The rest is a slow model, from the words of the rule, which tries every code that was made.
const new_year = time.Date { year: 2026, month: 1, day: 1 }.day_number()

type Model = Int where 0 <= it <= 2
type Step = Int where 0 <= it <= 3
data Terms { models: List<Model>, lots: (Step, Step)?, days: (Step, Step)? }

fn Terms.rule(self) -> Rule {
  var limits = List<Limit>()
  picks = Set.of(@models).keys().map(model => Span.only(model))
  if not picks.is_empty() { limits.push(Limit { segment: 0, spans: picks }) }
  for (segment, range, origin) in [(1, @lots, 0), (2, @days, new_year)] {
    (one, other) = range else continue
    span = Span { first: origin + min(one, other), last: origin + max(one, other) }
    limits.push(Limit { segment, spans: [span] })
  }

  Rule { limits }
}

fn small_recall(listed: [(Terms, List<Terms>)]) -> Recall {
  Recall {
    product: "",
    segments: [
      Segment("Model", :listed(["A", "B", "C"].map(code => segments.Choice { code, label: "" }))),
      Segment("Lot", :number(1, Span { first: 0, last: 3 })),
      Segment("Date", :date(:day_of_year, Span { first: new_year, last: new_year + 3 })),
    ],
    batches: listed.first_items(4).map(((terms, exceptions)) => Batch {
      rule: terms.rule(),
      exceptions: exceptions.first_items(2).map(exception => exception.rule()),
    }),
  }
}

// A line without one of its picked codes, or without one end of its range.
fn shortenings(limit: Limit, is_listed: Bool) -> List<List<Span>> {
  if is_listed {
    return limit.spans.map(lost => limit.spans.filter(span => span != lost))
  }

  Span { first, last } = limit.spans[0]
  if first == last { return [[]] }
  [[Span { first: first + 1, last }], [Span { first, last: last - 1 }]]
}

// The notice as it's read by someone who shortens one line.
fn misreadings(recall: Recall) -> List<Recall> {
  var found = List<Recall>()
  for at, batch in recall.batches {
    for place, rule in batch.rules() {
      for line, limit in rule.limits {
        for spans in shortenings(limit, recall.segments[limit.segment].is_listed()) {
          var misread = recall
          edit changed = misread.batches[at]
          edit shortened = if place == 0 { changed.rule } else { changed.exceptions[place - 1] }
          shortened.limits[line].spans = spans
          found.push(misread)
        }
      }
    }
  }

  found
}

// For each end or pick that matters, the whole codes that would get the other verdict without it.
fn codes_at_stake(recall: Recall) -> List<List<Reading>> {
  made = List.filled_by(48, at => Reading { code: [at / 16, at / 4 % 4, new_year + at % 4] })
  misreadings(recall)
    .map(misread => made.filter(whole => misread.covers(whole.code) != recall.covers(whole.code)))
    .filter(codes => not codes.is_empty())
}

fn asks_only(check: Check, codes: [Reading]) -> Bool {
  not check.questions.is_empty() and check.questions.all(question => codes.has(question.reading))
}

test "each end or pick that matters has a check of just its codes, and is given no second" (
  listed: List<(Terms, List<Terms>)>,
) {
  set_time_limit(120s)
  plan = Syllabus(small_recall(listed))
  var unchecked = codes_at_stake(plan.recall)
  for check in plan.checks {
    expect check.questions.all(question => decide(plan.recall, question.reading) == check.verdict)
    is_for_a_hinge = check.questions.any(asked => asked.twin is none and asked.reading.gap is none)
    if is_for_a_hinge { expect unchecked.any(codes => asks_only(check, codes)) }
    unchecked.retain(codes => not asks_only(check, codes))
  }

  expect unchecked == []
  expect Set.of(plan.checks.map(check => check.id)).size == plan.checks.size
}

test "whoever leaves out an end or a pick that matters isn't ready, however lucky their calls" (
  listed: List<(Terms, List<Terms>)>,
) {
  set_time_limit(120s)
  plan = Syllabus(small_recall(listed))
  for codes in codes_at_stake(plan.recall) {
    // They get each check's kindest question, if it has one that they can answer.
    var agent = Agent("Ada")
    for check in plan.checks + plan.checks + plan.checks {
      kindest = check.questions.first_where(asked => not codes.has(asked.reading)) else continue
      call = coaching.Call { number: 1, check_id: check.id, reading: kindest.reading, twin: none }
      agent.record(call.answered(plan, check.verdict, noon))
    }

    expect standing(agent, plan, noon).status != :ready
  }
}
