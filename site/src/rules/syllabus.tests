import ./batches { Batch, Limit, Rule }
import ./building { build }
import ./drafts { Draft }
import ./readings
import ./samples
import ./spans { Span }

fn edition_after(change: fn(edit Draft)) -> Text {
  var draft = samples.kettles()
  change(edit draft)
  edition_of(build(draft))
}

test "the kettles have both sides of nine edges, an end, four picks and twelve kinds of gap" {
  plan = Syllabus(build(samples.kettles()))
  expect Verdict.all.map(verdict => plan.checks.count(check => check.verdict == verdict))
    == [15, 12, 8]
  expect Set.of(plan.checks.map(check => check.id)).size == 35
  expect plan.topics().map(topic => topic.name(plan.recall))
    == ["Model", "Plant", "Date", "Exception A1", "Smudges", "Missing parts"]
}

test "what a caller can read is enough to reach the check's verdict" {
  for draft in [samples.kettles(), samples.oat_bars()] {
    plan = Syllabus(build(draft))
    for check in plan.checks {
      for question in check.questions {
        heard = readings.parse(plan.recall, question.reading.text(plan.recall))
        expect decide(plan.recall, heard) == check.verdict
      }
    }
  }
}

test "the edition changes with what's covered, and not with the wording" {
  first = edition_after(_ => {})
  expect edition_after(draft => draft.product = "Kettle") == first
  expect edition_after(draft => draft.segments[1].name = "Factory") == first
  expect edition_after(draft => draft.segments[2].style = :day_month_year) != first
  expect edition_after(draft => draft.batches[0].rule.limits[2].to = "2026-04-18") != first
  expect edition_after(draft => draft.batches[0].exceptions.clear()) != first
}

test "no other wording changes the edition, and nor does the order of the picks" {
  for edition in [
    edition_after(draft => draft.hazard = "It leaks."),
    edition_after(draft => draft.separator = :slash),
    edition_after(draft => draft.segments[1].choices = "ld London\nLZ\nGZ Graz"),
    edition_after(draft => draft.batches[0].rule.limits[0].picked.reverse()),
    edition_after(draft => draft.batches[0].rule.limits.reverse()),
  ] {
    expect edition == edition_after(_ => {})
  }
}

test "every field that describes the codes or the batches gives an edition of its own" {
  editions = [
    edition_after(_ => {}),

    // What was picked.
    edition_after(draft => draft.batches[0].rule.limits[0].picked[0] = "K28"),
    edition_after(draft => draft.batches[0].rule.limits[0].picked[1] = "K28"),
    edition_after(draft => draft.batches[0].rule.limits[0].picked.push("K70")),
    edition_after(draft => draft.batches[1].rule.limits[1].picked.truncate(1)),

    // Each end of a range, in a batch and in an exception.
    edition_after(draft => draft.batches[0].rule.limits[2].from = "2026-03-08"),
    edition_after(draft => draft.batches[1].rule.limits[2].from = "2026-06-02"),
    edition_after(draft => draft.batches[1].rule.limits[2].to = "2026-06-23"),
    edition_after(draft => draft.batches[0].exceptions[0].limits[0].from = "4"),
    edition_after(draft => draft.batches[0].exceptions[0].limits[0].to = "5"),

    // The list of codes, even those that no batch picks.
    edition_after(draft => draft.segments[0].choices = "K20\nK26\nK28\nK29"),
    edition_after(draft => draft.segments[0].choices = "K20\nK26\nK28"),
    edition_after(draft => draft.segments[1].choices = "LD\nLZ\nGZ\nGD"),

    // What was made, and how it's printed.
    edition_after(draft => draft.segments[2].from = "2026-01-04"),
    edition_after(draft => draft.segments[2].to = "2026-10-31"),
    edition_after(draft => draft.segments[2].style = :day_month_year),
    edition_after(draft => draft.segments[2].style = :month_day_year),
    edition_after(draft => draft.segments[2].style = :day_of_year),
    edition_after(draft => draft.segments[3].from = "0"),
    edition_after(draft => draft.segments[3].to = "7"),
    edition_after(draft => draft.segments[3].from = "01"),

    // How the parts are put together.
    edition_after(draft => draft.segments.swap(0, 1)),
    edition_after(draft => draft.remove_segment(2)),
    edition_after(draft => draft.batches.truncate(1)),
    edition_after(draft => draft.batches[1].rule.limits.truncate(2)),
    edition_after(draft => draft.batches[1].exceptions = copy draft.batches[0].exceptions),
  ]

  for at, edition in editions { expect editions.find(edition) == at }
}

test "among all the small notices, no two have the same edition" {
  digit = Segment("Digit", :number(1, Span { first: 0, last: 2 }))
  spans = [Span.only(0), Span.only(1), Span { first: 0, last: 1 }]
  var rules = List<Rule>()
  for span in spans {
    on_first = Limit { segment: 0, spans: [span] }
    rules.push(Rule { limits: [on_first] })
    rules.push(Rule { limits: [Limit { segment: 1, spans: [span] }] })
    for other in spans {
      rules.push(Rule { limits: [on_first, Limit { segment: 1, spans: [other] }] })
    }
  }

  var notices = List<List<Batch>>()
  for rule in rules {
    notices.push([Batch { rule }])
    for second in rules {
      notices.push([Batch { rule }, Batch { rule: second }])
      notices.push([Batch { rule, exceptions: [second] }])
      for third in rules {
        notices.push([Batch { rule, exceptions: [second, third] }])
        notices.push([Batch { rule, exceptions: [second] }, Batch { rule: third }])
        notices.push([Batch { rule }, Batch { rule: second, exceptions: [third] }])
      }
    }
  }

  editions = notices.map(listed => edition_of(Recall {
    product: "",
    segments: [digit, digit],
    batches: listed,
  }))

  expect Set.of(editions).size == notices.size
}

// Saved answers carry the edition, so a new way of working it out would have everyone start over.
test "the kettles keep the edition that saved records have" {
  expect Syllabus(build(samples.kettles())).edition == "1fc743e2dbd586a0"
}

test "so does a recall that was saved with a code picked twice" {
  expect edition_after(draft => draft.batches[0].rule.limits[1].picked = ["LD", "LD", "LZ"])
    == "d9a6cc356094d080"
}

// A code of one segment, and one batch.
fn simple_recall(segment: Segment, spans: List<Span>) -> Recall {
  batch = Batch { rule: Rule { limits: [Limit { segment: 0, spans }] } }
  Recall { product: "", segments: [segment], batches: [batch] }
}

fn lots(made: Span, recalled: Span) -> Recall {
  simple_recall(Segment("Lot", :number(3, made)), [recalled])
}

fn smudge_verdicts(recall: Recall) -> List<Verdict> {
  checks = Syllabus(recall).checks.filter(check => check.topic == :smudges)
  for check in checks {
    for question in check.questions {
      expect decide(recall, question.reading) == check.verdict
      expect recall.covers(question.reading.code) == (check.verdict != :not_covered)
    }
  }

  Verdict.all.filter(verdict => checks.any(check => check.verdict == verdict))
}

test "harmless smudges are drilled, even if every smudge on an edge's own codes matters" {
  recall = lots(Span { first: 1, last: 850 }, Span { first: 145, last: 465 })
  expect smudge_verdicts(recall) == Verdict.all
}

// Only 100 can fit ?00, but both 050 and 150 fit ?50.
test "smudges that matter are drilled, even if none on an edge's own codes does" {
  recall = lots(Span { first: 1, last: 199 }, Span { first: 100, last: 199 })
  expect smudge_verdicts(recall) == Verdict.all
}

// Tries every smudge on every product.
fn possible_smudge_verdicts(recall: Recall) -> List<Verdict> {
  var found = Set<Verdict>()
  made = recall.segments[0].values()
  for value in made.first..=made.last {
    for position in 0..recall.segments[0].width() {
      found.add(decide(recall, Reading { code: [value], gap: :smudged(0, position) }))
    }
  }

  Verdict.all.filter(verdict => found.has(verdict))
}

type Lot = Int where 0 <= it < 300

test "on any range of lots, each verdict that a smudge can get is drilled" (
  ends: (Lot, Lot, Lot, Lot),
) {
  set_time_limit(120s)
  sorted = [ends.0, ends.1, ends.2, ends.3].sorted()
  made = Span { first: sorted[0], last: sorted[3] }
  recall = lots(made, Span { first: sorted[1], last: sorted[2] })
  if sorted[0] == sorted[1] and sorted[2] == sorted[3] { return }  // There's nothing to drill.
  expect smudge_verdicts(recall) == possible_smudge_verdicts(recall)
}

test "whichever model on a long list has a lookalike, its smudges are drilled" {
  codes = List.filled_by(20, at => "{Char('A' + u8(at))}".repeat(3))
  lookalike = "{codes[each(0..20)][..2]}Z"
  models = (codes + [lookalike]).map(code => segments.Choice { code, label: "" })
  picked = List.filled_by(20, at => Span.only(at))
  recall = simple_recall(Segment("Model", :listed(models)), picked)
  expect smudge_verdicts(recall) == possible_smudge_verdicts(recall)
}
