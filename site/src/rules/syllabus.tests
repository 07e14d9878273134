import ./building { build }
import ./drafts { Draft }
import ./readings
import ./samples

fn edition_after(change: fn(edit Draft)) -> Text {
  var draft = samples.kettles()
  change(edit draft)
  edition_of(build(draft))
}

test "the kettles have both sides of nine edges, eight deciding gaps and four harmless ones" {
  plan = Syllabus(build(samples.kettles()))
  expect Verdict.all.map(verdict => plan.checks.count(check => check.verdict == verdict))
    == [11, 11, 8]
  expect Set.of(plan.checks.map(check => check.id)).size == 30
  expect plan.topics().map(topic => topic.name(plan.recall))
    == ["Model", "Plant", "Date", "Exception A1", "Smudges", "Missing parts"]
}

test "what a caller can read is enough to reach the check's verdict" {
  for draft in [samples.kettles(), samples.oat_bars()] {
    plan = Syllabus(build(draft))
    for check in plan.checks {
      for question in check.questions {
        heard = readings.parse(plan.recall, question.reading.text(plan.recall))
        expect decide(plan.recall, heard) == check.verdict
      }
    }
  }
}

test "the edition changes with what's covered, and not with the wording" {
  first = edition_after(_ => {})
  expect edition_after(draft => draft.product = "Kettle") == first
  expect edition_after(draft => draft.segments[1].name = "Factory") == first
  expect edition_after(draft => draft.segments[2].style = :day_month_year) != first
  expect edition_after(draft => draft.batches[0].rule.limits[2].to = "2026-04-18") != first
  expect edition_after(draft => draft.batches[0].exceptions.clear()) != first
}
