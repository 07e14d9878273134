import ./fixtures { toasters }
import ./readings { parse }

fn why(typed: Str) -> Text { explain(toasters(), parse(toasters(), typed)) }

fn could_be(typed: Str) -> List<Text> {
  reading = parse(toasters(), typed)
  gap = reading.gap else return []
  possibilities(toasters(), reading.code, gap)
    .map(option => "{option.meaning}: {option.verdict.label}")
}

fn fits(typed: Str) -> List<Fit> {
  recall = toasters()
  reading = parse(recall, typed)
  recall.batches[0].rules().flat_map(rule => rule.limits).map(limit => fit(recall, reading, limit))
}

test "a whole code is explained by the line that decides it" {
  expect why("A1-150326-07") == "It fits every line of Batch A, and no exception applies."
  expect why("A1-290326-07")
    .ends_with(" Date 29 Mar 2026 is one end of the range, and both ends count.")
  expect why("A1-300326-07") == "It's closest to Batch A, which doesn't include Date 30 Mar 2026."
  expect why("B1-150326-30") == "It's closest to Batch A, which doesn't include Model B1."
  expect why("A1-150326-30") == "It fits Batch A, but Exception A1 takes it out."
}

test "a gap is explained by whether it matters" {
  expect why("?1-150326-07") == "The Model is smudged, and the verdict depends on it."
  expect why("?2-150326-07") == "The Model is smudged, but there's only one thing that it can be."
  expect why("A?-150326-07") == "The Model is smudged, but it's covered whatever that is."
  expect why("B1-150326-??") == "The Lot is missing, but it isn't covered whatever that is."
}

test "a gap lists all that it could hide" {
  expect could_be("A1-?50326-07")
    == ["5 Mar 2026: Not covered", "15 Mar 2026: Covered", "25 Mar 2026: Covered"]
  expect could_be("??-150326-07")
    == ["A1: Covered", "A2: Covered", "B1: Not covered", "C7: Not covered"]
  expect could_be("A1-150326-??")
    == ["01 to 24: Covered", "25 to 34: Not covered", "35 to 60: Covered"]
  expect could_be("B1-150326-??") == ["01 to 60: Not covered"]
}

test "each line of the notice fits, doesn't, or can't be told" {
  expect fits("A1-?50326-07") == [:within, :unknown, :outside]
  expect fits("B1-1?0326-25") == [:outside, :within, :within]
  expect fits("A1-090326-??") == [:within, :outside, :unknown]
}

test "a call about an end names that range, whichever others its code is at the end of" {
  expect hinges.all_ends(toasters()).map(end => explain_hinge(toasters(), end))[1..3] == [
    "It fits every line of Batch A. Batch A's Date range is 10 Mar 2026 to 29 Mar 2026, and both ends are included.",
    "It fits Batch A, but Exception A1 takes it out. Exception A1's Lot range is 25 to 34, and both ends are included.",
  ]
}
