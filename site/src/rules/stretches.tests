import ./batches { Limit, Rule }

type Small = Int where 0 <= it <= 12

fn lots(ends: (Small, Small)) -> Rule {
  span = Span { first: min(ends.0, ends.1), last: max(ends.0, ends.1) }
  Rule { limits: [Limit { segment: 0, spans: [span] }] }
}

test "a range with an exception cuts a segment into five stretches" {
  batch = Batch { rule: lots((3, 10)), exceptions: [lots((5, 5))] }
  found = stretches([batch], 0, Span { first: 1, last: 999_999_999 })
  expect found.map(span => (span.first, span.last))
    == [(1, 2), (3, 4), (5, 5), (6, 10), (11, 999_999_999)]
}

test "stretches hold every value once, and each has one verdict" (
  ends: List<((Small, Small), (Small, Small))>,
) {
  listed =
    ends.map(((range, exception)) => Batch { rule: lots(range), exceptions: [lots(exception)] })
  var next = 2
  for span in stretches(listed, 0, Span { first: 2, last: 10 }) {
    expect span.first == next
    for lot in span.first..=span.last {
      expect is_recalled(listed, [lot]) == is_recalled(listed, [span.first])
    }

    next = span.last + 1
  }

  expect next == 11
}
