// A segment may have millions of values, but a notice only treats them differently at the ends of
// its ranges. So one value can stand for the whole stretch that runs up to the next such end.
import ./batches { Batch, is_recalled }
import ./segments { Code, with_value }
import ./spans { Span }

fn spans_on(batches: [Batch], segment: Size) -> List<Span> {
  claim every batch in batches {
    every limit in batch.rule.limits {
      if limit.segment == segment {
        every span in limit.spans { result.has(span) }
      }
    }
  }

  claim every batch in batches {
    every exception in batch.exceptions {
      every limit in exception.limits {
        if limit.segment == segment {
          every span in limit.spans { result.has(span) }
        }
      }
    }
  }

  limits = batches.flat_map(batch => batch.rules()).flat_map(rule => rule.limits)
  limits.filter(limit => limit.segment == segment).flat_map(limit => limit.spans)
}

// The first value of each stretch, in no order and perhaps more than once.
fn starts(spans: [Span], values: Span) -> List<Int> {
  claim every start in result { values.has(start) }
  claim result.has(values.first)
  claim every span in spans {
    if values.has(span.first) { result.has(span.first) }
  }

  claim every span in spans {
    if values.first <= span.last < values.last { result.has(span.last + 1) }
  }

  var found: List<Int> = [values.first]
  for span in spans {
    if values.has(span.first) { found.push(span.first) }
    if values.first <= span.last < values.last { found.push(span.last + 1) }
  }

  found
}

// Cuts `values` wherever one of the notice's ranges begins or ends.
pub fn stretches(batches: [Batch], segment: Size, values: Span) -> List<Span> {
  var found = List<Span>(), first = values.first
  for start in starts(spans_on(batches, segment), values).sorted() {
    if start > first { found.push(Span { first, last: start - 1 }) }
    first = start
  }

  found.push(Span { first, last: values.last })
  found
}

// Whether a code would be as recalled as it is now, whichever of `values` this segment had.
pub fn is_same_across(batches: [Batch], code: Code, segment: Size, values: Span) -> Bool {
  require segment < code.size
  claim result == every value in values.first..=values.last {
    is_recalled(batches, with_value(code, segment, value)) == is_recalled(batches, code)
  }

  tried = starts(spans_on(batches, segment), values)
  for value in tried {
    if not is_same_with(batches, code, segment, value) { return false }
  }

  prove every value in values.first..=values.last {
    is_same_with(batches, code, segment, value)
  } by {
    starts_stand_for_all(batches, code, segment, values, value)
  }

  true
}

pub fn is_same_with(batches: [Batch], code: Code, segment: Size, value: Int) -> Bool {
  require segment < code.size

  is_recalled(batches, with_value(code, segment, value)) == is_recalled(batches, code)
}

// A value that doesn't start a stretch is treated like the one below it, and so on down to a start.
proof fn starts_stand_for_all(
  batches: [Batch],
  code: Code,
  segment: Size,
  values: Span,
  value: Int,
) {
  require segment < code.size and values.has(value)
  require every start in starts(spans_on(batches, segment), values) {
    is_same_with(batches, code, segment, start)
  }

  claim is_same_with(batches, code, segment, value)
  decreases value - values.first

  if not starts(spans_on(batches, segment), values).has(value) {
    starts_stand_for_all(batches, code, segment, values, value - 1)
    neighbors_agree(batches, code, segment, value - 1, value)
  }
}

proof fn neighbors_agree(batches: [Batch], code: Code, segment: Size, below: Int, above: Int) {
  require segment < code.size and above == below + 1
  require every span in spans_on(batches, segment) { span.first != above and span.last != below }
  claim is_recalled(batches, with_value(code, segment, below))
    == is_recalled(batches, with_value(code, segment, above))
}
