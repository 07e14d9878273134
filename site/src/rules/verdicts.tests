import ./fixtures { toasters }
import ./readings

fn verdict(typed: Str) -> Verdict { decide(toasters(), readings.parse(toasters(), typed)) }

test "a whole code is covered on the first and last days, and not the day before or after" {
  expect verdict(each("A1-100326-07", "A2-290326-07")) == :covered
  expect verdict(each("A1-090326-07", "A2-300326-07")) == :not_covered

  // As digits, 150426 lies between 100326 and 290326. As a date, it doesn't.
  expect verdict("A1-150426-07") == :not_covered
}

test "a smudge that could tip the verdict needs more" {
  expect verdict(each("?1-150326-07", "A1-?50326-07", "A1-150?26-07", "A1-150326-2?"))
    == :ask_for_more
}

test "a smudge that can't tip the verdict doesn't" {
  expect verdict(each("A?-150326-07", "A1-1?0326-07", "A1-150326-1?")) == :covered
  expect verdict(each("B1-?50326-07", "A1-0?0326-07", "?1-150326-30")) == :not_covered
}

test "only a character that makes a real code is allowed" {
  // There's no model B2, no month 13, and no toaster from 2025 or 2027.
  expect verdict(each("?2-150326-07", "A1-15?326-07", "A1-15032?-07")) == :covered
}

test "a missing segment matters only if the rest leaves the question open" {
  expect verdict(each("??-150326-07", "A1-??????-07", "A1-150326-??")) == :ask_for_more
  expect verdict(each("B1-??????-07", "A1-??????-25", "A1-090326-??")) == :not_covered
}

type Model = Int where 0 <= it <= 3
type Day = Int where 0 <= it <= 40
type Lot = Int where 1 <= it <= 60

// This goes through every value of the segment, and keeps those that look like what can be read.
fn by_looking(recall: Recall, reading: Reading, at: Size) -> Verdict {
  (segment, seen) = (recall.segments[at], reading.part(recall, at))
  var answers = Set<Bool>()
  for value in segment.values().first..=segment.values().last {
    printed = segment.print(value)
    if List.filled_by(seen.size, i => seen[i] == '?' or seen[i] == printed[i]).all(fits => fits) {
      answers.add(recall.covers(with_value(reading.code, at, value)))
    }
  }

  if answers.size == 2 {
    :ask_for_more
  } else if answers.has(true) {
    :covered
  } else {
    :not_covered
  }
}

test "every gap gets the verdict of the products that look like it" (
  model: Model,
  day: Day,
  lot: Lot,
) {
  recall = toasters()
  end_of_february = recall.segments[1].values().first + 54
  code: Code = [model, end_of_february + day, lot]
  for at, segment in recall.segments {
    for gap in List.filled_by(segment.width(), position => Gap.smudged(at, position))
        + [Gap.missing(at)] {
      reading = Reading { code: copy code, gap }
      expect decide(recall, reading) == by_looking(recall, reading, at)
    }
  }
}
