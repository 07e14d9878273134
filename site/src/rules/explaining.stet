// Why a call has the verdict that it has.
import ./batches { Clause, Limit }
import ./closest { closest_miss }
import ./hinges { Hinge }
import ./readings { Gap, Reading }
import ./recalls { Recall }
import ./segments { Code, alphabet, with_value }
import ./spans { Span }
import ./stretches { stretches }
import ./verdicts { Verdict, decide }

// Something that a gap could be hiding. `printed` is empty if it's a range of values.
pub data Possibility { printed: Text, meaning: Text, verdict: Verdict }

pub table Fit | label: Str {
  within      | "fits"
  outside     | "doesn't fit"
  unknown     | "can't tell"
}

// How a call compares with one line of the notice.
pub fn fit(recall: Recall, reading: Reading, limit: Limit) -> Fit {
  open: List<Span> = match reading.gap {
    some(gap) if gap.segment() == limit.segment => open_values(recall, reading.code, gap)
    else => [Span.only(reading.code[limit.segment])]
  }

  fitting = open.count(span => limit.has(span.first))
  if fitting == open.size { :within } else if fitting == 0 { :outside } else { :unknown }
}

// The values that a gap leaves open. The notice treats all the values in one span alike.
fn open_values(recall: Recall, code: Code, gap: Gap) -> List<Span> {
  segment = recall.segments[gap.segment()]
  match gap {
    :smudged(at, position) => alphabet
      .filter_map(character => segment.read_with(code[at], position, character))
      .map(Span.only)
    :missing(_) if segment.kind is :listed(choices) =>
      List.filled_by(choices.size, value => Span.only(value))
    :missing(at) => stretches(recall.batches, at, segment.values())
  }
}

pub fn possibilities(recall: Recall, code: Code, gap: Gap) -> List<Possibility> {
  segment = recall.segments[gap.segment()]
  open = open_values(recall, code, gap).map(
    span => (span, decide(recall, Reading { code: with_value(code, gap.segment(), span.first) }))
  )
  if gap is :missing(_) and not segment.is_listed() {
    return open.chunks_by(((_, verdict)) => verdict).map(run => {
      whole = Span { first: run[0].0.first, last: run[run.size - 1].0.last }
      Possibility { printed: "", meaning: segment.describe(whole), verdict: run[0].1 }
    })
  }

  open.map(((span, verdict)) => Possibility {
    printed: segment.print(span.first),
    meaning: segment.meaning(span.first),
    verdict,
  })
}

// `twin` is the code that a debrief shows beside this one.
pub fn explain(recall: Recall, reading: Reading, twin: Code? = none) -> Text {
  if reading.gap is some(gap) { return explain_gap(recall, reading, gap) }
  if recall.batches.find_where(batch => batch.covers(reading.code)) is some(at) {
    return explain_covered(recall, reading.code, at)
  }

  explain_not_covered(recall, reading.code, twin)
}

// For a code that turns on this hinge. It may have others too.
pub fn explain_hinge(recall: Recall, hinge: Hinge) -> Text {
  (segment, name) = (recall.segments[hinge.segment], hinge.clause.name())
  verdict = if hinge.clause.exception is none {
    "It fits every line of {name}."
  } else {
    "It fits {Clause { batch: hinge.clause.batch }.name()}, but {name} takes it out."
  }

  line = match hinge.kind {
    :pick(value) => "list includes {segment.print(value)}"
    :first_of(range) | :last_of(range) => "range is {segment.meaning(range.first)} to {segment.meaning(range.last)}, and both ends are included"
  }

  "{verdict} {name}'s {segment.name} {line}."
}

fn explain_gap(recall: Recall, reading: Reading, gap: Gap) -> Text {
  name = recall.segments[gap.segment()].name
  what = "The {name} is {if gap is :missing(_) { "missing" } else { "smudged" }}"
  if open_values(recall, reading.code, gap) is [only] and only.first == only.last {
    return "{what}, but there's only one thing that it can be."
  }

  match decide(recall, reading) {
    :covered => "{what}, but it's covered whatever that is."
    :not_covered => "{what}, but it isn't covered whatever that is."
    :ask_for_more => "{what}, and the verdict depends on it."
  }
}

fn explain_covered(recall: Recall, code: Code, batch: Size) -> Text {
  var words = "It fits every line of {Clause { batch }.name()}"
  words.add(
    if recall.batches[batch].exceptions.is_empty() { "." } else { ", and no exception applies." }
  )
  for limit in recall.batches[batch].rule.limits {
    (segment, value) = (recall.segments[limit.segment], code[limit.segment])
    if not segment.is_listed()
        and limit.spans.any(span => value == span.first or value == span.last) {
      return "{words} {named_value(recall, code, limit)} is one end of the range, and both ends count."
    }
  }

  words
}

fn explain_not_covered(recall: Recall, code: Code, twin: Code?) -> Text {
  if closest_miss(recall, code, twin) is some(miss) {
    name = Clause { batch: miss.batch }.name()
    return "It's closest to {name}, which doesn't include {named_value(recall, code, miss.line)}."
  }

  batch =
    recall.batches.find_where(batch => batch.rule.matches(code)) else return "No batch is recalled."
  exception = recall.batches[batch].exceptions.find_where(rule => rule.matches(code))
    else panic("only an exception spares a code that fits a batch")
  "It fits {Clause { batch }.name()}, but {Clause { batch, exception }.name()} takes it out."
}

// Such as "Plant LZ", or "Date 9 Mar 2026".
fn named_value(recall: Recall, code: Code, limit: Limit) -> Text {
  (segment, value) = (recall.segments[limit.segment], code[limit.segment])
  "{segment.name} {if segment.is_listed() { segment.print(value) } else { segment.meaning(value) }}"
}
