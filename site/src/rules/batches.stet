// Which products a recall covers.
import ./segments { Code }
import ./spans { Span }

// The values that one segment has to have. A range is one span, and a list has one for each choice.
pub data Limit { segment: Size, spans: List<Span> }

// A code matches a rule if it's within every limit. A segment with no limit may have any value.
pub data Rule { limits: List<Limit> }

// An exception takes codes out of its own batch only, so another batch may still cover them.
pub data Batch { rule: Rule, exceptions: List<Rule> = [] }

pub fn Limit.has(self, value: Int) -> Bool { @spans.any(span => span.has(value)) }

pub fn Limit.admits(self, code: Code) -> Bool { code.get(@segment) is some(value) and @has(value) }

pub fn Rule.matches(self, code: Code) -> Bool { @limits.all(limit => limit.admits(code)) }

pub spec fn has_one_line_per_segment(rule: Rule) -> Bool {
  every at, limit in rule.limits {
    every earlier in 0..at { rule.limits[earlier].segment != limit.segment }
  }
}

pub fn Batch.covers(self, code: Code) -> Bool {
  @rule.matches(code) and not @exceptions.any(exception => exception.matches(code))
}

pub fn Batch.rules(self) -> List<Rule> { [@rule] + @exceptions }

// The notice's words, written without the functions above. Both ends of a range are in it.
spec fn is_listed_in(rule: Rule, code: Code) -> Bool {
  every limit in rule.limits {
    limit.segment < code.size and any span in limit.spans {
      value = code[limit.segment]
      value == span.first or value == span.last or span.first < value < span.last
    }
  }
}

pub fn is_recalled(batches: [Batch], code: Code) -> Bool {
  claim result == any batch in batches {
    is_listed_in(batch.rule, code)
      and every exception in batch.exceptions { not is_listed_in(exception, code) }
  }

  batches.any(batch => batch.covers(code))
}

// Batches are lettered as a spreadsheet's columns are: A to Z, and then AA.
pub fn batch_letter(index: Size) -> Text {
  last = "{Char('A' + u8(index % 26))}"
  if index < 26 { last } else { batch_letter(index / 26 - 1) + last }
}

// Where a rule stands in the notice: a batch's own, or one of its exceptions.
pub data Clause { batch: Size, exception: Size? = none }

pub fn clauses(batches: [Batch]) -> List<Clause> {
  var found = List<Clause>()
  for at, batch in batches {
    found.push(Clause { batch: at })
    for exception in 0..batch.exceptions.size { found.push(Clause { batch: at, exception }) }
  }

  found
}

pub fn Clause.rule(self, batches: [Batch]) -> Rule {
  if @exception is some(at) { batches[@batch].exceptions[at] } else { batches[@batch].rule }
}

// Such as "Batch B", or "Exception B1".
pub fn Clause.name(self) -> Text {
  letter = batch_letter(@batch)
  if @exception is some(at) { "Exception {letter}{at + 1}" } else { "Batch {letter}" }
}
