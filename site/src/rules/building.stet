// Turns a draft into a Recall, or says what's wrong with it. Nothing is guessed or skipped, since a
// limit that was quietly dropped would change which products are recalled.
import time { Date }
import ./batches { Batch, Clause, Limit, Rule, has_one_line_per_segment }
import ./dates
import ./drafts {
  BatchDraft, Draft, LimitDraft, RuleDraft, SegmentDraft, is_unambiguous, is_unfinished_date,
}
import ./padding { typed_fits }
import ./recalls { Recall }
import ./segments { Choice, Code, Kind, Segment, is_printable }
import ./spans { Span }
import ./intent { allows, fits_batch, fits_rule, has_ends, is_within }

// Any number with this many digits fits in an Int.
const max_digits = 18

pub data Problems { messages: List<Text> }
data Problem { message: Text }

spec fn is_as_entered(kind: Kind, entry: SegmentDraft) -> Bool {
  match kind {
    :listed(choices) => entry.kind == :list and choices == split_choices(entry.choices)
    :number(digits, made) => entry.kind == :number
      and has_ends(made, false, entry.from, entry.to)
      and digits == max(entry.from.trim().size, entry.to.trim().size)
    :date(style, made) =>
      entry.kind == :date and has_ends(made, true, entry.from, entry.to) and style == entry.style
  }
}

pub fn build(draft: Draft) -> Recall fails Problems {
  // The segments are the ones that were entered, in their order.
  claim if succeeds {
    result.segments.size == draft.segments.size
      and every at, entry in draft.segments { is_as_entered(result.segments[at].kind, entry) }
  }

  // A code is covered just when it fits a batch as that was typed, with both ends of each range.
  claim if succeeds {
    every code: Code {
      if code.size == draft.segments.size {
        result.covers(code)
          == any batch in draft.batches { fits_batch(draft, result.segments, batch, code) }
      }
    }
  }

  // So that the claim above leaves out no limit, each has to name just one segment.
  claim if succeeds { draft.fits_the_form() }

  // So a code that's one segment from a covered one misses that one's batch by just one line.
  claim if succeeds {
    every batch in result.batches { has_one_line_per_segment(batch.rule) }
  }

  var messages = List<Text>()
  if draft.product.is_blank() { messages.push("Name the product.") }
  if draft.segments.is_empty() { messages.push("Add a segment to the code.") }
  if draft.batches.is_empty() { messages.push("Add a batch.") }
  if not draft.fits_the_form() { messages.push("This draft is damaged. Discard it.") }

  // A batch can't be checked against segments that are wrong themselves.
  parts = build_segments(draft, edit messages)
  if parts.size < draft.segments.size { fail Problems { messages } }
  listed = build_batches(draft, parts, edit messages)
  if not messages.is_empty() { fail Problems { messages } }

  Recall {
    product: draft.product.trim(),
    hazard: draft.hazard.trim(),
    separator: draft.separator.mark,
    segments: parts,
    batches: listed,
  }
}

fn build_segments(draft: Draft, edit messages: List<Text>) -> List<Segment> {
  claim messages.size >= old messages.size and result.size <= draft.segments.size
  claim if result.size == draft.segments.size {
    every at, entry in draft.segments { is_as_entered(result[at].kind, entry) }
  }

  var built = List<Segment>()
  for at, entry in draft.segments {
    name = entry.name.trim()
    if name.is_empty() {
      messages.push("Segment {at + 1} needs a name.")
      continue
    }

    if built.any(other => other.name.equals_no_case_ascii(name)) {
      messages.push("Two segments are named {name}.")
    }

    built.push(Segment(name, build_kind(entry))) catch problem {
      messages.push("{name}: {problem.message}.")
    }
  }

  built
}

fn build_kind(entry: SegmentDraft) -> Kind {
  claim if succeeds { is_printable(result) and is_as_entered(result, entry) }

  (from, to) = (entry.from.trim(), entry.to.trim())
  proof typed_fits(to, max(from.size, to.size))
  match entry.kind {
    :list => :listed(read_choices(entry.choices))
    :number => :number(max(from.size, to.size), read_span(from, to, read_number))
    :date => :date(entry.style, read_span(from, to, read_day))
  }
}

// The choices as they stand, without checking them.
pub fn split_choices(lines: Str) -> List<Choice> {
  lines.replace("\t", " ").lines().filter(line => not line.is_blank()).map(line => {
    (code, label) = line.trim().cut(' ')
    Choice { code: code.upper_ascii(), label: (label else "").trim() }
  })
}

fn read_choices(lines: Str) -> List<Choice> {
  claim if succeeds { is_printable(:listed(result)) }

  choices = split_choices(lines)
  first = choices.first() else fail Problem { message: "list at least one code" }
  for choice in choices {
    if not choice.code.bytes.all(byte => byte is 'A'..='Z' | '0'..='9') {
      fail Problem { message: "{choice.code} should have only letters and digits" }
    }

    if choice.code.size != first.code.size {
      fail Problem { message: "{choice.code} and {first.code} should be the same length" }
    }

    if choices.count(other => other.code == choice.code) > 1 {
      fail Problem { message: "{choice.code} is listed twice" }
    }
  }

  choices
}

fn read_number(typed: Str) -> Int {
  if typed.size <= max_digits and typed.parse_digits(10) is some(number) { return Int(number) }
  fail Problem { message: "{typed} isn't a whole number of up to {max_digits} digits" }
}

fn read_day(typed: Str) -> Int {
  if Date.parse(typed) is some(date) and dates.can_stamp(date) { return date.day_number() }
  fail Problem { message: "{typed} isn't a date from 2000 to 2099" }
}

fn read_span(from: Str, to: Str, read_end: fn(Str) -> Int fails Problem) -> Span {
  if from.is_empty() or to.is_empty() { fail Problem { message: "give both ends of the range" } }
  (first, last) = (read_end(from), read_end(to))
  if first > last { fail Problem { message: "the range ends before it begins" } }
  Span { first, last }
}

spec fn is_rule_for(draft: Draft, parts: [Segment], entry: RuleDraft, rule: Rule) -> Bool {
  every code: Code {
    if code.size == parts.size == draft.segments.size {
      rule.matches(code) == fits_rule(draft, parts, entry, code)
    }
  }
}

spec fn is_batch_for(draft: Draft, parts: [Segment], entry: BatchDraft, batch: Batch) -> Bool {
  is_rule_for(draft, parts, entry.rule, batch.rule)
    and batch.exceptions.size == entry.exceptions.size
    and every at, exception in entry.exceptions {
      is_rule_for(draft, parts, exception, batch.exceptions[at])
    }
}

fn build_batches(draft: Draft, parts: [Segment], edit messages: List<Text>) -> List<Batch> {
  proved require parts.size == draft.segments.size
  claim messages.size >= old messages.size and result.size == draft.batches.size
  claim every batch in result { has_one_line_per_segment(batch.rule) }
  claim if messages.is_empty() and draft.fits_the_form() {
    every at, entry in draft.batches { is_batch_for(draft, parts, entry, result[at]) }
  }

  var built = List<Batch>()
  for at, entry in draft.batches {
    var batch = Batch {
      rule: build_rule(draft, parts, entry.rule, Clause { batch: at }, edit messages),
    }

    for exception, rule in entry.exceptions {
      clause = Clause { batch: at, exception }
      batch.exceptions.push(build_rule(draft, parts, rule, clause, edit messages))
    }

    built.push(batch)
  }

  built
}

fn build_rule(
  draft: Draft,
  parts: [Segment],
  rule: RuleDraft,
  clause: Clause,
  edit messages: List<Text>,
) -> Rule {
  proved require parts.size == draft.segments.size
  claim messages.size >= old messages.size
  claim has_one_line_per_segment(result)
  claim if messages.is_empty() and is_unambiguous(draft, rule) {
    is_rule_for(draft, parts, rule, result)
  }

  name = clause.name()
  if rule.limits.all(limit => limit.is_blank()) {
    messages.push("{name}: limit at least one segment.")
  }

  var limits = List<Limit>()
  for at, segment in parts {
    invariant if messages.is_empty() and is_unambiguous(draft, rule) {
      every code: Code {
        if code.size == parts.size {
          limits.all(limit => limit.admits(code)) == every done in 0..at {
            allows(rule, draft.segments[done].id, parts[done], code[done])
          }
        }
      }
    }

    entry = rule.limit_on(draft.segments[at].id)
    if entry.is_blank() { continue }
    limits.push(Limit { segment: at, spans: read_limit(segment, entry) }) catch problem {
      messages.push("{name}, {segment.name}: {problem.message}.")
    }
  }

  Rule { limits }
}

fn read_limit(segment: Segment, entry: LimitDraft) -> List<Span> {
  claim if succeeds {
    every value: Int {
      (any found in result { found.has(value) }) == is_within(entry, segment, value)
    }
  }

  span = match segment.kind {
    :listed(_) => return read_picks(segment, entry.picked)
    :number(_, _) => read_span(entry.from.trim(), entry.to.trim(), read_number)
    :date(_, _) if is_unfinished_date(entry.from) or is_unfinished_date(entry.to) => fail Problem {
      message: "the dates need finishing",
    }
    :date(_, _) => read_span(entry.from.trim(), entry.to.trim(), read_day)
  }

  made = segment.values()
  if not made.has(span.first) or not made.has(span.last) {
    fail Problem { message: "codes only run from {segment.describe(made)}" }
  }

  [span]
}

fn read_picks(segment: Segment, codes: [Text]) -> List<Span> {
  values =
    codes.map(code => segment.read(code) else fail Problem { message: "{code} isn't in the list" })
  values.sorted().map(Span.only)
}
