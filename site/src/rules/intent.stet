// What a supervisor means by a draft. The claims in building.stet are in these terms, so nothing
// here may call the code that builds a recall.
import time
import ./drafts { BatchDraft, Draft, LimitDraft, RuleDraft, SegmentDraft }
import ./segments { Segment }
import ./spans { Span }

// The value that one end of a range stands for, or none if it can't be read.
pub spec fn typed_end(is_date: Bool, text: Str) -> Int? {
  if is_date {
    time.epoch_day(try time.parsed_date(text.trim()))
  } else {
    text.trim().parse_digits(10)
  }
}

pub spec fn has_ends(span: Span, is_date: Bool, from: Str, to: Str) -> Bool {
  typed_end(is_date, from) == span.first and typed_end(is_date, to) == span.last
}

// The value is one that was picked, or one of the ends that were typed, or lies between them.
pub spec fn is_within(limit: LimitDraft, segment: Segment, value: Int) -> Bool {
  if segment.kind is :listed(choices) {
    return 0 <= value < choices.size and any code in limit.picked { code == choices[value].code }
  }

  is_date = segment.kind is :date(_, _)
  typed_end(is_date, limit.from) is some(first)
    and typed_end(is_date, limit.to) is some(last)
    and (value == first or value == last or first < value < last)
}

// Each limit that's filled in applies to the segment whose id it has.
pub spec fn allows(rule: RuleDraft, id: Int, segment: Segment, value: Int) -> Bool {
  every limit in rule.limits {
    is_filled_in = limit.picked.size > 0 or limit.from != "" or limit.to != ""
    if is_filled_in and limit.segment_id == id { is_within(limit, segment, value) }
  }
}

pub spec fn fits_rule(draft: Draft, parts: [Segment], rule: RuleDraft, code: [Int]) -> Bool {
  require parts.size == draft.segments.size and code.size == parts.size

  every at in 0..parts.size { allows(rule, draft.segments[at].id, parts[at], code[at]) }
}

pub spec fn fits_batch(draft: Draft, parts: [Segment], batch: BatchDraft, code: [Int]) -> Bool {
  require parts.size == draft.segments.size and code.size == parts.size

  fits_rule(draft, parts, batch.rule, code)
    and every exception in batch.exceptions { not fits_rule(draft, parts, exception, code) }
}
