// What the tests of the rules share: a time, answers, and recalls that are small enough to work out
// by hand.
import time { Date }
import ./agents { Agent, Attempt }
import ./batches { Batch, Limit, Rule }
import ./drafts { BatchDraft, Draft, LimitDraft, RuleDraft, SegmentDraft }
import ./recalls { Recall }
import ./segments { Choice, Segment }
import ./spans { Span }
import ./verdicts { Verdict }

pub const noon = Moment.from_ms(1_800_000_000_000)

// Unless `expected` says otherwise, the call was about a recalled product.
pub fn answered(
  given: Verdict,
  at: Moment,
  expected: Verdict = :covered,
  edition: Str = "first",
  check_id: Str = "check",
  code: Str = "A1",
) -> Attempt {
  Attempt { at, edition, check_id, code, expected, given }
}

// The answers as one desk stamps them, after any that it already had.
pub fn given_at(desk: Str, answers: [Attempt], already_had: [Attempt] = []) -> List<Attempt> {
  var agent = Agent("Ada")
  agent.desk = desk
  for attempt in already_had { agent.record(attempt) }
  for attempt in answers { agent.answer(attempt) }
  agent.attempts
}

fn days(first: Str, last: Str) -> Span {
  numbers = [first, last].map(text => (Date.parse(text) else panic("not a date")).day_number())
  Span { first: numbers[0], last: numbers[1] }
}

// Codes look like A1-150326-07. Models A1 and A2 are recalled if they were made from 10 to 29
// March, except for lots 25 to 34.
pub fn toasters() -> Recall {
  models = ["A1", "A2", "B1", "C7"].map(code => Choice { code, label: "" })
  batch = Batch {
    rule: Rule {
      limits: [
        Limit { segment: 0, spans: [Span.only(0), Span.only(1)] },
        Limit { segment: 1, spans: [days("2026-03-10", "2026-03-29")] },
      ],
    },
    exceptions: [Rule { limits: [Limit { segment: 2, spans: [Span { first: 25, last: 34 }] }] }],
  }

  Recall {
    product: "toaster",
    segments: [
      Segment("Model", :listed(models)),
      Segment("Date", :date(:day_month_year, days("2026-01-01", "2026-06-30"))),
      Segment("Lot", :number(2, Span { first: 1, last: 60 })),
    ],
    batches: [batch],
  }
}

// Codes look like H20-260401. Each batch has one model, with dates of its own.
pub fn heaters() -> Draft {
  model = SegmentDraft { id: 1, kind: :list, name: "Model", choices: "H10\nH20\nH30\nH40" }
  made = SegmentDraft { id: 2, kind: :date, name: "Date", from: "2026-01-01", to: "2026-12-31" }
  batches = [
    ("H10", "2026-02-01", "2026-09-30"),
    ("H20", "2026-04-01", "2026-06-30"),
    ("H30", "2026-05-10", "2026-08-15"),
  ].map(((picked, from, to)) => batch_of([
    LimitDraft { segment_id: model.id, picked: [picked] },
    LimitDraft { segment_id: made.id, from, to },
  ]))

  Draft { product: "Heater", segments: [model, made], batches }
}

// A code is just its lot.
pub fn ladders() -> Draft {
  lot = SegmentDraft { id: 1, kind: :number, name: "Lot", from: "001", to: "999" }
  batches = [("100", "199"), ("400", "450"), ("700", "720")].map(((from, to)) => batch_of([
    LimitDraft { segment_id: lot.id, from, to },
  ]))

  Draft { product: "Ladder", segments: [lot], batches }
}

pub fn batch_of(take limits: List<LimitDraft>) -> BatchDraft {
  BatchDraft { rule: RuleDraft { limits } }
}
