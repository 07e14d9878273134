// A recall that's small enough to work out by hand.
import time { Date }
import ./batches { Batch, Limit, Rule }
import ./recalls { Recall }
import ./segments { Choice, Segment }
import ./spans { Span }

fn days(first: Str, last: Str) -> Span {
  numbers = [first, last].map(text => (Date.parse(text) else panic("not a date")).day_number())
  Span { first: numbers[0], last: numbers[1] }
}

// Codes look like A1-150326-07. Models A1 and A2 are recalled if they were made from 10 to 29
// March, except for lots 25 to 34.
pub fn toasters() -> Recall {
  models = ["A1", "A2", "B1", "C7"].map(code => Choice { code, label: "" })
  batch = Batch {
    rule: Rule {
      limits: [
        Limit { segment: 0, spans: [Span.only(0), Span.only(1)] },
        Limit { segment: 1, spans: [days("2026-03-10", "2026-03-29")] },
      ],
    },
    exceptions: [Rule { limits: [Limit { segment: 2, spans: [Span { first: 25, last: 34 }] }] }],
  }

  Recall {
    product: "toaster",
    segments: [
      Segment("Model", :listed(models)),
      Segment("Date", :date(:day_month_year, days("2026-01-01", "2026-06-30"))),
      Segment("Lot", :number(2, Span { first: 1, last: 60 })),
    ],
    batches: [batch],
  }
}
