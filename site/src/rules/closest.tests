import random
import time { Date }
import ./building { build }
import ./drafts { BatchDraft, Draft, LimitDraft, RuleDraft, SegmentDraft }
import ./explaining { explain }
import ./fixtures { batch_of, heaters }
import ./readings { Reading, parse }
import ./syllabus { Syllabus }

test "a twin breaks a tie between batches" {
  recall = build(heaters())
  (heard, twin) = (parse(recall, "H40-260713"), parse(recall, "H30-260713").code)
  expect explain(recall, heard) == "It's closest to Batch A, which doesn't include Model H40."
  expect explain(recall, heard, twin: twin)
    == "It's closest to Batch C, which doesn't include Model H40."
}

test "distances are added up exactly, even past the largest Int" {
  (lowest, highest) = ("0".repeat(18), "9".repeat(18))
  serials = List.filled_by(10, id => SegmentDraft {
    id,
    kind: :number,
    name: "Serial {id}",
    from: lowest,
    to: highest,
  })

  only_highest =
    serials.map(serial => LimitDraft { segment_id: serial.id, from: highest, to: highest })
  var one_nearer = only_highest
  one_nearer[9].from = "{"9".repeat(17)}8"
  batches: List<BatchDraft> = [batch_of(only_highest), batch_of(one_nearer)]
  recall = build(Draft { product: "Chip", segments: serials, batches })
  expect explain(recall, parse(recall, lowest.repeat(10)))
    == "It's closest to Batch B, which doesn't include Serial 0 {lowest}."
}

// The rest is a slow model, from the words of the rule. It goes by what the supervisor typed, and
// gives each value as its place in this table. The days cross the end of a month.
data Column { name: Text, is_listed: Bool, typed: List<Text>, shown: List<Text> }

const columns: List<Column> = [
  Column {
    name: "Lot",
    is_listed: false,
    typed: ["0", "1", "2", "3"],
    shown: ["0", "1", "2", "3"],
  },
  Column { name: "Model", is_listed: true, typed: ["A", "B", "C"], shown: ["A", "B", "C"] },
  Column {
    name: "Date",
    is_listed: false,
    typed: ["2026-01-30", "2026-01-31", "2026-02-01", "2026-02-02"],
    shown: ["30 Jan 2026", "31 Jan 2026", "1 Feb 2026", "2 Feb 2026"],
  },
  Column { name: "Plant", is_listed: true, typed: ["X", "Y", "Z"], shown: ["X", "Y", "Z"] },
]

const first_day = Date { year: 2026, month: 1, day: 30 }.day_number()

// For each column, the places that a rule allows. It has no line for a column where that's empty.
type Terms = List<List<Int>>
data Entry { terms: Terms, exceptions: List<Terms> }

fn draw_terms(edit rng: random.Rng) -> Terms {
  var terms: Terms = []
  always_limited = rng.below(columns.size)
  for at, column in columns {
    (one, other) = (rng.below(column.typed.size), rng.below(column.typed.size))
    places = List.filled_by(column.typed.size, place => Int(place)).filter(place => {
      if column.is_listed {
        place == one or place == other
      } else {
        min(one, other) <= place <= max(one, other)
      }
    })

    terms.push(if at == always_limited or rng.below(3) > 0 { places } else { [] })
  }

  terms
}

fn draw_notice(seed: u64) -> List<Entry> {
  var rng = random.new(seed)
  List.filled_by(rng.between(2, 5), _ => Entry {
    terms: draw_terms(edit rng),
    exceptions: List.filled_by(rng.below(3), _ => draw_terms(edit rng)),
  })
}

fn as_typed(terms: Terms) -> RuleDraft {
  var rule = RuleDraft {}
  for segment_id, places in terms {
    typed = places.map(place => columns[segment_id].typed[place])
    if typed.is_empty() { continue }
    rule.set_limit(
      if columns[segment_id].is_listed {
        LimitDraft { segment_id, picked: typed }
      } else {
        LimitDraft { segment_id, from: typed[0], to: typed[typed.size - 1] }
      }
    )
  }

  rule
}

fn recall_of(notice: [Entry]) -> Recall {
  build(Draft {
    product: "Heater",
    segments: [
      SegmentDraft { id: 0, kind: :number, name: "Lot", from: "0", to: "3" },
      SegmentDraft { id: 1, kind: :list, name: "Model", choices: "A\nB\nC" },
      SegmentDraft { id: 2, kind: :date, name: "Date", from: "2026-01-30", to: "2026-02-02" },
      SegmentDraft { id: 3, kind: :list, name: "Plant", choices: "X\nY\nZ" },
    ],
    batches: notice.map(entry => BatchDraft {
      rule: as_typed(entry.terms),
      exceptions: entry.exceptions.map(as_typed),
    }),
  })
}

fn places_of(code: Code) -> List<Int> { [code[0], code[1], code[2] - first_day, code[3]] }

fn lines_missed(terms: Terms, places: [Int]) -> List<Int> {
  [0, 1, 2, 3].filter(at => not terms[at].is_empty() and not terms[at].has(places[at]))
}

fn Entry.covers(self, places: [Int]) -> Bool {
  lines_missed(@terms, places) == [] and @exceptions.all(terms => lines_missed(terms, places) != [])
}

fn steps_outside(terms: Terms, places: [Int]) -> Int {
  lines_missed(terms, places).filter(at => not columns[at].is_listed).sum(at => {
    var steps = 0
    while not terms[at].has(places[at] - steps) and not terms[at].has(places[at] + steps) {
      steps += 1
    }

    steps
  })
}

fn keep_least(edit tied: List<Int>, score: fn(Int) -> Int) {
  least = tied.map(score).min()
  tied.retain(at => score(at) == least)
}

fn letter(batch: Int) -> Text { "ABCDE"[batch..batch + 1] }

fn closest_sentence(batch: Int, column: Int, places: [Int]) -> Text {
  line = "{columns[column].name} {columns[column].shown[places[column]]}"
  "It's closest to Batch {letter(batch)}, which doesn't include {line}."
}

// For a code that isn't covered.
fn modeled_reason(notice: [Entry], places: [Int], twin: List<Int>?) -> Text {
  for at, entry in notice {
    if lines_missed(entry.terms, places) != [] { continue }
    spared_by = entry.exceptions.find_where(terms => lines_missed(terms, places) == [])
      else panic("it's covered")
    return "It fits Batch {letter(at)}, but Exception {letter(at)}{spared_by + 1} takes it out."
  }

  missed = notice.map(entry => lines_missed(entry.terms, places))
  var tied = List.filled_by(notice.size, at => Int(at))
  keep_least(edit tied, at => missed[at].size)
  if twin is some(shown) { tied.retain(at => notice[at].covers(shown)) }
  keep_least(edit tied, at => missed[at].count(column => columns[column].is_listed))
  keep_least(edit tied, at => steps_outside(notice[at].terms, places))
  closest_sentence(tied[0], missed[tied[0]][0], places)
}

test "every code that isn't covered gets the model's reason" (seed: u64) {
  set_time_limit(120s)
  notice = draw_notice(seed)
  recall = recall_of(notice)
  for at in 0..144 {
    code: Code = [at / 36, at / 12 % 3, first_day + at / 3 % 4, at % 3]
    if recall.covers(code) { continue }
    expect explain(recall, Reading { code }) == modeled_reason(notice, places_of(code), none)
  }
}

test "in every debrief, the closest batch covers the twin, and its line is where they differ" (
  seed: u64,
) {
  set_time_limit(120s)
  notice = draw_notice(seed)
  plan = Syllabus(recall_of(notice))
  for check in plan.checks.filter(check => check.verdict == :not_covered) {
    for question in check.questions {
      shown = question.twin else continue
      (places, twin) = (places_of(question.reading.code), places_of(shown))
      [differing] = [0, 1, 2, 3].filter(at => places[at] != twin[at]) else panic("not twins")
      reason = explain(plan.recall, question.reading, twin: shown)
      if reason.contains("closest") {
        covering = List.filled_by(notice.size, at => at).filter(at => notice[at].covers(twin))
        expect covering.map(at => closest_sentence(at, differing, places)).has(reason)
      }

      expect reason == modeled_reason(notice, places, twin)
    }
  }
}
