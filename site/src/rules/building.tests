import ./dates { DateStyle }
import ./readings
import ./samples
import ./verdicts { Verdict, decide }

fn verdict(draft: Draft, typed: Str) -> Verdict {
  recall = build(draft)
  decide(recall, readings.parse(recall, typed))
}

fn problems_after(change: fn(edit Draft)) -> List<Text> {
  var draft = samples.kettles()
  change(edit draft)
  _ = build(draft) catch problems { return problems.messages }
  []
}

test "the ends that a supervisor types are both covered" {
  kettles = samples.kettles()
  expect verdict(kettles, each("K20-LD-260309-4", "K26-LD-260417-1", "K28-GZ-260624-6")) == :covered
  expect verdict(kettles, each("K20-LD-260308-4", "K26-LD-260418-1", "K20-LD-260401-5"))
    == :not_covered
}

test "a range of days can run over the new year" {
  bars = samples.oat_bars()
  expect verdict(bars, each("25349 B HN 140", "25365 D CH 465", "26020 B CN 300")) == :covered
  expect verdict(
    bars,
    each("25348 B HN 140", "26021 B CN 300", "26001 B CH 139", "26001 B CH 466", "26001 D HN 300"),
  ) == :not_covered
}

test "reordering segments or choices doesn't change what's covered" {
  var draft = samples.kettles()
  draft.segments[1].choices = "gz\tGraz\n\n LZ Linz\nLD Leeds"
  draft.segments.reverse()
  expect verdict(draft, "4-260309-LD-K20") == :covered
  expect verdict(draft, "4-260309-GZ-K20") == :not_covered
}

test "a mistake in a segment is named" {
  for (choices, message) in [
    (" ", "list at least one code"),
    ("LD\nLD", "LD is listed twice"),
    ("LD\nLNZ", "LNZ and LD should be the same length"),
    ("L?", "L? should have only letters and digits"),
  ] {
    expect problems_after(draft => draft.segments[1].choices = choices) == ["Plant: {message}."]
  }

  expect problems_after(draft => draft.segments[1].name = " ") == ["Segment 2 needs a name."]
  expect problems_after(draft => draft.segments[1].name = "model")
    == ["Two segments are named model."]
  expect problems_after(draft => draft.segments[2].from = "1999-12-31")
    == ["Date: 1999-12-31 isn't a date from 2000 to 2099."]
  expect problems_after(draft => draft.segments[3].to = "-6")
    == ["Line: -6 isn't a whole number of up to 18 digits."]
}

test "a limit that can't be read is refused, and isn't dropped" {
  expect problems_after(draft => draft.segments[1].choices = "LZ\nGZ")
    == ["Batch A, Plant: LD isn't in the list."]
  expect problems_after(draft => draft.segments[3].to = "5")
    == ["Exception A1, Line: codes only run from 1 to 5."]
  expect problems_after(draft => draft.batches[1].rule.limits[2].to = "")
    == ["Batch B, Date: give both ends of the range."]
  expect problems_after(draft => draft.batches[1].rule.limits[2].to = "2026-05-31")
    == ["Batch B, Date: the range ends before it begins."]
  expect problems_after(draft => draft.batches.push(BatchDraft {}))
    == ["Batch C: limit at least one segment."]
}

test "an empty draft lists all that it lacks" {
  expect problems_after(draft => draft = Draft { product: "", segments: [], batches: [] })
    == ["Name the product.", "Add a segment to the code.", "Add a batch."]
}

test "a limit that the form couldn't show is refused too" {
  lines = LimitDraft { segment_id: 4, from: "1", to: "2" }
  for problems in [
    problems_after(draft => draft.batches[0].rule.limits.push(LimitDraft {
      ..lines,
      segment_id: 9,
    })),
    problems_after(draft => draft.batches[0].exceptions[0].limits.push(copy lines)),
    problems_after(draft => draft.batches[0].rule.limits[2].picked.push("LD")),
    problems_after(draft => draft.batches[0].rule.limits[1] = LimitDraft {
      ..lines,
      segment_id: 2,
    }),
    problems_after(draft => draft.segments.push(SegmentDraft {
      ..draft.segments[3],
      name: "Shift",
    })),
  ] {
    expect problems == ["This draft is damaged. Discard it."]
  }
}

// The claims take a list's choices from split_choices, so only this says what they are.
test "a list has a code on each line that isn't blank, and then its meaning" {
  expect split_choices("ld Leeds\r\n\n \t\n  LZ\t Linz an der Donau \ng7") == [
    Choice { code: "LD", label: "Leeds" },
    Choice { code: "LZ", label: "Linz an der Donau" },
    Choice { code: "G7", label: "" },
  ]
}

type DayOfCentury = Int where 0 <= it < 36_525
type Serial = Int where 0 <= it < 1_000_000_000_000_000_000

// The claims would also hold if every draft were refused.
test "any ranges within what was made are accepted, and cover just what's between their ends" (
  days: (DayOfCentury, DayOfCentury),
  serials: (Serial, Serial),
  style: DateStyle,
) {
  new_century = Date { year: 2000, month: 1, day: 1 }.day_number()
  (first_day, last_day) = (new_century + min(days.0, days.1), new_century + max(days.0, days.1))
  (lowest, highest) = (min(serials.0, serials.1), max(serials.0, serials.1))
  (from, to) = ("{Date.from_day_number(first_day)}", "{Date.from_day_number(last_day)}")
  limits: List<LimitDraft> = [
    LimitDraft { segment_id: 0, from: " {lowest}", to: "{highest} " },
    LimitDraft { segment_id: 1, from, to },
  ]

  recall = build(Draft {
    product: "Ladder",
    segments: [
      SegmentDraft {
        id: 1,
        kind: :date,
        name: "Date",
        style,
        from: "2000-01-01",
        to: "2099-12-31",
      },
      SegmentDraft { id: 0, kind: :number, name: "Serial", from: "0", to: "9".repeat(18) },
    ],
    batches: [BatchDraft { rule: RuleDraft { limits } }],
  })

  expect recall.covers([first_day, lowest]) and recall.covers([last_day, highest])
  expect not recall.covers([first_day - 1, lowest]) and not recall.covers([last_day + 1, highest])
  expect not recall.covers([first_day, lowest - 1]) and not recall.covers([last_day, highest + 1])
}
