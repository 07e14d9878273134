// A recall as the supervisor types it, mistakes and all. This is also what's saved and shared, so
// every Recall comes through the checks in building.stet.
import json { Json }
import ./dates { DateStyle }

pub table Separator | label: Str | mark: Str {
  dash              | "A dash"   | "-"
  space             | "A space"  | " "
  slash             | "A slash"  | "/"
  nothing           | "Nothing"  | ""
}

pub table SegmentKind | label: Str {
  list                | "List"
  number              | "Number"
  date                | "Date"
}

pub Separator is Json
pub SegmentKind is Json

// A list has a line of `choices` for each code, as in "LD Leeds". The other kinds run `from` one
// value `to` another.
pub data SegmentDraft is Json {
  key id: Int,
  kind: SegmentKind,
  name: Text = "",
  choices: Text = "",
  style: DateStyle = :year_month_day,
  from: Text = "",
  to: Text = "",
}

// A limit names its segment by id, and its choices by code, so it survives their being reordered.
pub data LimitDraft is Json {
  segment_id: Int,
  picked: List<Text> = [],
  from: Text = "",
  to: Text = "",
}

pub data RuleDraft is Json { limits: List<LimitDraft> = [] }
pub data BatchDraft is Json { rule: RuleDraft = RuleDraft {}, exceptions: List<RuleDraft> = [] }

pub data Draft is Json {
  product: Text,
  hazard: Text = "",
  separator: Separator = :dash,
  segments: List<SegmentDraft>,
  batches: List<BatchDraft>,
}

pub fn LimitDraft.is_blank(self) -> Bool {
  @picked.is_empty() and @from.is_empty() and @to.is_empty()
}

pub fn RuleDraft.limit_on(self, segment_id: Int) -> LimitDraft {
  @limits.first_where(limit => limit.segment_id == segment_id) else LimitDraft { segment_id }
}
