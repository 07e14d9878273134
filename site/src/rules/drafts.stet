// A recall as the supervisor types it, mistakes and all. This is also what's saved and shared, so
// every Recall comes through the checks in building.stet.
import json { Json }
import time { Date }
import ./dates { DateStyle }

pub table Separator | label: Str | mark: Str {
  dash              | "A dash"   | "-"
  space             | "A space"  | " "
  slash             | "A slash"  | "/"
  nothing           | "Nothing"  | ""
}

pub type SegmentKind = list | number | date

pub Separator is Json
pub SegmentKind is Json

// A list has a line of `choices` for each code, as in "LD Leeds". The other kinds run `from` one
// value `to` another.
pub data SegmentDraft is Json {
  key id: Int,
  kind: SegmentKind,
  name: Text = "",
  choices: Text = "",
  style: DateStyle = :year_month_day,
  from: Text = "",
  to: Text = "",
}

// A limit names its segment by id, and its choices by code, so it survives their being reordered.
pub data LimitDraft is Json {
  segment_id: Int,
  picked: List<Text> = [],
  from: Text = "",
  to: Text = "",
}

// What a limit has for a date that's half typed or doesn't exist, since a browser won't say what
// was typed. Empty text would mean that there's no limit.
pub const unfinished_date = "unfinished"

// A file may have other text that isn't a date.
pub fn is_unfinished_date(text: Str) -> Bool {
  not text.is_empty() and Date.parse(text.trim()) is none
}

pub data RuleDraft is Json { limits: List<LimitDraft> = [] }
pub data BatchDraft is Json { rule: RuleDraft = RuleDraft {}, exceptions: List<RuleDraft> = [] }

pub data Draft is Json {
  product: Text,
  hazard: Text = "",
  separator: Separator = :dash,
  segments: List<SegmentDraft>,
  batches: List<BatchDraft>,
}

pub fn SegmentDraft.title(self) -> Text {
  if @name.is_blank() { "New {@kind.name}" } else { @name.trim() }
}

pub fn LimitDraft.is_blank(self) -> Bool {
  @picked.is_empty() and @from.is_empty() and @to.is_empty()
}

pub fn RuleDraft.limit_on(self, segment_id: Int) -> LimitDraft {
  @limits.first_where(limit => limit.segment_id == segment_id) else LimitDraft { segment_id }
}

// The limits are kept in one order, so that undoing an edit by hand gives back an equal draft.
pub fn RuleDraft.set_limit(edit self, limit: LimitDraft) {
  // This is now the only limit on its segment, and those on other segments stay.
  claim @limit_on(limit.segment_id) == limit
  claim every other: LimitDraft {
    @limits.has(other)
      == if other.segment_id == limit.segment_id {
        other == limit and not limit.is_blank()
      } else {
        (old @limits).has(other)
      }
  }

  @clear_limit(limit.segment_id)
  if not limit.is_blank() { @limits.push(limit) }
  @limits.sort_by(other => other.segment_id)
}

fn RuleDraft.clear_limit(edit self, segment_id: Int) {
  @limits.retain(limit => limit.segment_id != segment_id)
}

pub fn Draft.rules(self) -> List<RuleDraft> {
  @batches.flat_map(batch => [batch.rule] + batch.exceptions)
}

pub fn Draft.has_limit_on(self, segment_id: Int) -> Bool {
  @rules().any(rule => not rule.limit_on(segment_id).is_blank())
}

pub fn Draft.add_segment(edit self, kind: SegmentKind) {
  var id = 1
  while @segments.any(segment => segment.id == id) { id += 1 }
  @segments.push(SegmentDraft { id, kind })
}

pub fn Draft.remove_segment(edit self, id: Int) {
  @segments.retain(segment => segment.id != id)
  for edit batch in @batches {
    batch.rule.clear_limit(id)
    for edit exception in batch.exceptions { exception.clear_limit(id) }
  }
}

pub spec fn has_distinct_ids(draft: Draft) -> Bool {
  every at, segment in draft.segments {
    every earlier in 0..at { draft.segments[earlier].id != segment.id }
  }
}

// Each limit is on a segment that's there, is the only one on it, and has nothing but what that
// kind of segment uses.
pub spec fn is_unambiguous(draft: Draft, rule: RuleDraft) -> Bool {
  every at, limit in rule.limits {
    (every earlier in 0..at { rule.limits[earlier].segment_id != limit.segment_id })
      and any segment in draft.segments {
        segment.id == limit.segment_id
          and if segment.kind == :list {
            limit.from == "" and limit.to == ""
          } else {
            limit.picked.size == 0
          }
      }
  }
}

// The form only makes drafts like this, but a file or the browser's storage can hold others.
pub fn Draft.fits_the_form(self) -> Bool {
  claim result
    == (has_distinct_ids(self) and every batch in @batches {
      is_unambiguous(self, batch.rule)
        and every exception in batch.exceptions { is_unambiguous(self, exception) }
    })

  are_distinct(@segments.map(segment => segment.id))
    and @rules().all(rule => can_show_rule(self, rule))
}

fn can_show_rule(draft: Draft, rule: RuleDraft) -> Bool {
  proved require has_distinct_ids(draft)
  claim result == is_unambiguous(draft, rule)

  are_distinct(rule.limits.map(limit => limit.segment_id))
    and rule.limits.all(limit => can_show_limit(draft, limit))
}

fn can_show_limit(draft: Draft, limit: LimitDraft) -> Bool {
  segment = draft.segments.first_where(other => other.id == limit.segment_id) else return false
  if segment.kind == :list {
    limit.from.is_empty() and limit.to.is_empty()
  } else {
    limit.picked.is_empty()
  }
}

fn are_distinct(ids: [Int]) -> Bool {
  claim result == every at in 0..ids.size {
    every earlier in 0..at { ids[earlier] != ids[at] }
  }

  Set.of(ids).size == ids.size
}
