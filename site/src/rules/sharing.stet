// A recall as a file, to keep or to take to another computer.
import json
import ./drafts { Draft, LimitDraft, RuleDraft }

pub fn write(draft: Draft) -> Text { json.pretty(json.encode(draft)) }

// A file may have been edited by hand. It's refused if it has anything that the form couldn't show,
// such as a misspelled field, since the recall would then quietly differ from what the file says.
pub fn read(text: Str) -> Draft? {
  draft = json.decode_strict<Draft>(text) catch _ { return none }
  if not are_distinct(draft.segments.map(segment => segment.id)) { return none }
  if draft.rules().all(rule => can_show_rule(draft, rule)) { draft } else { none }
}

fn can_show_rule(draft: Draft, rule: RuleDraft) -> Bool {
  are_distinct(rule.limits.map(limit => limit.segment_id))
    and rule.limits.all(limit => can_show_limit(draft, limit))
}

fn can_show_limit(draft: Draft, limit: LimitDraft) -> Bool {
  segment = draft.segments.first_where(other => other.id == limit.segment_id) else return false
  if segment.kind == :list {
    limit.from.is_empty() and limit.to.is_empty()
  } else {
    limit.picked.is_empty()
  }
}

fn are_distinct(ids: [Int]) -> Bool { Set.of(ids).size == ids.size }
