// An end of a range matters if a code that was made lies on it, and would get the other verdict if
// the range left that value out. Such a code hinges on the end. Unlike an edge, that takes no code
// on the far side. A picked code counts as a range of one value, which is its only end.
import random { Rng }
import ./batches { Batch, Clause, clauses, is_recalled }
import ./edges { Edge, Side, region_along }
import ./recalls { Recall }
import ./regions { Region, uncovered_cell, within }
import ./segments { Code }
import ./spans { Span }

// This is enough that an agent doesn't learn the codes by heart.
const codes_per_end = 16

// The README's limit, which keeps the drill short when a line has a long list.
pub const picks_per_line = 30

pub data End { clause: Clause, segment: Size, side: Side, range: Span }

// Both ends of every range of numbers or dates, whether they matter or not.
pub fn all_ends(recall: Recall) -> List<End> {
  var found = List<End>()
  for clause in clauses(recall.batches) {
    for limit in clause.rule(recall.batches).limits {
      if recall.segments[limit.segment].is_listed() { continue }
      for side in [Side.first, :last] {
        found.push(End { clause, segment: limit.segment, side, range: limit.spans[0] })
      }
    }
  }

  found
}

// The picked codes that matter, or as many of a line's as the limit allows.
pub fn picks_to_check(recall: Recall, edit rng: Rng) -> List<End> {
  var found = List<End>()
  for clause in clauses(recall.batches) {
    for limit in clause.rule(recall.batches).limits {
      if not recall.segments[limit.segment].is_listed() { continue }
      line = End { clause, segment: limit.segment, side: :list, range: limit.spans[0] }
      chosen = line.some_that_matter(recall, limit.spans, edit rng)
      found.append(chosen.sorted_by(pick => pick.first).map(range => End { ..line, range }))
    }
  }

  found
}

// Each search is of all the picks that are left, so those that don't matter cost little.
fn End.some_that_matter(self, recall: Recall, picks: [Span], edit rng: Rng) -> List<Span> {
  var region = @region_with(recall, picks), found = List<Span>()
  rng.shuffle(edit region[@segment])
  hiding = @overriding(recall)
  while found.size < picks_per_line and uncovered_cell(hiding, region) is some(cell) {
    found.push(cell[@segment])
    region[@segment].retain(pick => pick != cell[@segment])
  }

  found
}

pub fn End.value(self) -> Int {
  if @side == :first { @range.first } else { @range.last }
}

// The place in the notice, which may have no twins.
pub fn End.edge(self) -> Edge { Edge { clause: @clause, segment: @segment, side: @side } }

pub fn End.is_hinge_of(self, recall: Recall, code: Code) -> Bool {
  code[@segment] == @value()
    and recall.batches[@clause.batch].rule.matches(code)
    and @clause.rule(recall.batches).matches(code)
    and not is_recalled(@overriding(recall), code)
}

// Some of the codes that hinge on this end. There are none only if it doesn't matter.
pub fn End.find_codes(self, recall: Recall, edit rng: Rng) -> List<Code> {
  var region = @region_with(recall, [Span.only(@value())]), found = List<Code>()
  hiding = @overriding(recall)
  for _ in 0..codes_per_end {
    for edit spans in region { rng.shuffle(edit spans) }
    cell = uncovered_cell(hiding, region) else break
    code = cell.map(span => rng.between(span.first, span.last))
    if not found.has(code) { found.push(code) }
  }

  found
}

// The codes that fit this end's batch and its clause, and have one of these values in its segment.
fn End.region_with(self, recall: Recall, values: [Span]) -> Region {
  var region = region_along(recall, @edge())
  region[@segment] = values
  within(region, recall.batches[@clause.batch].rule.limits)
}

// What would settle a code's verdict with or without this end: any other batch, and any other
// exception of its own batch.
fn End.overriding(self, recall: Recall) -> List<Batch> {
  var others = copy recall.batches
  own = others.remove(@clause.batch)
  for at, rule in own.exceptions {
    if @clause.exception != at { others.push(Batch { rule }) }
  }

  others
}
