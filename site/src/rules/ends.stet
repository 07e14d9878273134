// An end of a range matters if a code that was made lies on it, and would get the other verdict if
// the range left that value out. Such a code hinges on the end. Unlike an edge, that takes no code
// on the far side.
import random { Rng }
import ./batches { Batch, Clause, clauses, is_recalled }
import ./edges { Edge, Side, region_along }
import ./recalls { Recall }
import ./regions { uncovered_cell, within }
import ./segments { Code }
import ./spans { Span }

// This is enough that an agent doesn't learn the codes by heart.
const codes_per_end = 16

pub data End { clause: Clause, segment: Size, side: Side, range: Span }

// Both ends of every range of numbers or dates, whether they matter or not.
pub fn all_ends(recall: Recall) -> List<End> {
  var found = List<End>()
  for clause in clauses(recall.batches) {
    for limit in clause.rule(recall.batches).limits {
      if recall.segments[limit.segment].is_listed() { continue }
      for side in [Side.first, :last] {
        found.push(End { clause, segment: limit.segment, side, range: limit.spans[0] })
      }
    }
  }

  found
}

pub fn End.value(self) -> Int {
  if @side == :first { @range.first } else { @range.last }
}

// The place in the notice, which may have no twins.
pub fn End.edge(self) -> Edge { Edge { clause: @clause, segment: @segment, side: @side } }

pub fn End.is_hinge_of(self, recall: Recall, code: Code) -> Bool {
  code[@segment] == @value()
    and recall.batches[@clause.batch].rule.matches(code)
    and @clause.rule(recall.batches).matches(code)
    and not is_recalled(@overriding(recall), code)
}

// Some of the codes that hinge on this end. There are none only if it doesn't matter.
pub fn End.find_codes(self, recall: Recall, edit rng: Rng) -> List<Code> {
  var region = region_along(recall, @edge())
  region[@segment] = [Span.only(@value())]
  region = within(region, recall.batches[@clause.batch].rule.limits)

  var found = List<Code>()
  hiding = @overriding(recall)
  for _ in 0..codes_per_end {
    for edit spans in region { rng.shuffle(edit spans) }
    cell = uncovered_cell(hiding, region) else break
    code = cell.map(span => rng.between(span.first, span.last))
    if not found.has(code) { found.push(code) }
  }

  found
}

// What would settle a code's verdict with or without this end: any other batch, and any other
// exception of its own batch.
fn End.overriding(self, recall: Recall) -> List<Batch> {
  var others = copy recall.batches
  own = others.remove(@clause.batch)
  for at, rule in own.exceptions {
    if @clause.exception != at { others.push(Batch { rule }) }
  }

  others
}
