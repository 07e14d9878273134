// Rule 4. A *hinge* is a value that a line of the notice spells out, which is an end of a range or
// a picked code. A code *turns on* a hinge if it has that value, and would get the other verdict if
// the line left the value out. A hinge matters if a code that was made turns on it. Unlike an edge,
// that takes no code on the far side.
import random { Rng }
import ./batches { Batch, Clause, Limit, clauses, is_recalled }
import ./edges { Edge, Side, region_along }
import ./recalls { Recall }
import ./regions { Region, uncovered_cell, within }
import ./segments { Code }
import ./spans { Span }

// This is enough that an agent doesn't learn the codes by heart.
const codes_per_hinge = 16

// The README's limit, which keeps the drill short when a line has a long list.
pub const picks_per_line = 30

pub type HingeKind = first_of(range: Span) | last_of(range: Span) | pick(value: Int)

pub data Hinge { clause: Clause, segment: Size, kind: HingeKind }

// Both ends of every range of numbers or dates, whether they matter or not.
pub fn all_ends(recall: Recall) -> List<Hinge> {
  var found = List<Hinge>()
  for clause in clauses(recall.batches) {
    for limit in clause.rule(recall.batches).limits {
      if recall.segments[limit.segment].is_listed() { continue }
      for kind in [HingeKind.first_of(limit.spans[0]), :last_of(limit.spans[0])] {
        found.push(Hinge { clause, segment: limit.segment, kind })
      }
    }
  }

  found
}

// The picked codes that matter, or as many of a line's as the limit allows.
pub fn picks_to_check(recall: Recall, edit rng: Rng) -> List<Hinge> {
  var found = List<Hinge>()
  for clause in clauses(recall.batches) {
    for limit in clause.rule(recall.batches).limits {
      if not recall.segments[limit.segment].is_listed() { continue }
      for value in picks_that_matter(recall, clause, limit, edit rng).sorted() {
        found.push(Hinge { clause, segment: limit.segment, kind: :pick(value) })
      }
    }
  }

  found
}

// Each search is of all the picks that are left, so those that don't matter cost little.
fn picks_that_matter(recall: Recall, clause: Clause, line: Limit, edit rng: Rng) -> List<Int> {
  var region = region_with(recall, clause, line.segment, line.spans), found = List<Int>()
  rng.shuffle(edit region[line.segment])
  hiding = overriding(recall, clause)
  while found.size < picks_per_line and uncovered_cell(hiding, region) is some(cell) {
    found.push(cell[line.segment].first)
    region[line.segment].retain(pick => pick != cell[line.segment])
  }

  found
}

pub fn Hinge.value(self) -> Int {
  match @kind {
    :first_of(range) => range.first
    :last_of(range) => range.last
    :pick(value) => value
  }
}

// The place in the notice, which may have no twins.
pub fn Hinge.edge(self) -> Edge {
  side: Side = match @kind {
    :first_of(_) => :first
    :last_of(_) => :last
    :pick(_) => :list
  }

  Edge { clause: @clause, segment: @segment, side }
}

// The id and the title of its check. A line has many picks, so theirs have the code. Saved answers
// carry the id.
pub fn Hinge.id_and_title(self, recall: Recall) -> (Text, Text) {
  (id, title) = (@edge().id(), @edge().title(recall))
  match @kind {
    :first_of(_) | :last_of(_) => ("{id}/end", title)
    :pick(value) => {
      code = recall.segments[@segment].print(value)
      ("{id}/{code}", "{title} {code}")
    }
  }
}

pub fn turns_on(recall: Recall, code: Code, hinge: Hinge) -> Bool {
  code[hinge.segment] == hinge.value()
    and recall.batches[hinge.clause.batch].rule.matches(code)
    and hinge.clause.rule(recall.batches).matches(code)
    and not is_recalled(overriding(recall, hinge.clause), code)
}

// Some of the codes that turn on this hinge. There are none only if it doesn't matter.
pub fn Hinge.find_codes(self, recall: Recall, edit rng: Rng) -> List<Code> {
  var region = region_with(recall, @clause, @segment, [Span.only(@value())]), found = List<Code>()
  hiding = overriding(recall, @clause)
  for _ in 0..codes_per_hinge {
    for edit spans in region { rng.shuffle(edit spans) }
    cell = uncovered_cell(hiding, region) else break
    code = cell.map(span => rng.between(span.first, span.last))
    if not found.has(code) { found.push(code) }
  }

  found
}

// The codes that fit a clause and its batch, and have one of these values in the segment.
fn region_with(recall: Recall, clause: Clause, segment: Size, values: [Span]) -> Region {
  var region = region_along(recall, clause, segment)
  region[segment] = values
  within(region, recall.batches[clause.batch].rule.limits)
}

// What would settle a code's verdict with or without this clause: any other batch, and any other
// exception of its own batch.
fn overriding(recall: Recall, clause: Clause) -> List<Batch> {
  var others = copy recall.batches
  own = others.remove(clause.batch)
  for at, rule in own.exceptions {
    if clause.exception != at { others.push(Batch { rule }) }
  }

  others
}
