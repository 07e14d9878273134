// An edge is a place in the notice where a small change to a code tips the verdict. This file finds
// the edges, and nearly identical codes on either side of each.
import random { Rng }
import ./batches { Batch, Clause, Limit, Rule, clauses }
import ./recalls { Recall }
import ./regions { Cell, Region, uncovered_cell, within }
import ./segments { Code, Segment, with_value }
import ./spans { Span }
import ./stretches { stretches }

// This is enough that an agent doesn't learn the codes by heart.
const twins_per_edge = 16

// The twins of an edge are drawn from this many kinds of code.
const sample_size = 500

pub type Side = list | first | last

pub data Twins { covered: Code, not_covered: Code }
pub data Edge { clause: Clause, segment: Size, side: Side, twins: List<Twins> = [] }

// An end of a range isn't an edge if nothing was made beyond it, or if another batch takes over
// there.
pub fn find_edges(recall: Recall, edit rng: Rng, max_cells: Size = sample_size) -> List<Edge> {
  var found = List<Edge>()
  for clause in clauses(recall.batches) {
    for limit in clause.rule(recall.batches).limits {
      for side in sides_of(recall.segments[limit.segment]) {
        var edge = Edge { clause, segment: limit.segment, side }
        edge.twins = find_twins(recall, edge, limit, max_cells, edit rng)
        if not edge.twins.is_empty() { found.push(edge) }
      }
    }
  }

  found
}

// Such as "Batch A/2/last". The ids of its checks begin with this.
pub fn Edge.id(self) -> Text { "{@clause.name()}/{@segment}/{@side.name}" }

// Such as "Batch A: Date, end of range".
pub fn Edge.title(self, recall: Recall) -> Text {
  name = recall.segments[@segment].name
  match @side {
    :list => "{@clause.name()}: {name}"
    :first => "{@clause.name()}: {name}, start of range"
    :last => "{@clause.name()}: {name}, end of range"
  }
}

fn sides_of(segment: Segment) -> List<Side> {
  if segment.is_listed() { [:list] } else { [:first, :last] }
}

fn find_twins(
  recall: Recall,
  edge: Edge,
  limit: Limit,
  max_cells: Size,
  edit rng: Rng,
) -> List<Twins> {
  (inside, outside) = values_beside(limit, edge.side, recall.segments[edge.segment].values())
  (covered, not_covered) = if edge.clause.exception is none {
    (inside, outside)
  } else {
    (outside, inside)
  }

  region = region_along(recall, edge.clause, edge.segment)
  cells = sample_cells(region, max_cells, edit rng)
  found = twins_in(recall, edge, cells, covered, not_covered, edit rng)
  if not found.is_empty() { return found }

  // Other batches may hide the edge in every cell that was sampled, and still leave it somewhere.
  cell = exposed_cell(recall, edge, region, covered, not_covered) else return []
  twins_in(recall, edge, [cell], covered, not_covered, edit rng)
}

fn twins_in(
  recall: Recall,
  edge: Edge,
  cells: [Cell],
  covered: [Int],
  not_covered: [Int],
  edit rng: Rng,
) -> List<Twins> {
  if cells.is_empty() { return [] }

  var found = List<Twins>()
  for turn in 0..max(cells.size, 3 * twins_per_edge) {
    code = cells[turn % cells.size].map(span => rng.between(span.first, span.last))
    twins = twins_of(recall, edge, code, covered, not_covered, edit rng) else continue
    if not found.has(twins) { found.push(twins) }
    if found.size == twins_per_edge { break }
  }

  found
}

// The values that lie just inside one side of a limit, and those just outside it.
fn values_beside(limit: Limit, side: Side, made: Span) -> (List<Int>, List<Int>) {
  range = limit.spans[0]
  match side {
    :first => ([range.first], [range.first - 1].filter(value => made.has(value)))
    :last => ([range.last], [range.last + 1].filter(value => made.has(value)))
    :list => {
      listed = limit.spans.map(span => span.first)
      (
        listed,
        List.filled_by(made.last + 1, value => Int(value)).filter(value => not listed.has(value)),
      )
    }
  }
}

// Tries the given values in `code`, and returns the two results that look the most alike.
fn twins_of(
  recall: Recall,
  edge: Edge,
  code: Code,
  covered: [Int],
  not_covered: [Int],
  edit rng: Rng,
) -> Twins? {
  (batch, at) = (recall.batches[edge.clause.batch], edge.segment)
  value = try rng.choice(covered.filter(value => batch.covers(with_value(code, at, value))))

  // Across an exception's edge, it has to be the exception that spares the product.
  var others = not_covered.filter(other => {
    twin = with_value(code, at, other)
    not recall.covers(twin) and (edge.clause.exception is none or batch.rule.matches(twin))
  })

  rng.shuffle(edit others)
  closest = try others.min_by(other => differences(recall.segments[at], value, other))
  Twins { covered: with_value(code, at, value), not_covered: with_value(code, at, closest) }
}

fn differences(segment: Segment, one: Int, other: Int) -> Int {
  (left, right) = (segment.print(one), segment.print(other))
  List.filled_by(left.size, at => left[at] != right[at]).count(differs => differs)
}

// The cells that are within a clause and its batch in every segment but this one.
pub fn region_along(recall: Recall, clause: Clause, segment: Size) -> Region {
  limits = recall.batches[clause.batch].rule.limits + clause.rule(recall.batches).limits
  everything = List.filled_by(
    recall.segments.size,
    at => stretches(recall.batches, at, recall.segments[at].values()),
  )
  var region = within(everything, limits)
  region[segment] = [recall.segments[segment].values()]
  region
}

// They're in a random order.
fn sample_cells(region: Region, max_cells: Size, edit rng: Rng) -> List<Cell> {
  var cells: List<Cell> = [[]]
  for options in region {
    cells = cells.flat_map(cell => options.map(span => cell + [span]))
    rng.shuffle(edit cells)
    cells.truncate(max_cells)
  }

  cells
}

// A cell in which `twins_of` will find twins, or none if the region has no such cell.
fn exposed_cell(
  recall: Recall,
  edge: Edge,
  region: Region,
  covered: [Int],
  not_covered: [Int],
) -> Cell? {
  (batch, at) = (recall.batches[edge.clause.batch], edge.segment)
  var across = region
  across[at] = not_covered.map(Span.only)
  if edge.clause.exception is not none { across = within(across, batch.rule.limits) }

  var hiding = copy recall.batches
  for value in covered.filter(value => allows(batch.rule, at, value)) {
    // Where an exception would spare the covered twin, the cell is as useless as if it were hidden.
    spared = batch.exceptions.filter(rule => allows(rule, at, value)).map(rule => Batch {
      rule: Rule { limits: rule.limits.filter(limit => limit.segment != at) },
    })

    hiding.truncate(recall.batches.size)
    hiding.append(spared)
    if uncovered_cell(hiding, across) is some(cell) { return cell }
  }

  none
}

fn allows(rule: Rule, segment: Size, value: Int) -> Bool {
  rule.limits.all(limit => limit.segment != segment or limit.has(value))
}
