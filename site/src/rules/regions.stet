// Searches many codes at once for one that no batch covers.
import ./batches { Batch, Limit }
import ./spans { Span }

// A stretch of values for each segment. The notice treats all the codes in one cell alike.
pub type Cell = List<Span>

// Some stretches for each segment, which stand for every cell that can be made from them.
pub type Region = List<List<Span>>

// The part of a region that's within all of these limits.
pub fn within(take region: Region, limits: [Limit]) -> Region {
  var inside = region
  for limit in limits { inside[limit.segment].retain(span => limit.has(span.first)) }
  inside
}

fn outside(region: Region, limit: Limit) -> Region {
  var rest = region
  rest[limit.segment].retain(span => not limit.has(span.first))
  rest
}

// Tries one cell. If a batch covers that, the search goes on in just the parts of the region that
// the batch leaves out, so it recurses no deeper than there are batches.
pub fn uncovered_cell(batches: [Batch], region: Region) -> Cell? {
  var cell: Cell = []
  for spans in region { cell.push(try spans.first()) }
  code = cell.map(span => span.first)
  batch = batches.first_where(batch => batch.covers(code)) else return cell

  var rest = region
  for limit in batch.rule.limits {
    if uncovered_cell(batches, outside(rest, limit)) is some(found) { return found }
    rest = within(rest, [limit])
  }

  for exception in batch.exceptions {
    if uncovered_cell(batches, within(copy rest, exception.limits)) is some(found) { return found }
  }

  none
}
