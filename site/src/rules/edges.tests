import ./batches { Batch, Rule }
import ./building { build }
import ./fixtures { toasters }
import ./samples

fn edges_of(recall: Recall) -> List<Edge> {
  var rng = random.new(1)
  find_edges(recall, edit rng)
}

// What changes between the twins, as in "K20/K70".
fn steps(recall: Recall, edge: Edge) -> List<Text> {
  (segment, at) = (recall.segments[edge.segment], edge.segment)
  all = edge.twins.map(
    twins => "{segment.print(twins.covered[at])}/{segment.print(twins.not_covered[at])}"
  )
  Set.of(all).keys().sorted()
}

test "each edge has the closest codes on either side" {
  recall = toasters()
  expect edges_of(recall).map(edge => "{edge.title(recall)} {steps(recall, edge).join(" ")}") == [
    "Batch A: Model A1/B1 A2/B1 A2/C7",
    "Batch A: Date, start of range 100326/090326",
    "Batch A: Date, end of range 290326/300326",
    "Exception A1: Lot, start of range 24/25",
    "Exception A1: Lot, end of range 35/34",
  ]
}

test "the end of production isn't an edge" {
  recall = build(samples.kettles())
  titles = edges_of(recall).map(edge => edge.title(recall))
  expect titles.size == 9 and titles.has("Exception A1: Line, start of range")
  expect not titles.has("Exception A1: Line, end of range")
}

type Digit = Int where 0 <= it <= 5
data Block { across: (Digit, Digit), down: (Digit, Digit) }

fn Block.rule(self) -> Rule {
  var limits = List<Limit>()
  for segment, (one, other) in [@across, @down] {
    limits.push(Limit { segment, spans: [Span { first: min(one, other), last: max(one, other) }] })
  }

  Rule { limits }
}

fn grid(blocks: [(Block, Block?)]) -> Recall {
  digit = Segment("Digit", :number(1, Span { first: 0, last: 5 }))
  listed = blocks.first_items(4).map(((block, hole)) => Batch {
    rule: block.rule(),
    exceptions: if hole is some(spared) { [spared.rule()] } else { [] },
  })

  Recall { product: "grid", segments: [digit, digit], batches: listed }
}

test "however batches overlap, twins are one step apart and get opposite verdicts" (
  blocks: List<(Block, Block?)>,
) {
  recall = grid(blocks)
  for edge in edges_of(recall) {
    for twins in edge.twins {
      expect recall.covers(twins.covered) and not recall.covers(twins.not_covered)
      expect (twins.covered[edge.segment] - twins.not_covered[edge.segment]).abs() == 1
      expect twins.covered[1 - edge.segment] == twins.not_covered[1 - edge.segment]
    }
  }
}

test "every step that tips a verdict is some edge's" (blocks: List<(Block, Block?)>) {
  recall = grid(blocks)
  found = edges_of(recall)
    .filter(edge => edge.segment == 0)
    .map(edge => (edge.twins[0].covered[0], edge.twins[0].not_covered[0]))
  for x in 0..5 {
    for y in 0..=5 {
      (left, right) = (recall.covers([x, y]), recall.covers([x + 1, y]))
      if left != right {
        expect found.has(if left { (x, x + 1) } else { (x + 1, x) })
      }
    }
  }
}

// Batches B and C carry on from lot 201 for every model and plant, but for one pair of them.
test "an edge is found if it shows for just one of 900 kinds of code" {
  codes = List.filled_by(30, at => segments.Choice { code: at.zero_pad(2), label: "" })
  (exposed, listed) = (each(0, 7, 29), Segment("Listed", :listed(codes)))
  others = List.filled_by(30, at => Span.only(at)).filter(span => span.first != exposed)
  later_lots = Limit { segment: 2, spans: [Span { first: 201, last: 300 }] }
  recall = Recall {
    product: "",
    segments: [listed, listed, Segment("Lot", :number(3, Span { first: 1, last: 999 }))],
    batches: [
      Batch {
        rule: Rule { limits: [Limit { segment: 2, spans: [Span { first: 100, last: 200 }] }] },
      },
      Batch { rule: Rule { limits: [Limit { segment: 0, spans: others }, later_lots] } },
      Batch { rule: Rule { limits: [Limit { segment: 1, spans: others }, later_lots] } },
    ],
  }

  edge = edges_of(recall).first_where(edge => edge.title(recall) == "Batch A: Lot, end of range")
  expect edge?.twins
    == [Twins { covered: [exposed, exposed, 200], not_covered: [exposed, exposed, 201] }]
}

data Shape { picked: List<Digit>, across: (Digit, Digit)?, down: (Digit, Digit)? }

fn Shape.rule(self) -> Rule {
  var limits = List<Limit>()
  picks = Set.of(@picked).keys().map(value => Span.only(value))
  if not picks.is_empty() { limits.push(Limit { segment: 0, spans: picks }) }
  for at, range in [@across, @down] {
    (one, other) = range else continue
    span = Span { first: min(one, other), last: max(one, other) }
    limits.push(Limit { segment: at + 1, spans: [span] })
  }

  Rule { limits }
}

// These codes come in at most 36 kinds along an edge, so the usual sample has them all.
test "the same edges are found, however few kinds of code are sampled" (
  shapes: List<(Shape, List<Shape>)>,
) {
  set_time_limit(120s)
  digit = Segment("Digit", :number(1, Span { first: 0, last: 5 }))
  models = List.filled_by(6, at => segments.Choice { code: "{at}", label: "" })
  listed = shapes.first_items(5).map(((shape, holes)) => Batch {
    rule: shape.rule(),
    exceptions: holes.first_items(2).map(hole => hole.rule()),
  })

  parts = [Segment("Model", :listed(models)), digit, digit]
  recall = Recall { product: "", segments: parts, batches: listed }
  var rng = random.new(1)
  expect find_edges(recall, edit rng, max_cells: 1).map(edge => Edge { ..edge, twins: [] })
    == edges_of(recall).map(edge => Edge { ..edge, twins: [] })
}
