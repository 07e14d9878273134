// Which batch a code is said to be closest to, when it fits none.
import ./batches { Batch, Limit, has_one_line_per_segment }
import ./recalls { Recall }
import ./segments { Code }

// A batch, and the first of its lines that a code doesn't fit.
pub data Miss { batch: Size, line: Limit }

spec fn differ_only_in(segment: Int, code: Code, twin: Code) -> Bool {
  code.size == twin.size and every at in 0..code.size { at == segment or code[at] == twin[at] }
}

// `twin` is the code that's shown beside this one, if any is.
pub fn closest_miss(recall: Recall, code: Code, twin: Code?) -> Miss? {
  spec batches = recall.batches

  // A code that fits a batch has no closest one, even if an exception takes it out.
  claim (result is none)
    == (batches.is_empty() or any batch in batches { batch.rule.matches(code) })

  // The line is the batch's own, and the code really doesn't fit it.
  claim if result is some(miss) {
    batches[miss.batch].rule.limits.has(miss.line) and not miss.line.admits(code)
  }

  // The reason agrees with the twin: the batch covers it, and the line is where the codes differ.
  claim if result is some(miss) and twin is some(shown) and recall.covers(shown) {
    every segment in 0..code.size {
      if differ_only_in(segment, code, shown)
          and every batch in batches { has_one_line_per_segment(batch.rule) } {
        batches[miss.batch].covers(shown) and miss.line.segment == segment
      }
    }
  }

  // Of the batches that rank alike, this takes the earliest.
  at = try recall.batches.find_min_by(batch => rank(recall, batch, code, twin))
  proof if twin is some(shown) { twins_batch_misses_by_one(batches, code, shown) }
  Miss { batch: at, line: try misfits(recall.batches[at], code).first() }
}

// The least is the closest, and each part breaks a tie in those before it.
fn rank(recall: Recall, batch: Batch, code: Code, twin: Code?) -> (Size, Bool, Size, i128) {
  lines = misfits(batch, code)
  ranges = lines.filter(line => not recall.segments[line.segment].is_listed())
  leaves_out_twin = twin is some(shown) and not batch.covers(shown)

  // Ten segments of 18 digits can add up to more than an Int holds.
  distance = ranges.sum(line => i128(line.spans[0].distance_to(code[line.segment])))
  (lines.size, leaves_out_twin, lines.size - ranges.size, distance)
}

fn misfits(batch: Batch, code: Code) -> List<Limit> {
  batch.rule.limits.filter(limit => not limit.admits(code))
}

// No batch can miss by fewer lines, so one that covers the twin is always in the tie.
proof fn twins_batch_misses_by_one(batches: [Batch], code: Code, twin: Code) {
  claim every segment in 0..code.size {
    every batch in batches {
      if differ_only_in(segment, code, twin)
          and has_one_line_per_segment(batch.rule)
          and batch.covers(twin) {
        misfits(batch, code).size <= 1
      }
    }
  }
}
