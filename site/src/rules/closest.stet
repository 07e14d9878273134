// Which batch a code is said to be closest to, when it fits none.
import ./batches { Batch, Limit, has_one_line_per_segment }
import ./recalls { Recall }
import ./segments { Code }

// A batch, and the first of its lines that a code doesn't fit.
pub data Miss { batch: Size, line: Limit }

spec fn differ_only_in(segment: Int, code: Code, twin: Code) -> Bool {
  code.size == twin.size and every at in 0..code.size { at == segment or code[at] == twin[at] }
}

// `twin` is the code that's shown beside this one, if any is.
pub fn closest_miss(recall: Recall, code: Code, twin: Code?) -> Miss? {
  spec batches = recall.batches

  // A code that fits a batch has no closest one, even if an exception takes it out.
  claim (result is none)
    == (batches.is_empty() or any batch in batches { batch.rule.matches(code) })

  // The line is the batch's own, and the code really doesn't fit it.
  claim if result is some(miss) {
    batches[miss.batch].rule.limits.has(miss.line) and not miss.line.admits(code)
  }

  // The reason agrees with the twin: the batch covers it, and the line is where the codes differ.
  claim if result is some(miss) and twin is some(shown) and recall.covers(shown) {
    every segment in 0..code.size {
      if differ_only_in(segment, code, shown)
          and every batch in batches { has_one_line_per_segment(batch.rule) } {
        batches[miss.batch].covers(shown) and miss.line.segment == segment
      }
    }
  }

  at = try recall.batches.find_min_by(batch => misfits(batch, code).size)
  Miss { batch: at, line: try misfits(recall.batches[at], code).first() }
}

fn misfits(batch: Batch, code: Code) -> List<Limit> {
  batch.rule.limits.filter(limit => not limit.admits(code))
}
