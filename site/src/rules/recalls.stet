// A recall, as the drill knows it: how the product's codes are built, and which are covered.
import ./batches { Batch, is_recalled }
import ./segments { Code, Segment }

pub data Recall {
  product: Text,
  hazard: Text = "",
  separator: Text = "-",
  segments: List<Segment>,
  batches: List<Batch>,
}

pub fn Recall.covers(self, code: Code) -> Bool {
  // The claims about verdicts rest on this function, so it's tied to the proved rule.
  claim result == is_recalled(@batches, code)

  is_recalled(@batches, code)
}

pub fn Recall.print(self, code: Code) -> Text {
  List.filled_by(code.size, at => @segments[at].print(code[at])).join(@separator)
}
