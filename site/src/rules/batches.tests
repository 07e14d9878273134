pub fn within(segment: Size, first: Int, last: Int) -> Limit {
  Limit { segment, spans: [Span { first, last }] }
}

pub fn rule(take limits: List<Limit>) -> Rule { Rule { limits } }

test "both ends of a range are covered, and their neighbors aren't" {
  batch = Batch { rule: rule([within(0, 10, 20)]) }
  expect [9, 10, 20, 21].map(lot => is_recalled([batch], [lot])) == [false, true, true, false]
}

test "a code has to be within every limit" {
  batch = Batch { rule: rule([within(0, 10, 20), within(2, 1, 1)]) }
  expect is_recalled([batch], [15, 99, 1])
  expect not is_recalled([batch], [15, 99, 2]) and not is_recalled([batch], [25, 99, 1])
}

test "an exception has both of its ends too, and leaves other batches alone" {
  first = Batch { rule: rule([within(0, 10, 20)]), exceptions: [rule([within(0, 12, 15)])] }
  second = Batch { rule: rule([within(0, 14, 14)]) }
  recalled = [11, 12, 13, 14, 15, 16].filter(lot => is_recalled([first, second], [lot]))
  expect recalled == [11, 14, 16]
}

expect [0, 1, 25, 26, 27, 52].map(index => batch_letter(index)) == ["A", "B", "Z", "AA", "AB", "BA"]
