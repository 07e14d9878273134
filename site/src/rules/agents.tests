fn answered_at(seconds: [Int]) -> Agent {
  var agent = Agent("Ada")
  for second in seconds {
    agent.record(Attempt {
      at: Moment.from_ms(0) + 1s * second,
      edition: "first",
      check_id: "check",
      code: "A1",
      expected: :covered,
      given: :covered,
    })
  }

  agent
}

test "an unsaved answer goes in once, by its time, and the saved ones keep their order" {
  expect merged(answered_at([1, 3, 4]), answered_at([1, 2])) == answered_at([1, 2, 3, 4])
  expect merged(answered_at([2]), answered_at([1, 3])) == answered_at([1, 2, 3])
  expect merged(answered_at([5, 1, 2]), answered_at([5, 3])) == answered_at([5, 1, 2, 3])
}
