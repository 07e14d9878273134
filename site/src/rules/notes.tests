import ./verdicts { Verdict }

const noon = Moment.from_ms(1_800_000_000_000)

fn about_a_recall(given: Verdict, at: Moment) -> Attempt {
  Attempt { at, edition: "first", check_id: "check", code: "A1", expected: :covered, given }
}

test "a note has a clearing until both twenty calls and an hour have gone by" {
  clearing = about_a_recall(:not_covered, noon)
  var agent = Agent("Ada")
  agent.record(clearing)
  for _ in 0..19 { agent.record(about_a_recall(:ask_for_more, noon)) }
  expect Note.about(agent, noon + 999h).clearings == [clearing]
  agent.record(about_a_recall(:covered, noon))
  expect Note.about(agent, each(noon + 59m, noon - 999h)).clearings == [clearing]
  expect Note.about(agent, noon + 1h).clearings.is_empty()
}
