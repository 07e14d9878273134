import ./fixtures { answered, noon }

test "a note has a clearing until both twenty calls and an hour have gone by" {
  clearing = answered(:not_covered, noon)
  var agent = Agent("Ada")
  agent.record(clearing)
  for _ in 0..19 { agent.record(answered(:ask_for_more, noon)) }
  expect Note.about(agent, noon + 999h).clearings == [clearing]
  agent.record(answered(:covered, noon))
  expect Note.about(agent, each(noon + 59m, noon - 999h)).clearings == [clearing]
  expect Note.about(agent, noon + 1h).clearings.is_empty()
}
