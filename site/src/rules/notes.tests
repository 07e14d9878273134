import ./verdicts { Verdict }

const noon = Moment.from_ms(1_800_000_000_000)

fn about_a_recall(given: Verdict, at: Moment) -> Attempt {
  Attempt { at, edition: "first", check_id: "check", code: "A1", expected: :covered, given }
}

test "a note has a clearing until both twenty calls and an hour have gone by" {
  clearing = about_a_recall(:not_covered, noon)
  var agent = Agent("Ada")
  agent.record(clearing)
  for _ in 0..19 { agent.record(about_a_recall(:ask_for_more, noon)) }
  expect Note.about(agent, noon + 999h).clearings == [clearing]
  agent.record(about_a_recall(:covered, noon))
  expect Note.about(agent, each(noon + 59m, noon - 999h)).clearings == [clearing]
  expect Note.about(agent, noon + 1h).clearings.is_empty()
}

test "a clearing is put back once, with its own time" {
  note = Note { clearings: [about_a_recall(:not_covered, noon)] }
  once = restored(Agent("Ada"), note, noon + 5m)
  expect once.attempts == note.clearings and restored(once, note, noon + 6m) == once
}

test "a record from before there were notes is taken as it is" {
  agent = json.decode<Agent>(`{"name":"Ada","is_on_team":true,"attempts":[]}`)
  expect restored(agent, none, noon) == Agent("Ada")
}

test "a note that's left from another spacing doesn't bring back a hold that has been worked off" {
  note = Note { clearings: [about_a_recall(:not_covered, noon)] }
  left_over = [Namesake { record: Agent("Ada"), note }]
  var agent = gathered(Agent("Ada"), left_over, noon)
  expect agent.attempts == note.clearings
  for _ in 0..20 { agent.record(about_a_recall(:covered, noon)) }
  expect gathered(agent, left_over, noon + 1h) == agent
}
