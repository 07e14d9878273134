import ./building { build }
import ./drafts { BatchDraft, LimitDraft, RuleDraft, Separator }
import ./fixtures { noon }
import ./readiness { standing }
import ./samples
import ./trainees { Habit, practice }

fn kettles() -> Syllabus { Syllabus(build(samples.kettles())) }

fn trainee(name: Str, habit: Habit, plan: Syllabus, calls: Int, now: Moment) -> Agent {
  var agent = Agent(name)
  practice(edit agent, habit, plan, calls, now)
  agent
}

fn worst_topic(agent: Agent, plan: Syllabus) -> Text? {
  blind_spots(topic_scores(agent, plan)).first().map(score => score.topic.name(plan.recall))
}

test "a careful agent is soon ready, and has no blind spot" {
  plan = kettles()
  agent = trainee(each("Ada", "Ben", "Cy"), :careful, plan, 40, noon)
  expect standing(agent, plan, noon).status == :ready
  expect worst_topic(agent, plan) is none
}

test "the drill names the habit that an agent has, and doesn't pass them" {
  plan = kettles()
  name = each("Ada", "Ben", "Cy")
  for (habit, topic) in [
    (Habit.skips_segment(0), "Model"),
    (:skips_segment(1), "Plant"),
    (:skips_segment(2), "Date"),
    (:stops_short, "Date"),
    (:skips_exceptions, "Exception A1"),
    (:asks_at_every_smudge, "Smudges"),
  ] {
    agent = trainee(name, habit, plan, 60, noon)
    expect worst_topic(agent, plan) == topic
    expect standing(agent, plan, noon + 24h).status != :ready
  }
}

test "an agent who skips the exception hears about it three times as often" {
  plan = kettles()
  counts = [Habit.careful, :skips_exceptions].map(habit => {
    trainee("Ada", habit, plan, 60, noon).attempts
      .count(attempt => attempt.check_id.starts_with("Exception"))
  })

  expect counts[0] > 0 and counts[1] >= 3 * counts[0]
}

test "no edge is asked about twice running" {
  plan = kettles()
  title_of = Map.of(plan.checks, check => (check.id, check.title))
  titles = trainee("Ada", :skips_exceptions, plan, 80, noon).attempts
    .map(attempt => title_of[attempt.check_id])
  for at in 1..titles.size { expect titles[at] != titles[at - 1] }
}

test "on a long notice too, a careful agent needs few more calls than there are checks" {
  var draft = samples.oat_bars()
  for lot in 500..800 by 10 {
    limit = LimitDraft { segment_id: 4, from: "{lot}", to: "{lot + 4}" }
    draft.batches.push(BatchDraft { rule: RuleDraft { limits: [limit] } })
  }

  plan = Syllabus(build(draft))
  agent = trainee("Ada", :careful, plan, plan.checks.size + 8, noon)
  expect plan.checks.size > 120 and standing(agent, plan, noon).status == :ready
}

test "no rewording changes an agent's scores or their next call" {
  var draft = samples.kettles()
  (draft.product, draft.hazard) = ("Urn", "It leaks.")
  draft.separator = Separator.all[each(0..Separator.all.size)]
  draft.segments[1].choices = "ld London\nLZ\nGZ Graz"
  for edit segment in draft.segments { segment.name += " code" }
  (plan, reworded) = (kettles(), Syllabus(build(draft)))
  for (name, habit) in trainees.sample_team {
    var agent = Agent(name)
    for _ in 0..8 {
      practice(edit agent, habit, plan, 5, noon)
      expect topic_scores(agent, reworded) == topic_scores(agent, plan)
      expect next_call(agent, reworded) == next_call(agent, plan)
    }
  }
}
