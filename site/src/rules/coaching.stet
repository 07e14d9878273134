// Learns what an agent overlooks, and chooses their next call to match.
import fnv
import random
import ./agents { Agent, Attempt, Tally }
import ./hinges { Hinge }
import ./readiness { Progress, progress }
import ./readings { Reading, without_separators }
import ./segments { Code }
import ./stand_ins { is_carried_hold }
import ./syllabus { Check, Syllabus, Topic }
import ./verdicts { Verdict, decide }

// A topic is judged by this many of its latest calls, so a habit that's been mended is forgotten.
pub const calls_per_topic = 10

pub data TopicScore { key topic: Topic, tally: Tally }

// An agent's first call has the number 1.
pub data Call { number: Int, check_id: Text, reading: Reading, twin: Code?, hinge: Hinge? = none }

// Someone who never looks at the plant also gets it wrong when the label is smudged. That says
// nothing about smudges, so such calls count toward the plant for as long as it's a blind spot.
pub fn topic_scores(agent: Agent, plan: Syllabus) -> List<TopicScore> {
  attempts = agent.attempts_on(plan.edition)
  at_face_value = tally_topics(attempts, plan, blamed: [])
  tally_topics(attempts, plan, blamed: blind_spots(at_face_value).map(spot => spot.topic))
}

fn tally_topics(attempts: [Attempt], plan: Syllabus, blamed: [Topic]) -> List<TopicScore> {
  check_topics = Map.of(plan.checks, check => (check.id, check.topic))
  by_topic = attempts.group_by(
    attempt => match plan.topic_under_gap.get(without_separators(attempt.code)) {
      some(topic) if blamed.has(topic) => some(topic)
      else => check_topics.get(attempt.check_id)
    }
  )

  plan.topics().map(topic => {
    on_topic = by_topic.get(topic) else []
    TopicScore { topic, tally: Tally.of(on_topic.last_items(calls_per_topic)) }
  })
}

// The topics that the agent keeps missing, with the worst first. A single miss may be just a slip.
pub fn blind_spots(scores: [TopicScore]) -> List<TopicScore> {
  scores.filter(score => score.tally.wrong() >= 2).sorted_by(score => -score.percent_missed())
}

pub fn TopicScore.percent_missed(self) -> Int {
  if @tally.total == 0 { 0 } else { 100 * @tally.wrong() / @tally.total }
}

// The call follows from the agent's record alone, so reloading the page can't get rid of a hard
// one. There's none if the recall has nothing to drill.
pub fn next_call(agent: Agent, plan: Syllabus) -> Call? {
  var rng = random.stream(fnv.hash_64("{plan.edition} {agent.original_name}"), agent.attempts.size)
  check = plan.checks[try rng.weighted(weights(agent, plan))]
  heard = Set.of(agent.attempts.map(attempt => without_separators(attempt.code)))
  fresh = check.questions.filter(
    question => not heard.has(without_separators(question.reading.text(plan.recall)))
  )
  question = try rng.choice(if fresh.is_empty() { check.questions } else { fresh })
  Call {
    number: agent.attempts.count(attempt => not is_carried_hold(attempt)) + 1,
    check_id: check.id,
    reading: question.reading,
    twin: question.twin,
    hinge: question.hinge,
  }
}

// How likely each check is to come next.
fn weights(agent: Agent, plan: Syllabus) -> List<F64> {
  attempts = agent.attempts_on(plan.edition)
  percent_missed = Map.of(topic_scores(agent, plan), score => (score.topic, score.percent_missed()))
  previous: read Check? = plan.checks.first_where(check => attempts.last()?.check_id == check.id)
  plan.checks.map(check => {
    // The agent has just been shown both sides of this edge, so asking again would test nothing.
    if previous?.title == check.title { return 0.0 }
    urgency(progress(attempts, check), percent_missed[check.topic], plan.checks.size)
  })
}

// The numbers suit a notice of 30 checks. They're scaled for a longer one, where a miss would be
// lost in the crowd, and the last few checks would be buried under those that are passed.
fn urgency(state: Progress, percent_missed: Int, check_count: Size) -> F64 {
  crowding = max(1.0, F64(check_count) / 30.0)
  match state {
    :missed => F64(300 + percent_missed) * crowding
    :mending => F64(150 + percent_missed) * crowding
    :untried => F64(100 + percent_missed)
    :passed => F64(1 + percent_missed) / crowding
  }
}

pub fn Call.answered(self, plan: Syllabus, given: Verdict, at: Moment) -> Attempt {
  claim result.at == at and result.given == given
  claim result.edition == plan.edition and result.check_id == @check_id
  claim result.expected == decide(plan.recall, @reading)
  claim if plan.recall.covers(@reading.code) and given == :not_covered { result.cleared_a_recall() }

  Attempt {
    at,
    edition: plan.edition,
    check_id: @check_id,
    code: @reading.text(plan.recall),
    expected: decide(plan.recall, @reading),
    given,
  }
}
