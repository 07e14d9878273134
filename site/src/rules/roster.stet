// The supervisor's report, with a row for each agent.
import csv
import fields
import ./agents { Agent }
import ./coaching { blind_spots, topic_scores }
import ./readiness { Status, is_ready, recently_cleared_a_recall, standing }
import ./syllabus { Syllabus }

pub data Row {
  name: Text,
  status: Status,
  checks_passed: Int,
  calls: Int,
  overlooks: Text,
  last_call: Moment?,
}

pub Row is fields.Fields

pub fn Row.of(agent: Agent, plan: Syllabus, now: Moment) -> Row {
  claim result.name == agent.shown_name()
  claim if recently_cleared_a_recall(agent.attempts, now) { result.status == :on_hold }
  claim (result.status == :ready) == is_ready(agent, plan, now)
  claim result.status == standing(agent, plan, now).status
  claim result.checks_passed == standing(agent, plan, now).checks_passed

  judged = standing(agent, plan, now)
  spots = blind_spots(topic_scores(agent, plan))
  Row {
    name: agent.shown_name(),
    status: judged.status,
    checks_passed: judged.checks_passed,
    calls: agent.attempts.count(attempt => attempt.edition == plan.edition),
    overlooks: spots.map(spot => spot.topic.name(plan.recall)).join(", "),
    last_call: agent.attempts.last_where(attempt => attempt.edition == plan.edition)?.at,
  }
}

pub fn to_csv(rows: [Row], plan: Syllabus, now: Moment, time_text: fn(Moment) -> Text) -> Text {
  var out = csv.Writer.for_people(',')
  out.write_row([
    "Agent", "Status", "Checks passed", "Checks", "Calls", "Overlooks", "Last call", "Recall",
    "Reported at",
  ])
  for row in rows {
    out.write_row([
      row.name,
      row.status.label,
      "{row.checks_passed}",
      "{plan.checks.size}",
      "{row.calls}",
      row.overlooks,
      if row.last_call is some(at) { time_text(at) } else { "" },
      plan.recall.product,
      time_text(now),
    ])
  }

  // Without the byte-order mark, Excel garbles a name that isn't all ASCII.
  "\u{feff}{out.take_text()}"
}
