// The ways in which an agent's standing is shown, in the drill and in the report.
import icons { Icon }
import ../rules/agents { Agent }
import ../rules/readiness { Hold, Progress, Standing, Status, progress }
import ../rules/syllabus { Syllabus }

pub view StatusBadge(status: Status) {
  <span class="badge standing" class.success={status == :ready} class.danger={status == :on_hold}>
    match status {
      :ready => <Icon name={icons.headset}/>
      :on_hold => <Icon name={icons.octagon_pause}/>
      :training | :not_started => {}
    }
    {status.label}
  </span>
}

// A pip for each check. They're in order of progress, so they don't hint at what the next call is.
pub view CheckMeter(agent: Agent, plan: Syllabus) {
  live attempts = agent.attempts_on(plan.edition)
  live states = plan.checks.map(check => progress(@attempts, check)).sorted_by(state => -Int(state))

  <div class="meter" class.crowded={@states.size > 60} aria-hidden="true">
    for at, state in @states key at { <Pip state={state}/> }
  </div>
}

pub view Pip(state: Progress) { <span class="pip pip-{state.name}"></span> }

// What stands between an agent and the phones.
pub fn next_step(standing: Standing, plan: Syllabus) -> Text {
  checks_left = plan.checks.size - standing.checks_passed
  if standing.hold is some(hold) {
    "Cleared a recalled product. The hold lifts after {hold_left(hold)}."
  } else if standing.status == :ready {
    "Ready for the phones."
  } else if checks_left > 0 {
    "{checks_left.with_noun("check", "checks")} to go."
  } else {
    "Needs {readiness.right_calls_needed} of the last {readiness.accuracy_calls} calls right, and has {standing.recent.right}."
  }
}

fn hold_left(hold: Hold) -> Text {
  minutes = hold.time_left.ms().ceil_div(60_000)
  var parts = List<Text>()
  if hold.calls_left > 0 {
    parts.push(hold.calls_left.with_noun("more call", "more calls"))
  }

  if minutes > 0 { parts.push(minutes.with_noun("minute", "minutes")) }
  parts.join(" and ")
}
