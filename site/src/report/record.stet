// One agent's record, in a sheet over the report.
import avatar { Avatar }
import icons { Icon }
import widgets/dialog
import widgets/relative_time { RelativeTime }
import ../rules/agents { Agent }
import ../rules/names { key_of }
import ../rules/readiness { Progress, progress }
import ../rules/stand_ins { is_carried_hold, is_lost_clearing }
import ../rules/syllabus { Syllabus }
import ../rules/trainees { is_sample_key }
import ../state/clock
import ./rename { RenameForm, samples_keep_their_names }
import ./standing { CheckMeter, Pip, StatusBadge, next_step }

const mistakes_shown = 5

pub view AgentRecord(agent: Agent, plan: Syllabus, on.close, on.remove, on.rename: Text) {
  var is_renaming = false
  live judged = readiness.standing(agent, plan, clock.now)

  fn stop_renaming() {
    @is_renaming = false
    Window.focus("rename")
  }

  <dialog.Sheet side={:right} class="record" aria-label={agent.shown_name()} on.close={on.close()}>
    <div class="stack">
      <div class="row">
        <Avatar name={agent.shown_name()}/>
        <h2>{agent.shown_name()}</h2>
        <StatusBadge status={@judged.status}/>
        <button class="ghost icon end" aria-label="Close" on.click={on.close()}>
          <Icon name={icons.x}/>
        </button>
      </div>
      if is_sample_key(key_of(agent.original_name)) {
        <p class="muted">{samples_keep_their_names}</p>
      } else if @is_renaming {
        <RenameForm
          agent={agent}
          on.rename={
            stop_renaming()
            on.rename(value)
          }
          on.cancel={stop_renaming()}
        />
      } else {
        <div>
          <button id="rename" class="small" on.click={@is_renaming = true}>
            <Icon name={icons.pencil}/>"Rename"
          </button>
        </div>
      }
      <CheckMeter agent={agent} plan={plan}/>
      <p class="next-step">{next_step(@judged, plan)}</p>
      <Mistakes agent={agent} edition={plan.edition}/>
      <Checks agent={agent} plan={plan}/>
      <div>
        <button on.click={on.remove()}><Icon name={icons.user_minus}/>"Take off the team"</button>
      </div>
    </div>
  </dialog.Sheet>
}

view Mistakes(agent: Agent, edition: Str) {
  live latest = agent.attempts
    .filter(attempt => not attempt.is_right() and not is_carried_hold(attempt))
    .last_items(mistakes_shown)
    .reversed()

  <h3 class="kicker">"Latest mistakes"</h3>
  if @latest.is_empty() { <p class="muted">"None so far."</p> }
  <ul class="mistakes">
    for at, attempt in @latest key at {
      <li class.cleared={attempt.cleared_a_recall()}>
        if is_lost_clearing(attempt) {
          <span>"An answer may have been lost, which counts as clearing a recalled product."</span>
        } else {
          <code>{attempt.code}</code>
          <small class="muted">
            if attempt.edition != edition { "On another notice, " }
            <RelativeTime at={attempt.at} is_past={true}/>
          </small>
          <span>"Said “{attempt.given.label}”. It was “{attempt.expected.label}”."</span>
        }
      </li>
    }
  </ul>
}

view Checks(agent: Agent, plan: Syllabus) {
  live attempts = agent.attempts_on(plan.edition)

  <h3 class="kicker">"Checks"</h3>
  <div class="legend">
    for state in Progress.all {
      <span class="check"><Pip state={state}/>{state.label}</span>
    }
  </div>
  <ul class="edges">
    for title, checks in plan.checks.group_by(check => check.title) {
      <li>
        <span class="title">{title}</span>
        for check in checks {
          state = progress(@attempts, check)
          <span class="check">
            <Pip state={state}/>{check.verdict.label}<span class="sr-only">"({state.label})"</span>
          </span>
        }
      </li>
    }
  </ul>
}
