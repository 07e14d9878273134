// The drill: an agent takes calls, with the notice beside them.
import ../notice/notice { Notice }
import ../rules/agents { Agent }
import ../state/current
import ../state/line
import ../state/team
import ./call { CallCard }
import ./debrief { Debrief }
import ./headset { Headset }
import ./welcome { Welcome }

pub view Drill() {
  <div class="beside-notice">
    if team.seated is some(agent) { <Desk agent={agent}/> } else { <Welcome/> }
    <div class="notice-pane">
      <Notice recall={current.plan.recall} reading={line.answered_reading}/>
    </div>
  </div>
}

view Desk(agent: Agent) {
  <div class="stack">
    <Headset agent={agent} plan={current.plan}/>
    if not team.can_record {
      <div class="alert danger" role="alert">
        <p>
          "Calls are paused, since this browser can't save your answers. Its storage may be full or turned off."
        </p>
        <button class="small" on.click={team.save_again()}>"Try saving again"</button>
      </div>
    }
    if line.call is some(on_line) {
      <CallCard recall={current.plan.recall} call={on_line}/>
      if line.attempt is some(attempt) {
        <Debrief recall={current.plan.recall} call={on_line} attempt={attempt}/>
      }
    }
  </div>
}
