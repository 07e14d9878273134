// The drill: an agent takes calls, with the notice beside them.
import ../notice/notice { Notice }
import ../rules/agents { Agent }
import ../state/current
import ../state/line
import ../state/team
import ./call { CallCard }
import ./debrief { Debrief }
import ./headset { Headset }
import ./welcome { Welcome }

pub view Drill() {
  <div class="beside-notice">
    if team.seated is some(agent) { <Desk agent={agent}/> } else { <Welcome/> }
    <div class="notice-pane">
      <Notice recall={current.plan.recall} reading={line.answered_reading}/>
    </div>
  </div>
}

view Desk(agent: Agent) {
  <div class="stack">
    <Headset agent={agent} plan={current.plan}/>
    if line.call is some(on_line) {
      <CallCard recall={current.plan.recall} call={on_line}/>
      if line.attempt is some(attempt) {
        <Debrief recall={current.plan.recall} call={on_line} attempt={attempt}/>
      }
    }
  </div>
}
