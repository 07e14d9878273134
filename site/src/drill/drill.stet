// The drill: an agent takes calls, with the notice beside them.
import ../notice/notice { Notice }
import ../rules/agents { Agent }
import ../rules/syllabus { Syllabus }
import ../state/line
import ../state/seat
import ./call { CallCard }
import ./debrief { Debrief }
import ./headset { Headset }
import ./welcome { Welcome }

pub view Drill(plan: Syllabus) {
  <div class="beside-notice">
    if seat.agent is some(agent) {
      <Desk agent={agent} plan={plan}/>
    } else {
      <Welcome plan={plan}/>
    }
    <div class="notice-pane">
      <Notice recall={plan.recall} reading={line.answered_reading}/>
    </div>
  </div>
}

view Desk(agent: Agent, plan: Syllabus) {
  <div class="stack">
    <Headset agent={agent} plan={plan}/>
    if not seat.can_record {
      <div class="alert danger" role="alert">
        <p>
          "Calls are paused, since this browser can't save your answers. Its storage may be full or turned off."
        </p>
        <button class="small" on.click={seat.save_again()}>"Try saving again"</button>
      </div>
    }
    if line.call is some(on_line) {
      <CallCard recall={plan.recall} call={on_line}/>
      if line.attempt is some(attempt) {
        <Debrief recall={plan.recall} call={on_line} attempt={attempt}/>
      }
    }
  </div>
}
