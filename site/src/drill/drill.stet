// The drill: an agent takes calls, with the notice beside them.
import avatar { Avatar }
import ../notice/notice { Notice }
import ../rules/agents { Agent }
import ../state/current
import ../state/team
import ./welcome { Welcome }

pub view Drill() {
  <div class="beside-notice">
    if team.seated is some(agent) { <Headset agent={agent}/> } else { <Welcome/> }
    <Notice recall={current.plan.recall}/>
  </div>
}

view Headset(agent: Agent) {
  <div class="row headset">
    <Avatar name={agent.name}/>
    <h1>{agent.name}</h1>
    <button class="ghost small end" on.click={team.leave_seat()}>"Switch agent"</button>
  </div>
}
