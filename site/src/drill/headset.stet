// Who is taking calls, and how close they are to the phones.
import avatar { Avatar }
import icons { Icon }
import ../report/standing { CheckMeter, StatusBadge, next_step }
import ../rules/agents { Agent }
import ../rules/coaching { blind_spots, topic_scores }
import ../rules/readiness
import ../rules/syllabus { Syllabus }
import ../state/clock
import ../state/handover
import ../state/seat

pub view Headset(agent: Agent, plan: Syllabus) {
  live judged = readiness.standing(agent, plan, clock.now)

  <div class="headset" class.ready={@judged.status == :ready}>
    <div class="row">
      <Avatar name={agent.shown_name()}/>
      <h1>{agent.shown_name()}</h1>
      <StatusBadge status={@judged.status}/>
      <div class="row end">
        <button class="ghost small" on.click={handover.hand_in(agent.shown_name())}>
          <Icon name={icons.download}/>"Hand in my results"
        </button>
        <button class="ghost small" on.click={seat.sign_out()}>"Switch agent"</button>
      </div>
    </div>
    <CheckMeter agent={agent} plan={plan}/>
    <div class="row notes">
      <span class="next-step" role="status">{next_step(@judged, plan)}</span>
      if blind_spots(topic_scores(agent, plan)).first() is some(spot) {
        <span class="focus end">
          <Icon name={icons.crosshair}/>"Extra practice: {spot.topic.name(plan.recall)}"
        </span>
      }
    </div>
  </div>
}
