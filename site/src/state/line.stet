// The call that's on the line in this tab.
import ../rules/agents { Attempt }
import ../rules/coaching { Call, next_call }
import ../rules/readings { Reading }
import ../rules/verdicts { Verdict }
import ./clock
import ./current
import ./seat
import ./team

const ring_time = 500ms

data Answered { agent_name: Text, call: Call, attempt: Attempt }

var last_answered: Answered? = none

// An answered call stays on the line until the agent moves on, or the agent or the notice changes.
live answered: Answered? = match @last_answered {
  some(last)
    if seat.agent?.original_name == last.agent_name
      and last.attempt.edition == current.plan?.edition => last
  else => none
}

live waiting: Call? = if seat.agent is some(agent) and current.plan is some(plan) {
  next_call(agent, plan)
} else {
  none
}

pub live call: Call? = if @answered is some(last) { last.call } else { @waiting }
pub live attempt: Attempt? = @answered?.attempt
pub live answered_reading: Reading? = @answered?.call.reading
pub live is_ringing = take_next_call.running
pub live can_answer = @call is not none and @attempt is none and not @is_ringing and seat.can_record

pub fn answer(given: Verdict) {
  claim before Call.answered(given: marked_as) { marked_as == given }
  claim after Call.answered returned marked { team.record(attempt: marked) called }

  if not @can_answer { return }
  (some(agent), some(asked)) = copy (seat.agent, @call) else return
  plan = current.plan else return
  clock.catch_up()
  made = asked.answered(plan, given, clock.now)
  team.record(agent.original_name, made)
  @last_answered = Answered { agent_name: agent.original_name, call: asked, attempt: made }
}

// The phone rings for a moment, so that the second half of a double click can't answer it.
pub action take_next_call() {
  skip if running

  @last_answered = none
  Window.focus("call")
  await sleep(ring_time)
}
