// The agents and their records, which are saved in the browser.
import storage
import unicode
import widgets/toasts
import ../rules/agents { Agent, Attempt }
import ../rules/trainees { sample_team }
import ./clock
import ./current

// Each agent is kept under their name's key, so retyping a name in another case can't start a clean
// record.
live records = storage.records<Agent>("agents")

// Each tab has its own agent, so that two people can share a computer.
live seat = storage.slot<Text>("seat", "", area: :session)

pub live is_loading = @records.is_loading

pub live members = @records.all.values()
  .filter(agent => agent.is_on_team)
  .sorted_by(agent => unicode.name_key(agent.name))

pub live seated: Agent? = @members.first_where(agent => unicode.name_key(agent.name) == @seat.value)

pub live has_progress =
  @members.any(agent => agent.attempts.any(attempt => attempt.edition == current.plan.edition))

// If the name is already known, that agent keeps their record.
fn add(newcomer: Agent) {
  key = unicode.name_key(newcomer.name)
  if not @records.change(key, agent => agent.is_on_team = true) { @records.set(key, newcomer) }
}

pub fn add_samples() {
  for agent in sample_team(current.plan, clock.now) { add(agent) }
}

pub fn take_seat(name: Str) {
  add(Agent(unicode.trim(name)))
  @seat.set(unicode.name_key(name))
}

pub fn leave_seat() { @seat.set("") }

pub fn record(name: Str, attempt: Attempt) {
  @records.change(unicode.name_key(name), agent => agent.record(attempt))
}

// The record is kept, so that leaving and joining again can't lift a hold.
pub action remove(name: Text) {
  overlap if running

  key = unicode.name_key(name)
  @records.change(key, agent => agent.is_on_team = false)
  if await toasts.show_with_button("{name} is off the team.", "Undo") {
    @records.change(key, agent => agent.is_on_team = true)
  }
}
