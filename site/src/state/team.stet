// The agents and their records, which are saved in the browser.
import storage
import unicode
import ../rules/agents { Agent, Attempt }

// Each agent is kept under their name's key, so retyping a name in another case can't start a clean
// record.
live records = storage.records<Agent>("agents")

// Each tab has its own agent, so that two people can share a computer.
live seat = storage.slot<Text>("seat", "", area: :session)

pub live is_loading = @records.is_loading

pub live members = @records.all.values()
  .filter(agent => agent.is_on_team)
  .sorted_by(agent => unicode.name_key(agent.name))

pub live seated: Agent? = @members.first_where(agent => unicode.name_key(agent.name) == @seat.value)

// Adds the agent to the team too, if they aren't on it.
pub fn take_seat(name: Str) {
  key = unicode.name_key(name)
  if not @records.change(key, agent => agent.is_on_team = true) {
    @records.set(key, Agent(unicode.trim(name)))
  }

  @seat.set(key)
}

pub fn leave_seat() { @seat.set("") }

pub fn record(name: Str, attempt: Attempt) {
  @records.change(unicode.name_key(name), agent => agent.record(attempt))
}
