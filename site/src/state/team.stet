// Who is on the team, with the records that they're judged by. Any of an agent's names will do for
// the functions here.
import widgets/toasts
import ../rules/agents { Agent, Attempt }
import ../rules/combining { judged }
import ../rules/names { key_of }
import ./clock
import ./current
import ./homes { home_of }
import ./saved_records
import ./saving

pub live members = homes.original_names
  .map((_, name) => judged_record(name))
  .filter(agent => agent.is_on_team)
  .sorted_by(agent => key_of(agent.shown_name()))

// Records that couldn't be read may have some.
pub live has_progress = saved_records.is_unavailable
  or @members.any(agent => agent.attempts.any(attempt => attempt.edition == current.plan?.edition))

pub fn member_called(name: Str) -> Agent? {
  home = home_of(name)
  @members.first_where(agent => home_of(agent.original_name) == home)
}

// The agent needn't be on the team, or have anything stored.
pub fn judged_record(name: Str) -> Agent {
  (own, others) = homes.stored_for(name)
  judged(own, others, clock.now)
}

pub fn record(name: Str, attempt: Attempt) { saving.change(name, agent => agent.answer(attempt)) }

// If the name is already known, that agent keeps their record.
pub fn join(name: Str) { saving.change(name, agent => agent.join()) }

// The record is kept, so that leaving and joining again can't lift a hold.
pub fn leave(name: Str) { saving.change(name, agent => agent.is_on_team = false) }

pub action remove(name: Text) {
  overlap if running

  leave(name)
  if await toasts.show_with_button("{name} is off the team.", "Undo") { join(name) }
}
