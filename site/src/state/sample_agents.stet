// The sample team, whose agents are saved like any others.
import ../rules/syllabus { Syllabus }
import ../rules/trainees { practice, sample_team }
import ./clock
import ./saving
import ./team

// More than this would hold up the page on a long notice.
const max_calls = 100

pub live are_on_team =
  team.members.any(agent => sample_team.any(((name, _)) => name == agent.original_name))

pub fn add(plan: Syllabus) {
  calls = min(plan.checks.size + 15, max_calls)
  for (name, habit) in sample_team {
    team.join(name)
    saving.change(name, agent => practice(edit agent, habit, plan, calls, clock.now))
  }
}

pub fn remove() {
  for (name, _) in sample_team { team.leave(name) }
}
