// Made-up agents, each of whom misreads the notice in one way. They fill the sample team, and let
// the tests see whether the drill finds a habit that it wasn't told about.
import ./agents { Agent }
import ./batches { Rule }
import ./coaching { next_call }
import ./readings { Reading }
import ./recalls { Recall }
import ./syllabus { Syllabus }
import ./verdicts { Verdict, decide }

const time_per_call = 20s

pub type Habit =
  | careful
  | skips_segment(Size)
  | skips_exceptions
  | stops_short
  | asks_at_every_smudge

fn Habit.answer(self, recall: Recall, reading: Reading) -> Verdict {
  var as_read = copy recall
  match self {
    :careful => {}
    :skips_segment(at) => for edit batch in as_read.batches {
      batch.rule.limits.retain(limit => limit.segment != at)
    }
    :skips_exceptions => for edit batch in as_read.batches { batch.exceptions.clear() }
    :stops_short => for edit batch in as_read.batches { drop_last_values(edit batch.rule) }
    :asks_at_every_smudge => if reading.gap is some(:smudged(_, _)) { return :ask_for_more }
  }

  decide(as_read, reading)
}

// Reads "to 17 April" as stopping on the 16th.
fn drop_last_values(edit rule: Rule) {
  for edit limit in rule.limits {
    for edit span in limit.spans { span.last = max(span.first, span.last - 1) }
  }
}

// An agent who has just finished taking this many calls.
pub fn trainee(name: Str, habit: Habit, plan: Syllabus, calls: Int, now: Moment) -> Agent {
  var agent = Agent(name)
  for calls_left in reverse 0..calls {
    call = next_call(agent, plan) else break
    agent.record(
      call.answered(plan, habit.answer(plan.recall, call.reading), now - time_per_call * calls_left)
    )
  }

  agent
}

pub fn sample_team(plan: Syllabus, now: Moment) -> List<Agent> {
  calls = min(plan.checks.size + 15, 100)
  [
    trainee("Priya Sample", :careful, plan, calls, now),
    trainee("Marcus Sample", :skips_exceptions, plan, calls, now),
    trainee("Elena Sample", :skips_segment(1), plan, calls, now),
    trainee("Kofi Sample", :asks_at_every_smudge, plan, calls, now),
    trainee("Joan Sample", :stops_short, plan, calls, now),
  ]
}
