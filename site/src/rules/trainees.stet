// Made-up agents, each of whom misreads the notice in one way. They fill the sample team, and let
// the tests see whether the drill finds a habit that it wasn't told about.
import ./agents { Agent }
import ./coaching { next_call }
import ./readings { Reading }
import ./recalls { Recall }
import ./syllabus { Syllabus }
import ./verdicts { Verdict, decide }

const time_per_call = 20s

pub type Habit = careful | skips_segment(Size) | skips_exceptions | asks_at_every_smudge

fn Habit.answer(self, recall: Recall, reading: Reading) -> Verdict {
  var as_read = copy recall
  match self {
    :careful => {}
    :skips_segment(at) => for edit batch in as_read.batches {
      batch.rule.limits.retain(limit => limit.segment != at)
    }
    :skips_exceptions => for edit batch in as_read.batches { batch.exceptions.clear() }
    :asks_at_every_smudge => if reading.gap is some(:smudged(_, _)) { return :ask_for_more }
  }

  decide(as_read, reading)
}

// An agent who has just finished taking this many calls.
pub fn trainee(name: Str, habit: Habit, plan: Syllabus, calls: Int, now: Moment) -> Agent {
  var agent = Agent(name)
  for calls_left in reverse 0..calls {
    call = next_call(agent, plan) else break
    agent.record(
      call.answered(plan, habit.answer(plan.recall, call.reading), now - time_per_call * calls_left)
    )
  }

  agent
}
