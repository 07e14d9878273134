// Made-up agents, each of whom misreads the notice in one way. They fill the sample team, and let
// the tests see whether the drill finds a habit that it wasn't told about.
import ./agents { Agent }
import ./batches { Rule }
import ./coaching { next_call }
import ./names { key_of }
import ./readings { Reading }
import ./recalls { Recall }
import ./syllabus { Syllabus }
import ./verdicts { Verdict, decide }

const time_per_call = 20s

pub type Habit =
  | careful
  | skips_segment(Size)
  | skips_exceptions
  | stops_short
  | asks_at_every_smudge

pub const sample_team: List<(Text, Habit)> = [
  ("Priya Sample", :careful),
  ("Marcus Sample", :skips_exceptions),
  ("Elena Sample", :skips_segment(1)),
  ("Kofi Sample", :asks_at_every_smudge),
  ("Joan Sample", :stops_short),
]

pub fn is_sample_key(key: Str) -> Bool { sample_team.any(((name, _)) => key_of(name) == key) }

fn Habit.answer(self, recall: Recall, reading: Reading) -> Verdict {
  var as_read = copy recall
  match self {
    :careful => {}
    :skips_segment(at) => for edit batch in as_read.batches {
      batch.rule.limits.retain(limit => limit.segment != at)
    }
    :skips_exceptions => for edit batch in as_read.batches { batch.exceptions.clear() }
    :stops_short => for edit batch in as_read.batches { drop_last_values(edit batch.rule) }
    :asks_at_every_smudge => if reading.gap is some(:smudged(_, _)) { return :ask_for_more }
  }

  decide(as_read, reading)
}

// Reads "to 17 April" as stopping on the 16th.
fn drop_last_values(edit rule: Rule) {
  for edit limit in rule.limits {
    for edit span in limit.spans { span.last = max(span.first, span.last - 1) }
  }
}

// Has the agent take this many calls, the last of them just now.
pub fn practice(edit agent: Agent, habit: Habit, plan: Syllabus, calls: Int, now: Moment) {
  for calls_left in reverse 0..calls {
    call = next_call(agent, plan) else return
    given = habit.answer(plan.recall, call.reading)
    agent.record(call.answered(plan, given, now - time_per_call * calls_left))
  }
}
