// Agents' results as a file, to take from one desk to another.
import json { Json }
import ./agents { Agent, Attempt, with_answers }
import ./names { tidy }
import ./notes { is_lost_clearing }

// A hold is among the answers, even one that only a note had, or that stands for a lost note.
pub data Results { name: Text, is_on_team: Bool, attempts: List<Attempt> }
  where attempts.all(attempt => attempt.stamp is not none)

type Format = recall_drill_results
data ResultsFile { format: Format, agents: List<Results> }
ResultsFile is Json { is_saved = true }

pub fn Results.of(settled_agent: Agent) -> Results {
  Results {
    name: settled_agent.name,
    is_on_team: settled_agent.is_on_team,
    attempts: settled_agent.attempts,
  }
}

pub fn write(everyone: [Results]) -> Text {
  json.encode(ResultsFile { format: :recall_drill_results, agents: everyone })
}

// A file with anything in it that this page doesn't know is refused, since that could be a hold.
pub fn read(text: Str) -> List<Results>? {
  file = json.decode_strict<ResultsFile>(text) catch _ { return none }
  file.agents
}

// What stands for a lost note brings a hold, but isn't an answer.
fn Results.answers(self) -> List<Attempt> {
  @attempts.filter(attempt => not is_lost_clearing(attempt))
}

fn Results.count_new(self, here: Agent) -> Int {
  known = Set.of(here.attempts)
  Set.of(@answers().filter(attempt => not known.has(attempt))).size
}

// Adds an agent's results to their settled record in this browser.
pub fn added(take here: Agent, handed: Results) -> Agent {
  joins = handed.is_on_team and (not here.was_taken_off() or handed.count_new(here) > 0)
  var agent = with_answers(here, handed.attempts)
  if joins { agent.join() }
  agent
}

// What adding them does, as the supervisor is told it.
pub data Gain { name: Text, new_answers: Int, is_change: Bool, is_all_on_other_notices: Bool }

pub fn Gain.of(here: Agent, handed: Results, edition: Str) -> Gain {
  answers = handed.answers()
  Gain {
    name: tidy(here.name),
    new_answers: handed.count_new(here),
    is_change: added(here, handed) != here,
    is_all_on_other_notices: not answers.is_empty()
      and answers.all(attempt => attempt.edition != edition),
  }
}
