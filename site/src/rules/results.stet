// Agents' results as a file, to take from one desk to another.
import json { Json }
import ./agents { Agent, Attempt }

// A hold is among the answers, even one that only a note had, or that stands for a lost note.
pub data Results { name: Text, is_on_team: Bool, attempts: List<Attempt> }
  where attempts.all(attempt => attempt.stamp is not none)

type Format = recall_drill_results
data ResultsFile { format: Format, agents: List<Results> }
ResultsFile is Json { is_saved = true }

pub fn Results.of(settled_agent: Agent) -> Results {
  Results {
    name: settled_agent.name,
    is_on_team: settled_agent.is_on_team,
    attempts: settled_agent.attempts,
  }
}

pub fn write(everyone: [Results]) -> Text {
  json.encode(ResultsFile { format: :recall_drill_results, agents: everyone })
}

// A file with anything in it that this page doesn't know is refused, since that could be a hold.
pub fn read(text: Str) -> List<Results>? {
  file = json.decode_strict<ResultsFile>(text) catch _ { return none }
  file.agents
}
