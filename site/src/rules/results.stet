// Agents' results as a file, to take from one desk to another.
import json { Json }
import ./agents { Agent, Attempt }
import ./combining { added_results, joined_in_file }
import ./names { key_of, tidy }
import ./readiness { calls_after, recently_cleared_a_recall }
import ./renaming { Directory, Naming }
import ./stamps { goes_before }
import ./stand_ins { is_stand_in }

// A hold is among the answers, even one that only a note had, or that stands for a lost note.
pub data Results { name: Text, is_on_team: Bool, attempts: List<Attempt>, naming: Naming? = none }
  where attempts.all(attempt => attempt.stamp is not none)

type Format = recall_drill_results
data ResultsFile { format: Format, agents: List<Results> }
ResultsFile is Json { is_saved = true }

pub fn Results.of(settled_agent: Agent) -> Results {
  Results {
    name: settled_agent.shown_name(),
    is_on_team: settled_agent.is_on_team,
    attempts: settled_agent.attempts,
    naming: settled_agent.naming,
  }
}

// The keys of all the agent's names. Other desks may know them by any of these.
pub fn Results.keys(self) -> List<Text> { [key_of(@name)] + (@naming?.as_read()?.keys else []) }

pub spec fn has_no_blank_name(handed: Results) -> Bool {
  tidy(handed.name) != "" and if handed.naming is some(naming) { tidy(naming.name) != "" }
}

pub fn write(everyone: [Results]) -> Text {
  json.encode(ResultsFile { format: :recall_drill_results, agents: everyone })
}

// A file with anything in it that this page doesn't know is refused, since that could be a hold.
pub fn read(text: Str) -> List<Results>? {
  file = json.decode_strict<ResultsFile>(text) catch _ { return none }
  file.agents
}

fn Results.answers(self) -> List<Attempt> { @attempts.filter(attempt => not is_stand_in(attempt)) }

pub fn Results.count_new(self, here: Agent) -> Int {
  known = Set.of(here.attempts)
  Set.of(@answers().filter(attempt => not known.has(attempt))).size
}

// What's to be added from a file, and whether any results were left out for having no name.
pub data Intake { agents: List<Results>, has_nameless: Bool }

// There's none if the file has a blank rename.
pub fn Intake.of(everyone: [Results]) -> Intake? {
  claim (result is none)
    == any handed in everyone { handed.naming is some(naming) and tidy(naming.name) == "" }

  claim if result is some(intake) {
    intake.has_nameless == (any handed in everyone { tidy(handed.name) == "" })
      and every handed in intake.agents { has_no_blank_name(handed) }
  }

  if everyone.any(handed => handed.naming is some(naming) and tidy(naming.name).is_empty()) {
    return none
  }

  named = everyone.filter(handed => not tidy(handed.name).is_empty())
  Intake { agents: one_for_each_agent(named), has_nameless: named.size < everyone.size }
}

// A file from when fewer names matched may have one agent's results under several.
fn one_for_each_agent(everyone: [Results]) -> List<Results> {
  proved require every handed in everyone { has_no_blank_name(handed) }
  claim every handed in result { has_no_blank_name(handed) }

  directory = Directory.of(everyone.filter_map(handed => handed.naming?.as_read()))
  by_agent = everyone.group_by(handed => directory.home_of(key_of(handed.name)))
  by_agent.values().map(parts => joined_in_file(parts))
}

// What adding them does, as the supervisor is told it.
pub data Gain {
  name: Text,
  replaced_names: List<Text>,
  new_answers: Int,
  is_change: Bool,
  is_all_on_other_notices: Bool,
}

// `names_here` are those of the records that `here` is made of.
pub fn Gain.of(here: Agent, names_here: [Text], handed: Results, edition: Str) -> Gain {
  (answers, whole) = (handed.answers(), added_results(here, handed))
  name = tidy(whole.shown_name())
  Gain {
    name,
    replaced_names: names_here.map(tidy).filter(known => known != name),
    new_answers: handed.count_new(here),
    is_change: whole.attempts != here.attempts or whole.is_on_team != here.is_on_team,
    is_all_on_other_notices: not answers.is_empty()
      and answers.all(attempt => attempt.edition != edition),
  }
}

// Rule 8, with the next.
pub proof fn files_are_added_in_any_order(here: Agent, one: Results, other: Results) {
  claim added_results(added_results(here, one), other).attempts
    == added_results(added_results(here, other), one).attempts

  same_members_sorted(
    added_results(added_results(here, one), other).attempts,
    added_results(added_results(here, other), one).attempts,
    goes_before,
  )
}

pub proof fn a_file_counts_once(here: Agent, handed: Results) {
  claim added_results(added_results(here, handed), handed).attempts
    == added_results(here, handed).attempts

  same_members_sorted(
    added_results(added_results(here, handed), handed).attempts,
    added_results(here, handed).attempts,
    goes_before,
  )
}

// Rule 9, with `a_file_reads_back`. A settled record is in this order.
pub proof fn an_empty_browser_gets_the_same_answers(empty: Agent, handed: Results) {
  require empty.attempts.is_empty() and handed.attempts.strictly_sorted(goes_before)
  claim added_results(empty, handed).attempts == handed.attempts

  same_members_sorted(added_results(empty, handed).attempts, handed.attempts, goes_before)
}

// Whether a call was taken after a clearing, as far as anyone can tell.
spec fn is_later(call: Attempt, clearing: Attempt) -> Bool {
  if call.desk() == clearing.desk() { goes_before(clearing, call) } else { call.at > clearing.at }
}

// Rule 10.
pub proof fn no_earlier_call_lifts_a_hold(
  here: Agent,
  handed: Results,
  clearing: Attempt,
  now: Moment,
) {
  require here.attempts.has(clearing) or handed.attempts.has(clearing)
  require clearing.given == :not_covered and clearing.expected != :not_covered
  require now - clearing.at < 1h
    or added_results(here, handed).attempts.count(call => is_later(call, clearing)) < 20
  claim recently_cleared_a_recall(added_results(here, handed).attempts, now)

  holds_in_order(added_results(here, handed).attempts, clearing, now)
}

proof fn holds_in_order(all: [Attempt], clearing: Attempt, now: Moment) {
  require all.strictly_sorted(goes_before) and all.has(clearing)
  require clearing.given == :not_covered and clearing.expected != :not_covered
  require now - clearing.at < 1h or all.count(call => is_later(call, clearing)) < 20
  claim recently_cleared_a_recall(all, now)

  at = all.find(clearing) else 0
  prove calls_after(all, at) == all[at + 1..].count(call => is_later(call, clearing))
}

pub proof fn a_file_reads_back(everyone: List<Results>) { claim read(write(everyone)) == everyone }
