// Records and files as earlier versions of the page left them, for the page tests to open.
import json
import test_tabs { BrowserTab, TestFile, open_tab }
import unicode
import ./rules/agents { Agent, settled }
import ./rules/building { build }
import ./rules/coaching { Call }
import ./rules/notes { Note }
import ./rules/results { Results }
import ./rules/samples
import ./rules/syllabus { Syllabus }
import ./rules/trainees { practice }

const kettles = Syllabus(build(samples.kettles()) catch _ { panic("the sample is unsound") })

// These used to be two agents, since their kinds of i differ.
pub const ayse = "Ayşe Yıldız"
pub const ayse_in_capitals = "AYŞE YILDIZ"

// The answers in these three have no stamps, until the record is settled.
pub fn careful(name: Str, calls: Int, ago: Duration) -> Agent {
  with_right_calls(Agent(name), calls, ago)
}

// Three calls, the last of which was a clearing.
pub fn careless(name: Str, ago: Duration) -> Agent {
  var agent = careful(name, 2, ago + 1m)
  check = kettles.checks[0]
  call = Call { number: 3, check_id: check.id, reading: check.questions[0].reading, twin: none }
  agent.record(call.answered(kettles, :not_covered, Clock.now() - ago))
  agent
}

pub fn with_right_calls(take earlier: Agent, calls: Int, ago: Duration) -> Agent {
  var agent = earlier
  practice(edit agent, :careful, kettles, calls, Clock.now() - ago)
  agent
}

// A key used to have the name's own spacing and kind of i, and at first there were no notes.
pub fn store_earlier(tab: BrowserTab, take agent: Agent, has_note: Bool = true) {
  var saved = agent
  saved.expects_note = has_note
  key = unicode.name_key(saved.original_name)
  if has_note {
    tab.store(:local, "note/{key}", json.encode(Note.about(saved, Clock.now())))
  }

  tab.store_file("agents/{key}", json.encode(saved).bytes)
}

pub fn opened_on(earlier: [Agent]) -> BrowserTab {
  tab = open_tab("/")
  for agent in earlier { store_earlier(tab, agent) }
  tab
}

// It has results for each of these, even if their names now match.
pub fn earlier_file(everyone: [Agent]) -> TestFile {
  text = results.write(everyone.map(agent => Results.of(settled(agent))))
  TestFile { name: "earlier.json", body: text.bytes }
}
