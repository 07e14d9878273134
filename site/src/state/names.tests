// Names that differ only in their spacing are one agent, whenever their records were saved.
import json
import test_tabs { BrowserTab, css, open_tab, wait }
import unicode
import ../rules/agents { Agent }
import ../rules/building { build }
import ../rules/coaching { next_call }
import ../rules/notes { Note }
import ../rules/samples
import ../rules/syllabus { Syllabus }
import ../rules/trainees { practice }
import ../steps { answer_rightly, play_until, sign_in, start_as }

with test_tabs

const kettles = Syllabus(build(samples.kettles()) catch _ { panic("the sample is unsound") })

fn status(tab: BrowserTab) -> Text { tab.texts(css(".standing")).join(", ") }

// The name, status and calls in each row of the CSV.
fn reported() -> List<Text> {
  tab = open_tab("/?screen=team")
  tab.click("Download CSV")
  rows = tab.downloads()[0].text().lines()[1..].map(row => row.split(',').list())
  expect status(tab) == rows.map(cells => cells[1]).join(", ")
  listed = rows.map(cells => "{cells[0]}: {cells[1]}, {cells[4]}")
  tab.close()
  listed
}

fn careful(name: Str, calls: Int, ago: Duration) -> Agent {
  var agent = Agent(name)
  practice(edit agent, :careful, kettles, calls, Clock.now() - ago)
  agent
}

// Three calls, the last of which was a clearing.
fn careless(name: Str, ago: Duration) -> Agent {
  var agent = careful(name, 2, ago + 1m)
  check = kettles.checks[0]
  call = coaching.Call {
    number: 3,
    check_id: check.id,
    reading: check.questions[0].reading,
    twin: none,
  }

  agent.record(call.answered(kettles, :not_covered, Clock.now() - ago))
  agent
}

// The page used to keep a record and its note under a key that had the name's own spacing.
fn save_as_before(tab: BrowserTab, take agent: Agent) {
  var saved = agent
  saved.expects_note = true
  key = unicode.name_key(saved.name)
  tab.store(:local, "note/{key}", json.encode(Note.about(saved, Clock.now())))
  tab.store_file("agents/{key}", json.encode(saved).bytes)
}

fn opened_on(earlier: [Agent]) -> BrowserTab {
  tab = open_tab("/")
  for agent in earlier { save_as_before(tab, agent) }
  tab.reload()
  tab
}

test "a slip in the spacing of a name doesn't escape a hold" {
  tab = sign_in("Ada King")
  calls = play_until(tab, "Covered") + 1
  tab.click("Not covered")
  for name in ["Ada  King", "Ada\u{a0}King", "Ada Ki\u{200b}ng"] {
    tab.click("Switch agent")
    start_as(tab, name)
    expect status(tab) == "On hold" and reported() == ["Ada King: On hold, {calls}"]
  }

  _ = sign_in("AdaKing")
  expect reported() == ["AdaKing: Not started, 0", "Ada King: On hold, {calls}"]
}

test "a name that prints nothing is refused" {
  tab = open_tab("/")
  tab.type("Your name", each("\u{200b}", " \u{2060}\u{a0}\u{ad} "))
  tab.press("enter")
  expect tab.is_disabled("Start taking calls")
}

test "records that were saved under two spacings are one agent, with the answers and the hold" {
  tab = opened_on([careful("Ada King", 45, 30m), careless("Ada  King", 10m)])
  expect reported() == ["Ada King: On hold, 48"]
  tab.reload()
  expect reported() == ["Ada King: On hold, 48"]
  tab.click("Carry on as Ada King")
  tab.reload()
  expect status(tab) == "On hold" and reported() == ["Ada King: On hold, 48"]
}
