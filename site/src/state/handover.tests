import test_tabs { BrowserTab, TestFile, css, open_blank_tab, open_tab, wait }
import ../rules/samples
import ../rules/sharing
import ../steps { answer_rightly, next_call, play_until, right_answer, sign_in, start_as }

with test_tabs

fn downloaded(tab: BrowserTab, button: Str) -> TestFile {
  before = tab.downloads().size
  tab.click(button)
  if tab.downloads().size == before { wait(2s) }  // A browser paces its downloads.
  tab.downloads()[before]
}

fn contents(file: TestFile) -> List<(Text, Bool, Int)> {
  everyone = results.read(file.text()) else panic("that isn't a file of results")
  everyone.map(agent => (agent.name, agent.is_on_team, agent.attempts.size))
}

test "an agent hands in just their own results, and Team has everyone's, on the team or off it" {
  tab = open_blank_tab()
  tab.set_time_zone("Asia/Kolkata")
  tab.visit("/")
  start_as(tab, "Bo")
  answer_rightly(tab, 1)
  tab.click("Switch agent")
  start_as(tab, "Ann")
  answer_rightly(tab, 2)
  own = downloaded(tab, "Hand in my results")
  expect own.name == "results-Ann-2027-03-01-1430.json" and contents(own) == [("Ann", true, 2)]

  for step in ["Team", "Bo", "Take off the team"] { tab.click(step) }
  wait(5m)
  all = downloaded(tab, "Download results")
  expect all.name == "results-team-2027-03-01-1435.json"
  expect contents(all) == [("Ann", true, 2), ("Bo", false, 1)]
}

test "the hold for a lost note is the same in every file, and at the desk" {
  tab = sign_in("Ann")
  tab.store(:local, "note/ann", none)
  first = downloaded(tab, "Hand in my results")
  wait(15m)
  expect contents(first) == [("Ann", true, 1)]
  expect downloaded(tab, "Hand in my results").body == first.body
  expect tab.has_text(css(".next-step"), "20 more calls and 45 minutes")
}

fn at_desk(desk: Str, name: Str) -> BrowserTab {
  tab = open_tab("/", browser: desk)
  start_as(tab, name)
  tab
}

fn team_at(desk: Str) -> BrowserTab { open_tab("/?screen=team", browser: desk) }

fn handed_in(tab: BrowserTab) -> TestFile { downloaded(tab, "Hand in my results") }

fn clear_a_recall(tab: BrowserTab) {
  _ = play_until(tab, "Covered")
  tab.click("Not covered")
}

// Returns what the page says about the file. A page test can only choose one at a time, so
// test/many_desks.py adds several in one go.
fn add_results(report: BrowserTab, file: TestFile) -> Text {
  report.add_file(file.name, "application/json", file.body)
  report.type(css("input[type=file]"), file.name)
  expect report.texts(css(".file"))[0] == file.name
  report.texts(css(".outcome"))[0]
}

// The first five cells of each row in the CSV.
fn rows(report: BrowserTab) -> List<Text> {
  lines = downloaded(report, "Download CSV").text().lines()
  lines[1..].map(line => line.split(',').list()[..5].join(","))
}

fn hold_on(report: BrowserTab, name: Str) -> Text {
  report.click(name)
  step = report.texts(css(".next-step"))[0]
  report.click("Close")
  step.strip_prefix("Cleared a recalled product. The hold lifts after ") else "no hold"
}

data Office {
  ann: BrowserTab,
  bo: BrowserTab,
  anns: TestFile,
  bos: TestFile,
  supervisor: BrowserTab,
}

// The ticket's first case, from which most of the others go on. It ends at about 09:40.
fn first_morning() -> Office {
  (ann, bo) = (at_desk("desk 1", "Ann"), at_desk("desk 2", "Bo"))
  answer_rightly(ann, 45)
  clear_a_recall(bo)
  (anns, bos) = (handed_in(ann), handed_in(bo))
  wait(40m)
  supervisor = team_at("supervisor")
  expect supervisor.is_visible("Nobody is on the team yet")
  expect add_results(supervisor, anns) == "Ann: 45 new answers."
  expect add_results(supervisor, bos).starts_with("Bo: ")
  Office { ann, bo, anns, bos, supervisor }
}

test "two desks' files make one report, and what the page says stays until it's dismissed" {
  set_time_limit(120s)
  Office { anns, bos, supervisor, .. } = first_morning()
  expect rows(supervisor)[0] == "Ann,Ready,31,31,45"
  expect hold_on(supervisor, "Bo") == "20 more calls and 20 minutes."
  wait(10m)
  for step in ["Drill", "Team"] { supervisor.click(step) }
  expect supervisor.texts(css(".file")) == [bos.name, anns.name]
  supervisor.click("Dismiss")
  expect supervisor.count(css(".file")) == 0
}

test "an answer counts once, by whatever route it comes" {
  set_time_limit(120s)
  Office { ann, anns, supervisor, .. } = first_morning()
  expect add_results(supervisor, anns) == "Ann: nothing was new."
  answer_rightly(ann, 5)
  expect add_results(supervisor, handed_in(ann)) == "Ann: 5 new answers."
  desk = team_at("desk 1")
  for file in [anns, downloaded(desk, "Download results")] {
    expect add_results(supervisor, file) == "Ann: nothing was new."
    expect rows(supervisor)[0] == "Ann,Ready,31,31,50"
  }

  expect add_results(desk, downloaded(supervisor, "Download results")).starts_with("Ann and Bo: ")
  expect rows(desk) == rows(supervisor) and rows(desk)[1].starts_with("Bo,On hold,")
  expect ann.name_of(css("#call")) == "Call 51"
}

test "a clearing at another desk is worked off by later calls at any desk, and by no earlier one" {
  set_time_limit(120s)
  Office { ann, anns, supervisor, .. } = first_morning()
  wait(20m)
  third = at_desk("desk 3", "ANN")
  clear_a_recall(third)
  careless = handed_in(third)
  expect add_results(supervisor, careless).starts_with("Ann: ")
  expect supervisor.texts(css(".agent b")) == ["Ann", "Bo"]
  wait(90m)
  expect hold_on(supervisor, "Ann") == "20 more calls."

  other = team_at("other")
  for file in [careless, anns] { _ = add_results(other, file) }
  expect hold_on(other, "ANN") == "20 more calls."

  answer_rightly(ann, 19)
  _ = add_results(supervisor, handed_in(ann))
  expect hold_on(supervisor, "Ann") == "1 more call."
  answer_rightly(ann, 1)
  expect add_results(supervisor, handed_in(ann)) == "Ann: 1 new answer."
  expect hold_on(supervisor, "Ann") == "no hold"
}

test "a hold that's added at a desk shows at once in the drill, which works it off" {
  (drill, elsewhere) = (at_desk("desk 1", "Ann"), at_desk("desk 2", "ann"))
  clear_a_recall(elsewhere)
  wait(10m)
  _ = add_results(team_at("desk 1"), handed_in(elsewhere))
  expect drill.texts(css(".standing")) == ["On hold"]
  wait(15s)  // That's how far a tab's clock may lag.
  expect drill.has_text(css(".next-step"), "20 more calls and 50 minutes")
  answer_rightly(drill, 1)
  expect drill.has_text(css(".next-step"), "19 more calls")
}

fn end_batch_a_a_day_later(tab: BrowserTab) {
  tab.click("Recall")
  expect tab.value("Batch A: Date to") == "2026-04-17"
  tab.type("Batch A: Date to", "2026-04-18")
  tab.click("Save recall")
}

test "answers on another notice count only toward that one, but their hold counts" {
  set_time_limit(120s)
  (has_cleared, before, after) = each((false, "Not started", "Ready"), (true, "On hold", "On hold"))
  desk = open_tab("/", browser: "desk")
  end_batch_a_a_day_later(desk)
  desk.click("Drill")
  start_as(desk, "Cy")
  while not desk.is_visible("Ready") {
    desk.click(right_answer(desk, batch_a_ends: "260418"))
    next_call(desk)
  }

  if has_cleared {
    while right_answer(desk, batch_a_ends: "260418") == "Not covered" {
      desk.click("Not covered")
      next_call(desk)
    }

    desk.click("Not covered")
  }

  supervisor = team_at("supervisor")
  expect add_results(supervisor, handed_in(desk))
    .ends_with("new answers. Cy's answers were all on another notice, and count only toward that.")
  expect rows(supervisor) == ["Cy,{before},0,31,0"]
  end_batch_a_a_day_later(supervisor)
  supervisor.click("Team")
  expect supervisor.texts(css(".standing")) == [after]
}

test "someone who was taken off the team comes back only with a new answer, and keeps their hold" {
  set_time_limit(120s)
  Office { bo, bos, supervisor, .. } = first_morning()
  for step in ["Bo", "Take off the team"] { supervisor.click(step) }
  expect add_results(supervisor, bos) == "Bo: nothing was new."
  expect supervisor.texts(css(".agent b")) == ["Ann"]

  everyones = downloaded(supervisor, "Download results")
  (signing_in, adding) = (team_at("one"), team_at("another"))
  for other in [signing_in, adding] {
    _ = add_results(other, everyones)
    expect other.texts(css(".agent b")) == ["Ann"]
  }

  expect at_desk("one", "Bo").texts(css(".standing")) == ["On hold"]

  // Nobody took Bo off the team in this browser.
  expect add_results(adding, bos) == "Bo: no new answers, but a hold or a place on the team."
  _ = add_results(adding, everyones)
  expect adding.texts(css(".agent b")) == ["Ann", "Bo"]

  next_call(bo)
  answer_rightly(bo, 1)
  expect add_results(supervisor, handed_in(bo)) == "Bo: 1 new answer."
  expect hold_on(supervisor, "Bo").starts_with("19 more calls")
}

test "a file that isn't results, or is cut short, is refused by name and changes nothing" {
  cy = at_desk("desk", "Cy")
  answer_rightly(cy, 2)
  (cys, supervisor) = (handed_in(cy), team_at("supervisor"))
  for file in [
    TestFile { name: "recall.json", body: sharing.write(samples.oat_bars()).bytes },
    TestFile { name: "half.json", body: cys.body[..cys.body.size / 2] },
    TestFile { name: "photo.jpg", body: [0xff, 0xd8] },
  ] {
    expect add_results(supervisor, file).starts_with("Refused: ")
  }

  expect supervisor.is_visible("Nobody is on the team yet")
  expect supervisor.is_visible("Brightwell electric kettle")
  expect add_results(supervisor, cys) == "Cy: 2 new answers."
}
