import random
import test_tabs { BrowserTab, TestFile, css, open_blank_tab, open_tab, wait }
import ../earlier { careful, store_earlier }
import ../rules/samples
import ../rules/sharing
import ../steps {
  add_results, answer_rightly, at_desk, clear_a_recall, downloaded, file_after_clearing, handed_in,
  hold_on, next_call, play_until, right_answer, rows, sign_in, start_as, status, team_at,
}

with test_tabs

fn contents(file: TestFile) -> List<(Text, Bool, Int)> {
  everyone = results.read(file.text()) else panic("that isn't a file of results")
  everyone.map(agent => (agent.name, agent.is_on_team, agent.attempts.size))
}

test "an agent hands in just their own results, and Team has everyone's, on the team or off it" {
  tab = open_blank_tab()
  tab.set_time_zone("Asia/Kolkata")
  tab.visit("/")
  start_as(tab, "Bo")
  answer_rightly(tab, 1)
  tab.click("Switch agent")
  start_as(tab, "Ann")
  answer_rightly(tab, 2)
  own = downloaded(tab, "Hand in my results")
  expect own.name == "results-Ann-2027-03-01-1430.json" and contents(own) == [("Ann", true, 2)]

  for step in ["Team", "Bo", "Take off the team"] { tab.click(step) }
  wait(5m)
  all = downloaded(tab, "Download results")
  expect all.name == "results-team-2027-03-01-1435.json"
  expect contents(all) == [("Ann", true, 2), ("Bo", false, 1)]
}

test "the hold for a lost note is the same in every file, and at the desk" {
  tab = sign_in("Ann")
  tab.store(:local, "note/ann", none)
  first = downloaded(tab, "Hand in my results")
  wait(15m)
  expect contents(first) == [("Ann", true, 1)]
  expect downloaded(tab, "Hand in my results").body == first.body
  expect tab.has_text(css(".next-step"), "20 more calls and 45 minutes")
}

data Office {
  ann: BrowserTab,
  bo: BrowserTab,
  anns: TestFile,
  bos: TestFile,
  supervisor: BrowserTab,
}

// Ann is ready at one desk, and Bo has cleared a recall at another. Forty minutes later, the
// supervisor has added both their files.
fn first_morning() -> Office {
  (ann, bo) = (at_desk("desk 1", "Ann"), at_desk("desk 2", "Bo"))
  answer_rightly(ann, 45)
  clear_a_recall(bo)
  (anns, bos) = (handed_in(ann), handed_in(bo))
  wait(40m)
  supervisor = team_at("supervisor")
  expect supervisor.is_visible("Nobody is on the team yet")
  expect add_results(supervisor, anns) == "Ann: 45 new answers."
  expect add_results(supervisor, bos).starts_with("Bo: ")
  Office { ann, bo, anns, bos, supervisor }
}

test "two desks' files make one report, and what the page says stays until it's dismissed" {
  set_time_limit(120s)
  Office { anns, bos, supervisor, .. } = first_morning()
  expect rows(supervisor)[0] == "Ann,Ready,35,35,45"
  expect hold_on(supervisor, "Bo") == "20 more calls and 20 minutes."
  wait(10m)
  for step in ["Drill", "Team"] { supervisor.click(step) }
  expect supervisor.texts(css(".file")) == [bos.name, anns.name]
  supervisor.click("Dismiss")
  expect supervisor.count(css(".file")) == 0
}

test "an answer counts once, by whatever route it comes" {
  set_time_limit(120s)
  Office { ann, anns, supervisor, .. } = first_morning()
  expect add_results(supervisor, anns) == "Ann: nothing was new."
  answer_rightly(ann, 5)
  expect add_results(supervisor, handed_in(ann)) == "Ann: 5 new answers."
  desk = team_at("desk 1")
  for file in [anns, downloaded(desk, "Download results")] {
    expect add_results(supervisor, file) == "Ann: nothing was new."
    expect rows(supervisor)[0] == "Ann,Ready,35,35,50"
  }

  expect add_results(desk, downloaded(supervisor, "Download results")).starts_with("Ann and Bo: ")
  expect rows(desk) == rows(supervisor) and rows(desk)[1].starts_with("Bo,On hold,")
  expect ann.name_of(css("#call")) == "Call 51"
}

test "a clearing at another desk is worked off by later calls at any desk, and by no earlier one" {
  set_time_limit(120s)
  Office { ann, anns, supervisor, .. } = first_morning()
  wait(20m)
  third = at_desk("desk 3", "ANN")
  clear_a_recall(third)
  careless = handed_in(third)
  expect add_results(supervisor, careless).starts_with("Ann: ")
  expect supervisor.texts(css(".agent b")) == ["Ann", "Bo"]
  wait(90m)
  expect hold_on(supervisor, "Ann") == "20 more calls."

  other = team_at("other")
  for file in [careless, anns] { _ = add_results(other, file) }
  expect hold_on(other, "ANN") == "20 more calls."

  answer_rightly(ann, 19)
  _ = add_results(supervisor, handed_in(ann))
  expect hold_on(supervisor, "Ann") == "1 more call."
  answer_rightly(ann, 1)
  expect add_results(supervisor, handed_in(ann)) == "Ann: 1 new answer."
  expect hold_on(supervisor, "Ann") == "no hold"
}

test "a hold that's added at a desk shows at once in the drill, which works it off" {
  (drill, elsewhere) = (at_desk("desk 1", "Ann"), at_desk("desk 2", "ann"))
  clear_a_recall(elsewhere)
  wait(10m)
  _ = add_results(team_at("desk 1"), handed_in(elsewhere))
  expect drill.texts(css(".standing")) == ["On hold"]
  wait(15s)  // That's how far a tab's clock may lag.
  expect drill.has_text(css(".next-step"), "20 more calls and 50 minutes")
  answer_rightly(drill, 1)
  expect drill.has_text(css(".next-step"), "19 more calls")
}

fn end_batch_a_a_day_later(tab: BrowserTab) {
  tab.click("Recall")
  expect tab.value("Batch A: Date to") == "2026-04-17"
  tab.type("Batch A: Date to", "2026-04-18")
  tab.click("Save recall")
}

test "answers on another notice count only toward that one, but their hold counts" {
  set_time_limit(120s)
  (has_cleared, before, after) = each((false, "Not started", "Ready"), (true, "On hold", "On hold"))
  desk = open_tab("/", browser: "desk")
  end_batch_a_a_day_later(desk)
  desk.click("Drill")
  start_as(desk, "Cy")
  while not desk.is_visible("Ready") {
    desk.click(right_answer(desk, batch_a_ends: "260418"))
    next_call(desk)
  }

  if has_cleared {
    while right_answer(desk, batch_a_ends: "260418") == "Not covered" {
      desk.click("Not covered")
      next_call(desk)
    }

    desk.click("Not covered")
  }

  supervisor = team_at("supervisor")
  expect add_results(supervisor, handed_in(desk))
    .ends_with("new answers. Cy's answers were all on another notice, and count only toward that.")
  expect rows(supervisor) == ["Cy,{before},0,35,0"]
  end_batch_a_a_day_later(supervisor)
  supervisor.click("Team")
  expect supervisor.texts(css(".standing")) == [after]
}

test "someone who was taken off the team comes back only with a new answer, and keeps their hold" {
  set_time_limit(120s)
  Office { bo, bos, supervisor, .. } = first_morning()
  for step in ["Bo", "Take off the team"] { supervisor.click(step) }
  expect add_results(supervisor, bos) == "Bo: nothing was new."
  expect supervisor.texts(css(".agent b")) == ["Ann"]

  everyones = downloaded(supervisor, "Download results")
  (signing_in, adding) = (team_at("one"), team_at("another"))
  for other in [signing_in, adding] {
    _ = add_results(other, everyones)
    expect other.texts(css(".agent b")) == ["Ann"]
  }

  expect at_desk("one", "Bo").texts(css(".standing")) == ["On hold"]

  // Nobody took Bo off the team in this browser.
  expect add_results(adding, bos) == "Bo: no new answers, but a hold or a place on the team."
  _ = add_results(adding, everyones)
  expect adding.texts(css(".agent b")) == ["Ann", "Bo"]

  next_call(bo)
  answer_rightly(bo, 1)
  expect add_results(supervisor, handed_in(bo)) == "Bo: 1 new answer."
  expect hold_on(supervisor, "Bo").starts_with("19 more calls")
}

test "a file that isn't results, or is cut short, is refused by name and changes nothing" {
  cy = at_desk("desk", "Cy")
  answer_rightly(cy, 2)
  (cys, supervisor) = (handed_in(cy), team_at("supervisor"))
  for file in [
    TestFile { name: "recall.json", body: sharing.write(samples.oat_bars()).bytes },
    TestFile { name: "half.json", body: cys.body[..cys.body.size / 2] },
    TestFile { name: "photo.jpg", body: [0xff, 0xd8] },
  ] {
    expect add_results(supervisor, file).starts_with("Refused: ")
  }

  expect supervisor.is_visible("Nobody is on the team yet")
  expect supervisor.is_visible("Brightwell electric kettle")
  expect add_results(supervisor, cys) == "Cy: 2 new answers."
}

test "results that can't be saved say so, and keep their hold, until adding them again works" {
  set_time_limit(120s)
  Office { supervisor, .. } = first_morning()
  (careless, watching) = (file_after_clearing("careless desk", "ANN"), team_at("supervisor"))
  supervisor.set_storage_full(true)
  for _ in 0..2 {
    expect add_results(supervisor, careless).starts_with("Ann: these results couldn't be saved.")
    expect [supervisor, watching].map(status) == ["On hold, On hold", "On hold, On hold"]
  }

  // The files that were saved still say so.
  expect supervisor.texts(css(".outcome")).last() == "Ann: 45 new answers."
  if each(true, false) { supervisor.reload() }
  expect status(supervisor) == "On hold, On hold"

  supervisor.set_storage_full(false)
  expect not add_results(supervisor, careless).contains("couldn't")
  supervisor.reload()
  calls = 45 + contents(careless)[0].2
  expect rows(supervisor)[0] == "Ann,On hold,34,35,{calls}"
}

test "a hold that can't be saved outlasts a reload, however old the agent's record is" {
  (name, has_note) =
    each(("Ann Lee", true), ("Ann Lee", false), ("Ann  Lee", true), ("Ann  Lee", false))
  (supervisor, careless) = (team_at("supervisor"), file_after_clearing("careless desk", "Ann Lee"))
  store_earlier(supervisor, careful(name, 45, 1h), has_note: has_note)
  supervisor.reload()
  expect status(supervisor) == "Ready"
  supervisor.set_storage_full(true)
  expect add_results(supervisor, careless).contains("couldn't be saved")
  supervisor.reload()
  expect status(supervisor) == "On hold"
}

test "right answers that can't be saved bring no hold" {
  (supervisor, desk) = (team_at("supervisor"), at_desk("desk", "Ann Lee"))
  answer_rightly(desk, 1)
  store_earlier(supervisor, careful(each("Ann Lee", "Ann  Lee"), 45, 1h))
  supervisor.reload()
  supervisor.set_storage_full(true)
  expect add_results(supervisor, handed_in(desk)).contains("couldn't be saved")
  supervisor.reload()
  expect rows(supervisor) == ["Ann Lee,Ready,35,35,45"]
}

test "an old record's answers count once, even if they were handed in while nothing could be saved" {
  (desk, supervisor) = (team_at("desk"), team_at("supervisor"))
  store_earlier(desk, careful("Ann", 45, 1h))
  desk.reload()
  desk.set_storage_full(true)
  first = downloaded(desk, "Download results")
  desk.set_storage_full(false)
  desk.reload()
  expect add_results(desk, first) == "Ann: nothing was new."
  expect add_results(supervisor, first) == "Ann: 45 new answers."
  ann = at_desk("desk", "Ann")
  answer_rightly(ann, 1)
  expect add_results(supervisor, handed_in(ann)) == "Ann: 1 new answer."
  expect rows(supervisor) == ["Ann,Ready,35,35,46"]
}

type Damage = older_record | lost_note | damaged_record | both_damaged | no_record

test "a hold travels whatever its cause, with the calls and the time that it has at its desk" {
  desk = at_desk("desk", "Ann")
  _ = play_until(desk, "Covered")
  older = desk.stored_file("agents/ann")?.body
  desk.click("Not covered")
  wait(10m)
  damage = Damage.all[each(0..Damage.all.size)]
  match damage {
    :older_record | :lost_note => desk.store_file("agents/ann", older)
    :damaged_record | :both_damaged => desk.store_file("agents/ann", "[".bytes)
    :no_record => desk.store_file("agents/ann", none)
  }

  is_note_lost = damage is :lost_note | :both_damaged
  if is_note_lost { desk.store(:local, "note/ann", none) }
  _ = add_results(team_at("other"), downloaded(team_at("desk"), "Download results"))
  for browser in ["desk", "other"] {
    minutes = if is_note_lost { 60 } else { 50 }
    expect at_desk(browser, "Ann")
      .has_text(css(".next-step"), "20 more calls and {minutes} minutes")
  }
}

test "a desk gets a damaged record back from its own file" {
  desk = at_desk("desk", "Ann")
  clear_a_recall(desk)
  next_call(desk)
  answer_rightly(desk, 3)
  (file, report) = (handed_in(desk), team_at("desk"))
  before = rows(report)
  desk.store_file("agents/ann", "[".bytes)
  if each(true, false) { _ = at_desk("desk", "Ann") }
  _ = add_results(report, file)
  expect rows(report) == before and hold_on(report, "Ann").starts_with("17 more calls")
}

test "tabs that add files and take calls in turn lose no answer, whichever saves fail" {
  set_time_limit(120s)
  var rng = random.new(each(1, 2, 3))
  (drill, far) = (at_desk("desk", "Ann"), [at_desk("one", "Ann"), at_desk("another", "Ann")])
  reports = [team_at("desk"), team_at("desk")]
  for _ in 0..6 {
    side = rng.below(2)
    answer_rightly(far[side], 1)
    reports[side].set_storage_full(rng.below(2) == 0)
    _ = add_results(reports[side], handed_in(far[side]))
    reports[side].set_storage_full(false)
    answer_rightly(drill, 1)
  }

  for report in reports { _ = add_results(report, handed_in(drill)) }
  expect rows(team_at("desk"))[0].ends_with(",35,12")
}

test "while the recall can't be read, nothing can be handed in or added" {
  (drill, report) = (at_desk("desk", "Ann"), team_at("desk"))
  buttons = ["Hand in my results", "Add results", "Download results"]
  expect buttons.all(button => drill.is_visible(button) or report.is_visible(button))
  drill.store(:unsent, "recall", "[")
  expect not buttons.any(button => drill.is_visible(button) or report.is_visible(button))
}

test "a file with no agents, or with only a nameless one, adds nobody" {
  (supervisor, nameless) =
    (team_at("supervisor"), Results { name: " ", is_on_team: true, attempts: [] })
  expect add_results(supervisor, TestFile { name: "empty.json", body: results.write([]).bytes })
    == "Nobody: nothing was new."
  expect add_results(supervisor, TestFile {
    name: "blank.json",
    body: results.write([nameless]).bytes,
  }) == "Nobody: nothing was new. Results with no name were left out."

  expect supervisor.is_visible("Nobody is on the team yet")
}
