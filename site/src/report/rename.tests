import clock { FakeClock }
import json
import random
import test_tabs { BrowserTab, css, open_tab, wait }
import ../rules/renaming { Naming }
import ../steps {
  add_results, answer_rightly, at_desk, clear_a_recall, code_on_label, downloaded, handed_in,
  hold_on, next_call, rename, right_answer, rows, start_as, team_at,
}

with test_tabs

fn names_on(report: BrowserTab) -> List<Text> { report.texts(css(".agent b")) }

// The name in the drill, and the number of the call that's waiting.
fn seat_in(tab: BrowserTab) -> Text {
  "{tab.texts(css(".headset h1"))[0]}, {tab.name_of(css("#call"))}"
}

data Desk { ann: BrowserTab, report: BrowserTab }

// At one desk, Bo has two right answers, and "ann le" has 45 and has been renamed Ann Lee.
fn ann_renamed() -> Desk {
  (bo, ann) = (at_desk("desk", "Bo"), at_desk("desk", "ann le"))
  answer_rightly(bo, 2)
  answer_rightly(ann, 45)
  report = team_at("desk")
  expect rename(report, "ann le", "Ann Lee") == ""
  Desk { ann, report }
}

const nine_oclock = 1_799_398_800_000  // On 8 January 2027
const both: List<Text> = ["Ann Lee,Ready,35,35,45", "Bo,In training,2,35,2"]

test "a renamed agent has the same row, before and after a reload"
    with Clock = FakeClock { ms: nine_oclock } {
  set_time_limit(120s)
  Desk { report, .. } = ann_renamed()
  wait(44m + 20s)  // The calls took about 50 seconds.
  for _ in 0..2 {
    expect names_on(report) == ["Ann Lee", "Bo"] and rows(report) == both
    expect downloaded(report, "Download CSV").text().lines()[1]
      == "Ann Lee,Ready,35,35,45,,2027-01-08 09:00,Brightwell electric kettle,2027-01-08 09:45"
    report.reload()
  }
}

test "her tab shows the new name at once, and she signs in under it" {
  set_time_limit(120s)
  Desk { ann, report } = ann_renamed()
  expect seat_in(ann) == "Ann Lee, Call 46"
  answer_rightly(ann, 1)
  expect rows(report)[0] == "Ann Lee,Ready,35,35,46"
  tab = open_tab("/", browser: "desk")
  expect ["Carry on as Ann Lee", "Carry on as Bo"].all(button => tab.is_visible(button))
  expect tab.count(css(".returning button")) == 2
  start_as(tab, "ANN LEE")
  ann.reload()
  expect [tab, ann].map(seat_in) == ["Ann Lee, Call 47", "Ann Lee, Call 47"]
}

test "the file that she hands in has her new name" {
  set_time_limit(120s)
  Desk { ann, .. } = ann_renamed()
  (file, supervisor) = (handed_in(ann), team_at("supervisor"))
  expect file.name.starts_with("results-Ann Lee-")
  expect add_results(supervisor, file) == "Ann Lee: 45 new answers."
  expect rows(supervisor) == both[..1]
}

// All that the browser has saved of the agents.
fn saved_in(tab: BrowserTab) -> List<Text?> {
  tab.stored_keys(:local).map(key => tab.stored(:local, key))
    + tab.stored_keys(:unsent).map(key => tab.stored(:unsent, key))
    + ["agents/ann le", "agents/bo"].map(key => tab.stored_file(key)?.text())
}

test "a blank name, another agent's name and Cancel change nothing" {
  set_time_limit(120s)
  Desk { report, .. } = ann_renamed()
  taken = "That is Ann Lee's name. No two agents can share one, on the team or off it."
  for is_ann_on_team in [true, false] {
    if not is_ann_on_team {
      for step in ["Ann Lee", "Take off the team"] { report.click(step) }
    }

    before = saved_in(report)
    for blank in ["   ", "\u{200b}"] {
      expect rename(report, "Bo", blank) == "A name can't be blank."
    }

    expect rename(report, "Bo", "ann  LEE") == taken
    expect rename(report, "Bo", "Ann Le").starts_with("That was Ann Lee's name.")
    for step in ["Bo", "Rename"] { report.click(step) }
    report.type("Name", "Robert")
    report.click("Cancel")
    expect report.texts(css("dialog h2")) == ["Bo"] and report.is_focused("Rename")
    report.click("Rename")
    expect report.value("Name") == "Bo" and report.is_focused("Name")
    report.click("Close")
    expect saved_in(report) == before and rows(report).last() == both[1]
  }
}

test "a name is tidied, may change only in its case, and may go back to what it was" {
  set_time_limit(120s)
  Desk { report, .. } = ann_renamed()
  for (was, typed, shown) in [
    ("Bo", "BO", "BO"), ("BO", " Bo   Berg ", "Bo Berg"), ("Bo Berg", "Bo", "Bo"),
  ] {
    expect rename(report, was, typed) == ""
    for _ in 0..2 {
      expect names_on(report) == ["Ann Lee", shown]
      expect rows(report) == [both[0], "{shown},In training,2,35,2"]
      report.reload()
    }
  }
}

test "a name that can't be saved says so, and doesn't come back with a later save" {
  set_time_limit(120s)
  Desk { report, .. } = ann_renamed()
  report.set_storage_full(true)
  expect rename(report, "Bo", "Bo Berg").starts_with("The name couldn't be saved.")
  expect rename(report, "Ann Lee", "Ann").starts_with("The name couldn't be saved.")
  expect rows(report) == both
  report.set_storage_full(false)
  for step in ["Bo", "Take off the team", "Undo"] { report.click(step) }
  report.reload()
  expect names_on(report) == ["Ann Lee", "Bo"] and rows(report) == both
}

test "the sheet stays open under the new name, which may be as long as at sign-in" {
  tab = at_desk("desk", "Bo")
  for step in ["Team", "Bo", "Rename"] { tab.click(step) }
  expect tab.attribute("Name", "maxlength") == "40"
  for name in ["Bo & Co", "Bo Berg"] {
    tab.type("Name", name)
    tab.press("enter")
    tab.reload()
    expect tab.texts(css("dialog h2")) == [name]
    tab.click("Rename")
  }

  tab.click("Take off the team")
  expect tab.is_visible("Bo Berg is off the team.")
  tab.click("Undo")
  expect names_on(tab) == ["Bo Berg"] and tab.count(css("dialog")) == 0
}

test "a rename leaves the call on the line, and its debrief" {
  (tab, report) = (at_desk("desk", "Bo"), team_at("desk"))
  code = code_on_label(tab)
  _ = rename(report, "Bo", "Bo Berg")
  expect code_on_label(tab) == code
  tab.click(right_answer(tab))
  _ = rename(report, "Bo Berg", "Bo Burg")
  expect code_on_label(tab) == code and tab.has_text(css(".debrief h2"), "Right.")
}

type Trouble = no_trouble | older_record | lost_note | damaged_record | damaged_name | full_storage

test "whatever is lost after a rename, a hold stays, under either name" {
  (tab, report) = (at_desk("desk", "ann le"), team_at("desk"))
  older = tab.stored_file("agents/ann le")?.body
  trouble = Trouble.all[each(0..Trouble.all.size)]
  if trouble != :full_storage { clear_a_recall(tab) }
  _ = rename(report, "ann le", "Ann Lee")
  match trouble {
    :no_trouble => {}
    :older_record | :lost_note => tab.store_file("agents/ann le", older)
    :damaged_record => {
      tab.store_file("agents/ann le", "[".bytes)
      expect report.has_text(css(".alert"), "couldn't be read: Ann Lee.")
    }
    :damaged_name => {
      _ = at_desk("desk", "Ann Lee")
      tab.store(:unsent, "naming/ann le", "[")
    }
    :full_storage => {
      _ = steps.play_until(tab, "Covered")
      tab.set_storage_full(true)
      tab.click("Not covered")
      tab.close()
    }
  }

  if trouble == :lost_note { report.store(:local, "note/ann le", none) }
  for name in ["Ann Lee", "ann le"] {
    expect at_desk("desk", name).has_text(css(".next-step"), "20 more calls and 60 minutes")
    expect names_on(team_at("desk")) == ["Ann Lee"]
  }
}

test "a name that went to the wrong agent is free again, unless it has been used" {
  (bo, report) = (at_desk("desk", "Bo"), team_at("desk"))
  _ = at_desk("desk", "ann le")
  _ = rename(report, "Bo", "Ann Lee")
  use = each("nothing", "an answer", "a file")
  if use == "an answer" { answer_rightly(bo, 1) }
  if use == "a file" { _ = downloaded(report, "Download results") }
  _ = rename(report, "Ann Lee", "Bo")
  expect rename(report, "ann le", "Ann Lee").starts_with("That was Bo's name.")
    == (use != "nothing")
  expect Set.of(names_on(report))
    == Set.of(["Bo", if use == "nothing" { "Ann Lee" } else { "ann le" }])
}

test "the name of an agent whose record is damaged is still theirs" {
  (ann, report) = (at_desk("desk", "Ann"), team_at("desk"))
  _ = at_desk("desk", "Bo")
  ann.store_file("agents/ann", "[".bytes)
  expect rename(report, "Bo", "Ann").starts_with("That is ann's name.")
}

test "a sample agent can't be renamed, so their answers go to nobody real" {
  report = team_at("desk")
  for step in ["Add a sample team", "Priya Sample"] { report.click(step) }
  expect report.count("Rename") == 0 and report.is_visible("A sample agent can't be renamed.")
}

test "nobody can be renamed to a sample agent's name, even where there's never been a sample team" {
  (bo, report) = (at_desk("desk", "Bo"), team_at("desk"))
  expect rename(report, "Bo", each("priya sample", " JOAN  Sample"))
    == "That name is kept for the sample team, whose answers are made up."
  report.reload()
  expect names_on(report) == ["Bo"] and seat_in(bo) == "Bo, Call 1"
}

test "a sample agent who was renamed earlier keeps that name, and still goes with the sample team" {
  report = team_at("desk")
  report.click("Add a sample team")
  earlier = Naming { name: "Priya", given_at: Clock.now(), keys: ["priya sample", "priya"] }
  report.store(:unsent, "naming/priya sample", json.encode(earlier))
  expect names_on(report).has("Priya") and not names_on(report).has("Priya Sample")
  report.click("Remove the sample team")
  expect report.is_visible("Nobody is on the team yet")
}

test "as tabs rename two agents and take their calls, whichever saves fail, each keeps their own" {
  set_time_limit(120s)
  var rng = random.new(each(1, 2, 3))
  drills = [at_desk("desk", "Ann"), at_desk("desk", "Bo")]
  reports = [team_at("desk"), team_at("desk")]
  var names: List<Text> = ["Ann", "Bo"], calls = [0, 0]
  for _ in 0..12 {
    (who, report, is_full) = (rng.below(2), reports[rng.below(2)], rng.below(4) == 0)
    typed = ["Ann", "ANN", "Bo", "Cy", "Di", "Ed"][rng.below(6)]
    report.set_storage_full(is_full)
    if rename(report, names[who], typed) == "" { names[who] = typed }
    report.set_storage_full(false)
    if rng.below(2) == 0 {
      answer_rightly(drills[who], 1)
      calls[who] += 1
    }

    if rng.below(4) == 0 { drills[who].reload() }
    expect names[0].lower_ascii() != names[1].lower_ascii()
    for at in 0..2 {
      expect seat_in(drills[at]) == "{names[at]}, Call {calls[at] + 1}"
    }

    for shown in reports { expect names_on(shown).sorted() == names.sorted() }
  }
}
