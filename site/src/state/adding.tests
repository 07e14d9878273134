// A file's results reach one agent, whichever of their names a desk or a file knows them by.
import test_tabs { BrowserTab, TestFile, css, wait }
import ../earlier { ayse, ayse_in_capitals, careful, careless, earlier_file }
import ../steps {
  add_results, answer_rightly, at_desk, downloaded, file_after_calls, file_after_clearing,
  handed_in, hold_on, rename, rows, standings, team_at,
}

with test_tabs

// The supervisor has two answers from desk 1 under "ann le", and has corrected that.
fn corrected() -> BrowserTab {
  supervisor = team_at("supervisor")
  _ = add_results(supervisor, file_after_calls("desk 1", "ann le", 2))
  expect rename(supervisor, "ann le", "Ann Lee") == ""
  supervisor
}

test "files under the old name go to the renamed agent, with their holds, and leave the new name" {
  supervisor = corrected()
  expect add_results(supervisor, file_after_calls("desk 1", "ann le", 0))
    == "Ann Lee: nothing was new."
  expect add_results(supervisor, file_after_calls("desk 1", "ann le", 1))
    == "Ann Lee: 1 new answer."
  expect rows(supervisor) == ["Ann Lee,In training,3,35,3"]
  _ = add_results(supervisor, file_after_clearing("desk 2", "ANN LE"))
  supervisor.reload()
  expect rows(supervisor, columns: ["Agent", "Status"]) == ["Ann Lee,On hold"]
}

test "a file takes the new name to a desk that has the old one, whose agent stays signed in" {
  (file, ann) = (downloaded(corrected(), "Download results"), at_desk("desk 1", "ann le"))
  desk = team_at("desk 1")
  expect add_results(desk, file) == "Ann Lee: no new answers. ann le is now called Ann Lee."
  expect add_results(desk, file) == "Ann Lee: nothing was new."
  expect ann.texts(css(".headset h1")) == ["Ann Lee"]
  answer_rightly(ann, 1)
  expect rows(desk) == ["Ann Lee,In training,3,35,3"]

  // The desk doesn't need the record to know whose name that is.
  desk.store_file("agents/ann le", "[".bytes)
  expect desk.has_text(css(".alert"), "couldn't be read: Ann Lee.")
}

test "of two renames at different desks, the later one gives the name" {
  (supervisor, desk) = (corrected(), team_at("desk 1"))
  earlier = downloaded(supervisor, "Download results")
  wait(1m)
  _ = rename(desk, "ann le", "Anne Lee")
  later = downloaded(desk, "Download results")
  expect add_results(desk, earlier) == "Anne Lee: nothing was new."
  expect add_results(supervisor, later)
    == "Anne Lee: no new answers. Ann Lee is now called Anne Lee."
  expect [desk, supervisor].all(report => rows(report) == ["Anne Lee,In training,2,35,2"])
}

test "files under both names give one agent and one hold, in any order" {
  set_time_limit(120s)
  linking = downloaded(corrected(), "Download results")
  files = [
    linking,
    file_after_clearing("desk 2", "ann le"),
    file_after_calls("desk 3", "Ann Lee", 5),
  ]
  wait(2h)
  var found = Set<List<Text>>()
  for order in [[0, 1, 2], [0, 2, 1], [1, 0, 2], [1, 2, 0], [2, 0, 1], [2, 1, 0]] {
    report = team_at("browser {order[0]}{order[1]}")
    for at in order { _ = add_results(report, files[at]) }
    report.reload()
    expect rows(report, columns: ["Agent", "Status"]) == ["Ann Lee,On hold"]
      and hold_on(report, "Ann Lee") == "15 more calls."
    found.add(rows(report))
    report.close()
  }

  expect found.size == 1
}

test "two agents whom a file makes one both stay signed in, even if one had been renamed" {
  file = downloaded(corrected(), "Download results")
  (old, new, desk) = (at_desk("desk 2", "ann le"), at_desk("desk 2", "Ann Lee"), team_at("desk 2"))
  for tab in [old, new] { answer_rightly(tab, 1) }
  wait(1m)
  name = each("Ann Lee", "A. Lee")
  if name != "Ann Lee" { _ = rename(desk, "ann le", name) }
  replaced = if name == "Ann Lee" { "ann le" } else { "Ann Lee" }
  expect add_results(desk, file) == "{name}: 2 new answers. {replaced} is now called {name}."
  for tab in [old, new] {
    expect tab.texts(css(".headset h1")) == [name]
    answer_rightly(tab, 1)
  }

  [row] = rows(team_at("desk 2")) else panic("Team doesn't have just one row")
  expect row.starts_with("{name},In training,") and row.ends_with(",6")
}

test "a hold under the new name that can't be saved still holds the old one after a reload" {
  supervisor = corrected()
  careless = file_after_clearing("desk 2", "Ann Lee")
  _ = add_results(supervisor, careless)
  (file, desk) = (downloaded(supervisor, "Download results"), team_at("desk 1"))
  (has_both, expected) = each((false, "ann le,On hold"), (true, "ann le,On hold, Ann Lee,On hold"))
  if has_both { _ = add_results(desk, careless) }
  desk.set_storage_full(true)
  expect add_results(desk, file).starts_with("Ann Lee: these results couldn't be saved.")
  expect rows(desk, columns: ["Agent", "Status"]) == ["Ann Lee,On hold"]
  desk.reload()
  expect rows(desk, columns: ["Agent", "Status"]).join(", ") == expected
  desk.set_storage_full(false)
  _ = add_results(desk, file)
  desk.reload()
  expect rows(desk, columns: ["Agent", "Status"]) == ["Ann Lee,On hold"]
}

test "earlier files under two kinds of i are one agent, in either order" {
  var files = [
    earlier_file([careless(ayse, 10m)]),
    earlier_file([careful(ayse_in_capitals, 45, 1m)]),
  ]
  is_reversed = each(true, false)
  if is_reversed { files.reverse() }
  report = team_at("supervisor")
  for file in files { _ = add_results(report, file) }
  expect standings(report) == ["{if is_reversed { ayse_in_capitals } else { ayse }},On hold,48"]
}

test "one desk's earlier file with both has the hold that the desk has, however often it's added" {
  (file, report) =
    (earlier_file([careless(ayse, 3h), careful(ayse_in_capitals, 45, 1m)]), team_at("far"))
  for news in ["48 new answers", "nothing was new"] {
    expect add_results(report, file) == "{ayse}: {news}."
    expect standings(report) == ["{ayse},On hold,48"]
    expect hold_on(report, ayse) == "20 more calls."
  }
}

fn edited(file: TestFile, was: Str, now: Str) -> TestFile {
  expect file.text().contains(was)
  TestFile { name: "edited.json", body: file.text().replace(was, now).bytes }
}

test "results under a blank name are left out, and the rest of their file is added" {
  set_time_limit(120s)
  for (name, calls) in [("Ann", 3), ("Zed", 45)] { answer_rightly(at_desk("desk", name), calls) }
  file = edited(downloaded(team_at("desk"), "Download results"), `"Zed"`, "\" \u{200b}\"")
  supervisor = team_at("supervisor")
  expect add_results(supervisor, file) == "Ann: 3 new answers. Results with no name were left out."
  supervisor.reload()
  expect rows(supervisor) == ["Ann,In training,3,35,3"]
}

test "a file with a blank rename is refused whole" {
  (bo, report) = (at_desk("desk", "Bo"), team_at("desk"))
  answer_rightly(bo, 2)
  _ = rename(report, "Bo", "Bo Berg")
  later = edited(handed_in(bo), `"given_at":"2027`, `"given_at":"2028`)
  file = edited(later, `"naming":{"name":"Bo Berg"`, `"naming":{"name":" "`)
  expect add_results(report, file) == "Refused: it renames an agent to a blank name."
  report.reload()
  expect rows(report) == ["Bo Berg,In training,2,35,2"]
}
