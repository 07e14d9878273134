import test_tabs { TestFile, css, open_blank_tab, open_tab, wait }
import ../rules/results { Results }
import ../steps {
  add_results, answer_rightly, handed_in, play_until, rows, sign_in, start_as, team_at,
}

with test_tabs

test "the report and its CSV have each agent's status and checks" {
  tab = sign_in("Zoe")
  answer_rightly(tab, 40)
  answer_rightly(sign_in("Ben"), 2)
  _ = sign_in("=Cy")
  careless = sign_in("Ada")
  right = play_until(careless, "Covered")
  careless.click("Not covered")

  tab.click("Team")
  expect tab.texts(css(".totals dd")) == ["1", "1", "1", "1"]
  expect tab.texts(css(".agent b")) == ["Zoe", "Ben", "=Cy", "Ada"]
  expect tab.texts(css("table .standing")) == ["Ready", "In training", "Not started", "On hold"]
  expect tab.texts(css(".checks")) == ["35 of 35", "2 of 35", "0 of 35", "{right} of 35"]
  expect tab.count(css(".heat.slip")) == 1 and tab.count(css(".heat.habit")) == 0

  tab.click("Download CSV")
  (nine, kettle) = ("2027-03-01 09:00", "Brightwell electric kettle")
  expect tab.downloads()[0].text().lines()[1..] == [
    "Zoe,Ready,35,35,40,,{nine},{kettle},{nine}",
    "Ben,In training,2,35,2,,{nine},{kettle},{nine}",
    // A spreadsheet mustn't take a name for a formula.
    `"'=Cy","Not started","0","35","0","","","Brightwell electric kettle","2027-03-01 09:00"`,
    "Ada,On hold,{right},35,{right + 1},,{nine},{kettle},{nine}",
  ]
}

test "the sample team's habits show up in the right columns" {
  tab = open_tab("/?screen=team")
  expect tab.is_visible("Nobody is on the team yet")
  tab.click("Add a sample team")
  expect tab.texts(css(".totals dd")) == ["1", "3", "0", "1"]
  expect tab.texts(css(".overlooks")) == ["", "Plant", "Smudges", "Exception A1", "Date"]
  for (row, column, topic) in [
    (2, 7, "Plant"), (3, 10, "Smudges"), (4, 9, "Exception A1"), (5, 8, "Date"),
  ] {
    expect tab.texts(css("thead th"))[column - 1] == topic
    expect tab.count(css("tr[aria-rowindex='{row + 1}'] > :nth-child({column}) .habit")) == 1
  }
}

test "the answer keys do nothing while the call is out of sight" {
  tab = sign_in("Ada")
  tab.click("Team")
  tab.press("2")
  tab.back()
  expect tab.name_of(css("#call")) == "Call 1" and tab.is_enabled("Covered")
}

test "the sample team can take a new recall's drill, and leaves without the real agents" {
  tab = open_tab("/?screen=team")
  for step in [
    "Add a sample team", "Remove the sample team", "Recall", "Start from", "The oat bar sample",
    "Save recall", "Team", "Add a sample team",
  ] {
    tab.click(step)
  }

  expect tab.texts(css("table .standing"))[0] == "Ready"
  _ = sign_in("Ada")
  tab.click("Remove the sample team")
  expect tab.texts(css(".agent b")) == ["Ada"]
}

test "a square counts the right answers on its topic" {
  tab = sign_in("Ada")
  answer_rightly(tab, 1)
  tab.click("Team")
  expect tab.texts(css(".heat")).sorted() == ["1/1", "–", "–", "–", "–", "–"]
}

test "changing the separator doesn't change what anyone overlooks" {
  tab = open_tab("/?screen=team")
  tab.click("Add a sample team")
  tab.click("Recall")
  tab.type("Between them", "A slash")
  tab.click("Save recall")
  tab.click("Team")
  expect tab.texts(css(".overlooks")) == ["", "Plant", "Smudges", "Exception A1", "Date"]
}

test "the CSV tells a spreadsheet that it's UTF-8" {
  tab = sign_in("Zoë")
  tab.click("Team")
  tab.click("Download CSV")
  expect tab.downloads()[0].body.starts_with("\u{feff}Agent,Status,")
}

test "Team and the CSV have the local time of each agent's last call on this notice" {
  tab = open_blank_tab()
  tab.set_time_zone("Pacific/Honolulu")
  tab.visit("/")
  start_as(tab, "Ann")
  answer_rightly(tab, 1)
  wait(5m)
  answer_rightly(tab, 1)
  tab.click("Team")
  wait(1h)
  expect tab.texts(css(".last-call")) == ["2027-02-28 23:05"]
  tab.click("Download CSV")
  expect tab.downloads()[0].text().lines() == [
    "Agent,Status,Checks passed,Checks,Calls,Overlooks,Last call,Recall,Reported at",
    "Ann,In training,2,35,2,,2027-02-28 23:05,Brightwell electric kettle,2027-03-01 00:05",
  ]

  for step in [
    "Recall",
    "Start from",
    "The oat bar sample",
    "Save recall",
    "Save and start over",
    "Team",
    "Download CSV",
  ] {
    tab.click(step)
  }

  expect not tab.has_text(css("table"), "23:05")
  expect tab.downloads()[1].text().lines()[1].ends_with(",0,,,Meadowlark oat bar,2027-03-01 00:05")
}

test "a large team is shown 25 to a page, and the totals and the CSV have everyone" {
  set_time_limit(120s)
  desk = sign_in("Ann")
  answer_rightly(desk, 2)
  anns = results.read(handed_in(desk).text())?.first() else panic("the file has no results")
  names = List.filled_by(60, at => "Agent {(at + 1).zero_pad(2)}")
  file = results.write(names.map(name => Results { ..anns, name }))
  report = team_at("supervisor")
  _ = add_results(report, TestFile { name: "team.json", body: file.bytes })
  expect report.texts(css(".totals dd")) == ["0", "60", "0", "0"]
  expect rows(report) == names.map(name => "{name},In training,2,35,2")
  expect report.texts(css(".agent b")) == names[..25]
  report.click("Next page")
  expect report.texts(css(".agent b")) == names[25..50]
}
