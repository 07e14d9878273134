import test_tabs { css, open_tab }
import ../steps { code_on_label, next_call, open_report, play_until, rows, sign_in }

with test_tabs

test "a record has the latest mistakes first, and the state of every check" {
  tab = sign_in("Ada & Co")
  _ = play_until(tab, "Not covered")
  first = code_on_label(tab)
  tab.click("Covered")
  next_call(tab)
  _ = play_until(tab, "Covered")
  second = code_on_label(tab)
  tab.click("Not covered")
  passed = tab.count(css(".meter .pip-passed"))

  tab.click("Team")
  tab.click("Ada & Co")
  expect tab.texts(css(".mistakes code")) == [second, first]
  expect tab.texts(css(".cleared > span")) == ["Said “Not covered”. It was “Covered”."]
  expect tab.count(css(".edges .check")) == 35 and tab.count(css(".edges .pip-passed")) == passed
  expect tab.texts(css(".edges .check")).has("Covered (missed)")
  tab.back()
  expect tab.count(css("dialog")) == 0
}

test "leaving the team and coming back doesn't lift a hold" {
  tab = sign_in("Ada")
  _ = play_until(tab, "Covered")
  tab.click("Not covered")
  tab.click("Team")
  tab.click("Ada")
  tab.click("Take off the team")
  expect tab.is_visible("Add a sample team")
  tab.click("Drill")
  tab.type("Your name", "ADA")
  tab.click("Start taking calls")
  expect tab.texts(css(".standing")) == ["On hold"]
}

test "taking someone off the team can be undone" {
  tab = sign_in("Ada")
  tab.click("Team")
  tab.click("Ada")
  tab.click("Take off the team")
  tab.click("Undo")
  expect tab.texts(css(".agent b")) == ["Ada"] and tab.count(css("dialog")) == 0
}

test "a mistake stays on the sheet when the notice changes, and is marked until it changes back" {
  (tab, sheet) = (sign_in("Ann"), open_tab("/?screen=team&agent=Ann"))
  expect sheet.is_visible("Latest mistakes") and sheet.is_visible("None so far.")
  expect code_on_label(tab) == "K26-LD-260417-1"
  tab.click("Not covered")
  tab.click("Recall")
  for (last_day, calls, is_marked) in [("2026-04-18", 0, true), ("2026-04-17", 1, false)] {
    tab.type("Batch A: Date to", last_day)
    tab.click("Save recall")
    if is_marked { tab.click("Save and start over") }
    expect rows(open_report()) == ["Ann,On hold,0,35,{calls}"]
    expect sheet.texts(css(".mistakes code")) == ["K26-LD-260417-1"]
    expect sheet.has_text(css(".mistakes"), "On another notice") == is_marked
  }
}
