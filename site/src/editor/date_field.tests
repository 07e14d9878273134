// These press a date's keys one at a time, as a person does, which takes Chromium.
import test_tabs { BrowserTab, css, open_tab }
import ../steps { downloaded, open_recall, tried }

with test_tabs

// The digits are the month's, the day's and the year's.
fn key_in(tab: BrowserTab, field: Str, digits: Str) {
  tab.focus("Product")
  tab.focus(field)
  for digit in digits.chars { tab.press("{digit}") }
}

fn problems(tab: BrowserTab) -> List<Text> { tab.texts(css(".problems li")) }

fn look_away(tab: BrowserTab) {
  for link in ["Team", "Recall"] { tab.click(link) }
}

fn with_exception_b1(from: Str, to: Str) -> BrowserTab {
  tab = open_tab("/?screen=recall")
  tab.click("Add an exception to Batch B")
  for end in ["from", "to"] { tab.type("Exception B1: Line {end}", "2") }
  key_in(tab, "Exception B1: Date from", from)
  key_in(tab, "Exception B1: Date to", to)
  tab
}

fn needs_finishing(tab: BrowserTab) -> Bool {
  problems(tab) == ["Exception B1, Date: the dates need finishing."]
    and tab.is_disabled("Save recall")
}

test "unfinished dates stop a save, after a visit to Team too, and in another browser" {
  set_time_limit(120s)
  (from, to) = each(("0601", "0603"), ("06312026", "06312026"), ("0601", ""))
  tab = with_exception_b1(from, to)
  expect needs_finishing(tab)
  other = open_tab("/?screen=recall", browser: "other")
  open_recall(other, downloaded(tab, "Download").body)
  look_away(tab)
  expect needs_finishing(tab) and needs_finishing(other)
}

// Of a kettle from Line 2 that was made on 10 June, and of one from 3 June.
fn saved_verdicts(tab: BrowserTab) -> List<Text> {
  tab.click("Save recall")
  saved = open_tab("/?screen=recall")
  ["K28-LZ-260610-2", "K28-LZ-260603-2"].map(code => tried(saved, code))
}

test "dates that are then finished are saved" {
  set_time_limit(120s)
  tab = with_exception_b1("0601", "0603")
  if each(true, false) { look_away(tab) }
  key_in(tab, "Exception B1: Date from", "06012026")
  expect needs_finishing(tab)
  key_in(tab, "Exception B1: Date to", "06032026")
  expect saved_verdicts(tab) == ["Covered", "Not covered"]
}

test "dates that are then emptied leave no limit" {
  set_time_limit(120s)
  tab = with_exception_b1("0601", "0603")
  if each(true, false) { look_away(tab) }
  for end in ["from", "to"] {
    key_in(tab, "Exception B1: Date {end}", "")
    expect needs_finishing(tab)
    for key in ["backspace", "right", "backspace"] { tab.press(key) }
  }

  expect saved_verdicts(tab) == ["Not covered", "Not covered"]
}
